import ../geometry { distance, point }
import ./convoy { square }

// A track that only crosses the ring at a slant will overshoot, and so has not yet joined it.
test "wherever the track comes from, the whole creature ends up on the ring" {
  sign = point(500, 500)
  var line = Track(sign + point(F64(each(-6..=6)), F64(each(0..=6))) * 16.0, square)
  var coil = Coil(sign, line)
  while not coil.is_complete(line, 18 * square) {
    coil.lay(edit line, 18 * square, Area { left: 0, top: 0, right: 1000, bottom: 1000 })
  }

  for back in 0..=18 {
    expect distance(line.point_at(line.end() - back * square), sign).is_near(70.7, 20.0)
  }
}
