import ./gait { bus_height }
import ./geometry { point }

const side_on = Pose { bus: 2, center: point(100, 100), forward: point(1, 0) }

test "a bus reaches from bumper to bumper, and from its near wheels to the far edge of its roof" {
  for spot in [point(72, 100), point(128, 100), point(100, 109), point(100, 67)] {
    expect bus_at([side_on], spot) == 2
  }

  for spot in [point(70, 100), point(130, 100), point(100, 111), point(100, 65)] {
    expect bus_at([side_on], spot) is none
  }
}

test "a bus is found where it's drawn, whichever way it faces and however it's tipped or lifted" {
  pose = Pose {
    ..side_on,
    forward: each(point(0, 1), point(-0.6, 0.8), point(-1, 0)),
    tilt: 0.2,
    lift: 9,
  }

  var corners = List<Point>()
  for corner in [point(1, 1), point(1, -1), point(-1, 1), point(-1, -1)] {
    for up in [0.0, bus_height] {
      inside = pose.at(28.0 * corner.x, 9.0 * corner.y, up)
      expect bus_at([pose], inside) == 2
      corners.push(inside)
    }
  }

  corners.sort_by(spot => spot.y)
  for spot in [corners[0] - point(0, 3), corners[7] + point(0, 3)] {
    expect bus_at([pose], spot) is none
  }
}

test "where one bus has climbed on another, the sign lands on the upper one" {
  upper = Pose { bus: 0, center: point(100, 95), forward: point(0, 1), lift: 24, climb: 24 }
  for poses in [[upper, side_on], [side_on, upper]] {
    expect bus_at(poses, point(100, 85)) == 0 and bus_at(poses, point(120, 85)) == 2
  }
}

test "where two buses overlap, a move onto the lower one reaches it, and a move along it doesn't" {
  upper = Pose { bus: 0, center: point(100, 95), forward: point(0, 1), lift: 24, climb: 24 }
  for (x, reached) in [(108.0, some(2)), (112.0, none)] {
    landed = Landing { from: point(x, 85), bus: 2, tick: 0 }
    expect landed.bus_reached([upper, side_on], none) == reached
  }
}
