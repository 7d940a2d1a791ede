// The observer's handwriting. Letters are pen strokes and not a font, so that they can be watched
// being written, and so that no two come out quite alike.
import ./geometry { Point, jitter, point }

pub type Stroke = List<Point>

data Letter { strokes: List<Stroke>, width: F64 }

// Each line has a character and then its strokes, with bars between them. A stroke lists the points
// that the pen curves through. There y runs up from the baseline, and a small letter is 10 high.
const alphabet_source: Str = embed "alphabet.txt"
const alphabet = Map.of(alphabet_source.lines(), line => (line[0], parse_letter(line[2..])))

const letter_spacing = 2.7
const space_width = 7.6
const slant = 0.17

fn parse_letter(text: Str) -> Letter {
  strokes =
    text.split('|').list().map(stroke => smooth(stroke.trim().split(' ').list().map(parse_point)))
  right = strokes.flat_map(stroke => stroke.map(spot => spot.x)).max() else 0.0
  Letter { strokes, width: right + letter_spacing }
}

fn parse_point(text: Str) -> Point {
  (x, some(y)) = text.cut(',') else panic("a point needs a comma")
  point(parse_number(x), parse_number(y))
}

fn parse_number(text: Str) -> F64 { text.to_float() else panic("a point needs two numbers") }

// A Catmull-Rom curve through the points.
fn smooth(points: [Point]) -> Stroke {
  var curve: Stroke = [points[0]]
  for i in 1..points.size {
    (from, to) = (points[i - 1], points[i])
    leaving = (to - points[max(i - 2, 0)]) / 2.0
    arriving = (points[min(i + 1, points.size - 1)] - from) / 2.0
    for t in [1.0 / 3.0, 2.0 / 3.0, 1.0] {
      bulge = (leaving * (1.0 - t) - arriving * t) * (t * (1.0 - t))
      curve.push(from.mix(to, t * t * (3.0 - 2.0 * t)) + bulge)
    }
  }

  curve
}

pub fn can_write(text: Str) -> Bool { text.bytes.all(byte => byte == ' ' or alphabet.has(byte)) }

pub fn width(text: Str) -> F64 {
  var total = 0.0
  for byte in text.bytes { total += alphabet.get(byte)?.width else space_width }
  total
}

// The strokes of one line, in the order that they're written. Its baseline starts at (0, 0).
pub fn strokes(text: Str) -> List<Stroke> {
  var written = List<Stroke>(), x = 0.0
  for i, byte in text.bytes {
    letter = alphabet.get(byte) else {
      x += space_width
      continue
    }

    seed = i * 131 + Int(byte)
    origin = point(x, 0.6 * jitter(seed))
    up = point(slant + 0.05 * jitter(seed + 1), 0.06 * jitter(seed + 2) - 1.0)
    for stroke in letter.strokes {
      written.push(stroke.map(spot => origin + point(spot.x, 0) + up * spot.y))
    }

    x += letter.width
  }

  written
}

// The strokes of a line's first so many letters, which may end partway through one.
pub fn first_strokes(text: Str, letters: F64) -> List<Stroke> {
  whole = letters.floor().to_int_clamped(0, text.size)
  var written = strokes(text[..whole])
  if whole == text.size { return written }
  last_letter: List<Stroke> = strokes(text[..whole + 1])[written.size..]
  var points_left =
    (F64(last_letter.sum(stroke => stroke.size)) * (letters - F64(whole))).to_int_clamped()
  for stroke in last_letter {
    if points_left > 0 { written.push(stroke[..min(points_left, stroke.size)]) }
    points_left -= stroke.size
  }

  written
}

// Breaks text into lines between words. A word that's too long gets a line to itself.
pub fn wrap(text: Str, room: F64) -> List<Text> {
  var lines = List<Text>()
  for word in text.split(' ') {
    if lines.last() is some(last) and width("{last} {word}") <= room {
      lines[lines.size - 1].add(" {word}")
    } else {
      lines.push(word)
    }
  }

  lines
}
