// Points, boxes and easing. Lengths are in page units, of which a square has 20, and y runs down.
import math { pi, tau }
import vectors

pub const square_side = 20.0

pub type Point = vectors.Vec2<F64>

pub fn point(x: F64, y: F64) -> Point { vectors.vec2(x, y) }

pub fn distance(a: Point, b: Point) -> F64 { (a - b).length() }

// The vector of length 1 at this angle.
pub fn direction(angle: F64) -> Point { point(angle.cos(), angle.sin()) }

pub fn angle_of(vector: Point) -> F64 { vector.y.atan2(vector.x) }

// The shortest turn from one heading to another.
pub fn turn_between(from: F64, to: F64) -> F64 { (to - from + pi).floor_mod(tau) - pi }

expect turn_between(0.1, tau - 0.1).is_near(-0.2, 1e-9)

// Goes smoothly from 0 to 1 as `x` goes from `from` to `to`, in either direction.
pub fn ease(from: F64, to: F64, x: F64) -> F64 {
  part = ((x - from) / (to - from)).clamp(0.0, 1.0)
  part * part * (3.0 - 2.0 * part)
}

expect [9.0, 3.0, 0.0].map(x => ease(4.0, 2.0, x)) == [0.0, 0.5, 1.0]

// A number from -1 to 1 that looks random, but is the same in every frame.
pub fn jitter(seed: Int) -> F64 {
  ((F64(seed % 100_003) * 12.9898 + 4.1).sin() * 43758.5453).floor_mod(1.0) * 2.0 - 1.0
}

pub fn scatter(seed: Int) -> Point { point(jitter(seed * 2), jitter(seed * 2 + 1)) }

pub data Area { left: F64, top: F64, right: F64, bottom: F64 }

pub fn Area.width(self) -> F64 { @right - @left }
pub fn Area.height(self) -> F64 { @bottom - @top }
pub fn Area.center(self) -> Point { @at(0.5, 0.5) }

// The point that is these fractions of the way across and down.
pub fn Area.at(self, across: F64, down: F64) -> Point {
  point(@left + across * @width(), @top + down * @height())
}

// Moves each edge inward, but never past the middle.
pub fn Area.inset(self, amount: F64) -> Area {
  x = min(amount, @width() / 2.0)
  y = min(amount, @height() / 2.0)
  Area { left: @left + x, top: @top + y, right: @right - x, bottom: @bottom - y }
}

pub fn Area.nearest(self, to: Point) -> Point {
  point(max(@left, min(to.x, @right)), max(@top, min(to.y, @bottom)))
}

pub fn Area.has(self, spot: Point) -> Bool { @nearest(spot) == spot }

expect Area { left: 0, top: 0, right: 100, bottom: 20 }.inset(30).nearest(point(0, 0))
  == point(30, 10)
