pub data Point { x: F64, y: F64 }

pub data Area { corner: Point, width: F64, height: F64 }

pub fn at(x: F64, y: F64) -> Point { Point { x, y } }

pub fn Point.plus(self, other: Point) -> Point { at(@x + other.x, @y + other.y) }

pub fn Point.minus(self, other: Point) -> Point { at(@x - other.x, @y - other.y) }

pub fn Point.times(self, factor: F64) -> Point { at(@x * factor, @y * factor) }

pub fn Point.length(self) -> F64 { @x.hypot(@y) }

pub fn Point.toward(self, other: Point, amount: F64) -> Point {
  at(mix(@x, other.x, amount), mix(@y, other.y, amount))
}

pub fn mix(from: F64, to: F64, amount: F64) -> F64 { from + (to - from) * amount }

// Rises from 0 to 1 as `progress` does, but starts and stops gently.
pub fn ease(progress: F64) -> F64 {
  t = progress.clamp(0.0, 1.0)
  t * t * (3.0 - 2.0 * t)
}
