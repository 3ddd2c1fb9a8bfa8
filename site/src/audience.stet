// A test can't read words off a canvas or hear a note, so the page also tells this port of them.
import ./art/geometry { Area, Point }

// `area` is what the letters fill. It and `place` are as the pen has them, before any zoom or turn.
pub data Label { text: Text, place: Point, area: Area, color: Text }

// A line through `points`, or a dot if there's just one.
pub data Stroke { points: List<Point>, width: F64, color: Text }

pub port Audience {
  // Returns whether to tell of this picture's strokes too, which can run to thousands.
  begin_picture() -> Bool
  see(label: Label)
  follow(stroke: Stroke)

  // The backing of a label has been painted over whatever was there.
  cover(area: Area)
  hear(frequency: F64)
}

// Outside a test, nobody is listening on the port.
pub data NoAudience {}

pub NoAudience is Audience {
  fn begin_picture(self) -> Bool { false }

  fn see(self, _label: Label) {}

  fn follow(self, _stroke: Stroke) {}

  fn cover(self, _area: Area) {}

  fn hear(self, _frequency: F64) {}
}
