// A test can't read words off a canvas, tell which of them cover a line or a dot, or hear a note.
// So the page also tells this port of the words, backings, lines and dots that it draws, and of the
// notes that it plays.
import ./art/geometry { Area, Point }

// `area` is what the letters fill. It and `place` are as the pen has them, before any zoom or turn.
pub data Label { text: Text, place: Point, area: Area, color: Text }

// A line through `points`, or a dot if there's just one.
pub data Stroke { points: List<Point>, width: F64, color: Text }

// A backing hides whatever was there.
pub type Mark = words(Label) | backing(Area) | stroke(Stroke)

pub port Audience {
  // Whether to tell of the next picture's strokes too, which can run to thousands.
  wants_strokes() -> Bool

  // The finished picture, in the order that it was drawn.
  see(marks: List<Mark>)
  hear(frequency: F64)
}

// Outside a test, nobody is listening on the port.
pub data NoAudience {}

pub NoAudience is Audience {
  fn wants_strokes(self) -> Bool { false }

  fn see(self, _marks: List<Mark>) {}

  fn hear(self, _frequency: F64) {}
}
