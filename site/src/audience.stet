// A test can't read words off a canvas or hear a note, so the page also tells this port of them.
import ./art/geometry { Area, Point }

// `area` is what the letters fill. It and `place` are as the pen has them, before any zoom or turn.
pub data Label { text: Text, place: Point, area: Area, color: Text }

pub port Audience {
  begin_picture()
  see(label: Label)

  // The backing of a label has been painted over whatever was there.
  cover(area: Area)
  hear(frequency: F64)
}

// Outside a test, nobody is listening on the port.
pub data NoAudience {}

pub NoAudience is Audience {
  fn begin_picture(self) {}

  fn see(self, _label: Label) {}

  fn cover(self, _area: Area) {}

  fn hear(self, _frequency: F64) {}
}
