// A test can't read words off a canvas or hear a note, so the page also tells this port of them.
import ./art/geometry { Point }

// `place` is as the pen was given it, before any zoom or turn.
pub data Label { text: Text, place: Point, color: Text }

pub port Audience {
  begin_picture()
  see(label: Label)
  hear(frequency: F64)
}

// Outside a test, nobody is listening on the port.
pub data NoAudience {}

pub NoAudience is Audience {
  fn begin_picture(self) {}

  fn see(self, _label: Label) {}

  fn hear(self, _frequency: F64) {}
}
