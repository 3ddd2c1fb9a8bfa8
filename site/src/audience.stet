// A test can't read words off a canvas, so the page also passes them through this port.
import ./art/geometry { Point }

// `place` is as the pen was given it, before any zoom or turn.
pub data Label { text: Text, place: Point, color: Text }

pub port Audience {
  begin_picture()
  see(label: Label)
}

// Outside a test, nobody is listening on the port.
pub data NoAudience {}

pub NoAudience is Audience {
  fn begin_picture(self) {}

  fn see(self, _label: Label) {}
}
