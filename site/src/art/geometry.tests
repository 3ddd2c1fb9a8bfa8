// Helpers for the tests of what covers what.

pub fn overlap(one: Area, other: Area) -> Bool {
  offset = other.corner.minus(one.corner)
  -other.width < offset.x < one.width and -other.height < offset.y < one.height
}

pub fn is_on_canvas(area: Area, width: F64, height: F64) -> Bool {
  0.0 <= area.corner.x <= width - area.width and 0.0 <= area.corner.y <= height - area.height
}
