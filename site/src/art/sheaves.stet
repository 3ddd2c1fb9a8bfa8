// The cut end of a bundle, arranged for counting: ten strands make a sheaf, ten of those make a
// larger one, and so on. One strand has a radius of 1.
import math { pi, tau }
import ./geometry { Point, at }

const wrapping = 1.07

// The tightest way to fit ten circles of radius 1 into another, in the order that they're counted.
const ten_seats = [
  at(-1.0, -2.629), at(1.0, -2.629), at(2.494, -1.301), at(2.728, 0.686), at(1.583, 2.325),
  at(-1.583, 2.325), at(-2.728, 0.686), at(-2.494, -1.301), at(0.0, -0.897), at(0.0, 1.103),
]

// `before` is how many of the bundle's strands are counted ahead of this sheaf's.
pub data Sheaf { center: Point, radius: F64, before: Int, strands: Int }

pub fn whole(strands: Int) -> Sheaf {
  Sheaf { center: at(0.0, 0.0), radius: radius_of(strands), before: 0, strands }
}

// The sheaves just inside this one. All but the last are full.
pub fn Sheaf.parts(self) -> List<Sheaf> {
  var found = List<Sheaf>()
  if @strands == 1 { return found }
  full = part_size(@strands)
  spacing = radius_of(full)
  for index, seat in seats(@strands.ceil_div(full)) {
    strands = min(full, @strands - index * full)
    radius = if strands == full { spacing } else { radius_of(strands) }
    center = @center.plus(seat.times(spacing))
    found.push(Sheaf { center, radius, before: @before + index * full, strands })
  }

  found
}

// The first ten, the first hundred and so on, up to the whole bundle.
pub fn nested_firsts(strands: Int) -> List<Sheaf> {
  var nest: List<Sheaf> = [whole(strands)]
  while nest[0].strands > 10 { nest.insert(0, nest[0].parts()[0]) }
  nest
}

fn part_size(strands: Int) -> Int {
  var size = 1
  while size * 10 < strands { size *= 10 }
  size
}

fn radius_of(strands: Int) -> F64 {
  if strands == 1 { return 1.0 }
  full = part_size(strands)
  (ring_radius(strands.ceil_div(full)) + 1.0) * radius_of(full) * wrapping
}

fn seats(parts: Int) -> List<Point> {
  if parts == 10 { return ten_seats[..] }
  List.filled_by(parts, index => {
    angle = tau * F64(index) / F64(ring_seats(parts))
    if index == ring_seats(parts) { return at(0.0, 0.0) }
    at(-angle.cos(), -angle.sin()).times(ring_radius(parts))
  })
}

// From seven parts on, there's room for one in the middle of the ring.
fn ring_seats(parts: Int) -> Int {
  if parts < 7 { parts } else { parts - 1 }
}

fn ring_radius(parts: Int) -> F64 {
  if parts == 10 { ten_seats[0].length() } else { 1.0 / (pi / F64(ring_seats(parts))).sin() }
}
