// The shape of some strands that lie side by side. Every ribbon has the same number of ribs, so
// any shape can be blended into any other, and that's how the moves are animated.
import math { pi }
import ./geometry { Point, at, mix }

const segments = 36

// A line across the ribbon. The strands are spaced evenly along it.
pub data Rib { upper: Point, lower: Point }

// `share` is how much of a whole bundle's thickness this is.
pub data Ribbon { ribs: List<Rib>, strands: Int, share: F64 = 1.0 }

fn Rib.toward(self, other: Rib, amount: F64) -> Rib {
  Rib { upper: @upper.toward(other.upper, amount), lower: @lower.toward(other.lower, amount) }
}

fn Rib.across(self, amount: F64) -> Point { @upper.toward(@lower, amount) }

// A bundle that's gathered at both ends, and whose middle is pushed aside by `bow`. It soon stops
// getting thicker, so its size doesn't give its count away.
pub fn hank(from: Point, to: Point, bow: Point, strands: Int, share: F64 = 1.0) -> Ribbon {
  half_width = 62.0 * share * (1.0 - 3.0 / (3.0 + F64(strands).log2()))
  ribs = List.filled_by(segments + 1, index => {
    along = F64(index) / F64(segments)
    center = from.toward(to, along).plus(bow.times(4.0 * along * (1.0 - along)))
    heading = to.minus(from).plus(bow.times(4.0 - 8.0 * along))
    spread = half_width * (0.2 + 0.8 * (along * pi).sin())
    out = at(heading.y, -heading.x).times(spread / heading.length())
    Rib { upper: center.plus(out), lower: center.minus(out) }
  })

  Ribbon { ribs, strands, share }
}

// The ribbon divided into equal lengths, each of which has all its strands.
pub fn Ribbon.lengths(self, count: Size) -> List<Ribbon> {
  List.filled_by(count, piece => {
    ribs = List.filled_by(segments + 1, index => {
      place = F64(piece * segments + index) / F64(count)
      before = place.to_int_clamped(0, segments - 1)
      @ribs[before].toward(@ribs[before + 1], place - F64(before))
    })

    Ribbon { ribs, strands: @strands, share: @share }
  })
}

// The whole length of `count` strands, which begin `skipped` strands below the upper edge.
pub fn Ribbon.layer(self, skipped: Int, count: Int) -> Ribbon {
  (top, bottom) = (F64(skipped) / F64(@strands), F64(skipped + count) / F64(@strands))
  ribs = @ribs.map(rib => Rib { upper: rib.across(top), lower: rib.across(bottom) })
  Ribbon { ribs, strands: count, share: @share * (bottom - top) }
}

// The same shape, starting from its other end.
pub fn Ribbon.doubled_back(self) -> Ribbon {
  Ribbon { ..self, ribs: @ribs.reversed().map(rib => Rib { upper: rib.lower, lower: rib.upper }) }
}

pub fn Ribbon.toward(self, other: Ribbon, amount: F64) -> Ribbon {
  ribs = List.filled_by(@ribs.size, index => @ribs[index].toward(other.ribs[index], amount))
  Ribbon { ribs, strands: @strands, share: mix(@share, other.share, amount) }
}

// The path of a strand, where `lane` is 0 at the upper edge and 1 at the lower.
pub fn Ribbon.strand(self, lane: F64) -> List<Point> { @ribs.map(rib => rib.across(lane)) }
