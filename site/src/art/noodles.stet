// Drawing strands. A few are drawn one for one, and many blur together.
import ./geometry { ease }
import ./ink { Pen, faded, line, shape }
import ./ribbon { Ribbon }

const most_lines = 48.0
const tones = ["#fbeecb", "#f0d9a2", "#fff7e0", "#f5e2b4", "#e8cd92"]

pub fn draw(pen: Pen, piece: Ribbon) {
  // This is how many strands a whole bundle would have, if it were packed as tightly as this.
  density = F64(piece.strands) / piece.share
  faded(pen, ease((density.log2() - 4.0) / 6.0), () => {
    shape(pen, piece.strand(0.0) + piece.strand(1.0).reversed(), "#f0dba8")
  })

  gauge = max(13.0 / density.pow(0.55), 1.1)
  lines = (most_lines * piece.share).round().to_int_clamped(1, piece.strands)
  for index in 0..lines {
    line(pen, piece.strand((F64(index) + 0.5) / F64(lines)), gauge, tones[index % tones.size])
  }
}
