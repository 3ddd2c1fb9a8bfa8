// The empty graph: columns across, and an axis of counts up the side.
import ./axis { Axis, short }
import ./geometry { Point, at, mix }
import ./ink { Frame, Pen, label_font, line, slab, text_width, write }

const left_margin = 56.0
const right_margin = 20.0
const bottom_margin = 44.0
const label_gap = 4.0

// There's room for two figures, one above the other, between the plot and the Log scale switch.
const top_margin = 96.0

pub data Plot { frame: Frame, axis: Axis, columns: Int }

pub fn Plot.column_width(self) -> F64 {
  (@frame.width - left_margin - right_margin) / F64(@columns)
}

pub fn Plot.point(self, column: Int, count: Int) -> Point { at(@x_of(column), @y_of(count)) }

fn Plot.x_of(self, column: Int) -> F64 { left_margin + (F64(column) + 0.5) * @column_width() }

fn Plot.y_of(self, count: Int) -> F64 {
  mix(@frame.height - bottom_margin, top_margin, @axis.height_of(count))
}

pub fn Plot.draw_grid(self, pen: Pen) {
  slab(pen, at(0.0, 0.0), @frame.width, @frame.height, ink.night)
  for tick in @axis.ticks {
    y = @y_of(tick)
    line(pen, [at(left_margin, y), at(@frame.width - right_margin, y)], 1.0, "#2f2a42")
    write(pen, short(tick), at(left_margin - 10.0, y), label_font(12.0), ink.faint, align: :right)
  }
}

// Writes a figure above the last column, in row 0 or in row 1 above that.
pub fn Plot.label_above(self, pen: Pen, row: Int, text: Str, color: Str) {
  place = at(@x_of(@columns - 1) + 5.0, top_margin - 19.0 - 23.0 * F64(row))
  write(pen, text, place, label_font(16.0), color, align: :right)
}

fn Plot.column_font(self) -> Text { label_font((@column_width() * 0.5).clamp(10.0, 13.0)) }

pub fn Plot.label_column(self, pen: Pen, column: Int, text: Str) {
  write(pen, text, at(@x_of(column), @frame.height - 22.0), @column_font(), ink.faint)
}

// Whether these labels, one to a column, would all be clear of their neighbors.
pub fn Plot.has_room_for(self, pen: Pen, labels: [Text]) -> Bool {
  widths = labels.map(label => text_width(pen, label, @column_font()))
  for column in 1..widths.size {
    gap = @column_width() - (widths[column - 1] + widths[column]) / 2.0
    if gap < label_gap { return false }
  }

  true
}
