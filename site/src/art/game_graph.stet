// A whole game: each bowl's count, tied to its guess by a noodle as long as the error.
import ../rules/bowl { Bowl }
import ../rules/routine { most_strands }
import ./axis
import ./geometry { Point, at }
import ./ink { Frame, Pen, disc, label_font, line, write }
import ./plot { Plot }

pub fn draw(pen: Pen, frame: Frame, bowls: [Bowl], seconds: F64) {
  graph = Plot { frame, axis: axis.tenfold(most_strands), columns: bowls.size }
  is_roomy = graph.column_width() > 84.0
  graph.draw_grid(pen)
  for index, bowl in bowls {
    (truth, guess) = (graph.point(index, bowl.routine.count()), graph.point(index, bowl.guess))
    graph.label_column(pen, index, if is_roomy { "Bowl {index + 1}" } else { "{index + 1}" })
    line(pen, wiggle(truth, guess, seconds + F64(index)), 3.0, ink.dough)
    disc(pen, truth, 9.0, ink.gold)
    disc(pen, guess, 6.5, ink.teal)
    if not is_roomy { continue }

    away = at(0.0, if guess.y < truth.y { -21.0 } else { 21.0 })
    write(pen, bowl.routine.count().with_commas(), truth.minus(away), label_font(13.0), ink.gold)
    write(pen, bowl.guess.with_commas(), guess.plus(away), label_font(13.0), ink.teal)
  }

  ink.key(pen, "The noodles", at(12.0, 10.0), ink.gold)
  ink.key(pen, "Your guess", at(142.0, 10.0), ink.teal)
}

fn wiggle(from: Point, to: Point, seconds: F64) -> List<Point> {
  List.filled_by(81, step => {
    point = from.toward(to, F64(step) / 80.0)
    at(point.x + 4.0 * (point.y / 5.0 + 2.0 * seconds).sin(), point.y)
  })
}
