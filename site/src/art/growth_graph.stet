// One bowl's count after each move, against the player's gut.
import ../rules/bowl { Bowl }
import ../rules/intuition
import ../rules/routine { Move }
import ./axis { Axis }
import ./geometry { Point, at, ease }
import ./ink { Frame, Pen, disc, faded, line, shape }
import ./plot { Plot }

// The lines grow from left to right as `progress` goes from 0 to 1.
pub fn draw(pen: Pen, frame: Frame, bowl: Bowl, is_logarithmic: Bool, progress: F64) {
  routine = bowl.routine
  graph = Plot { frame, axis: axis_for(bowl, is_logarithmic), columns: routine.stages.size }
  graph.draw_grid(pen)
  label_moves(pen, graph, routine.moves)

  truth = trail(graph, routine.stages.map(stage => Int(stage.held)), ease(progress))
  gut = trail(graph, intuition.felt_counts(bowl), ease(progress))
  gap_color = if bowl.guess < routine.count() { ink.gold } else { ink.teal }
  faded(pen, 0.16, () => shape(pen, truth + gut.reversed(), gap_color))

  // These go under both lines, so that a good guess doesn't hide the count.
  for stage in intuition.marked_stages(bowl) {
    if stage < gut.size - 1 or progress >= 1.0 { disc(pen, gut[stage], 8.5, ink.teal) }
  }

  draw_trail(pen, truth, 5.0, ink.gold)
  draw_trail(pen, gut, 2.5, ink.teal)
  if progress >= 1.0 { label_ends(pen, graph, bowl) }
  ink.key(pen, "The noodles", at(12.0, 10.0), ink.gold)

  // On a phone, the longer words would reach the figures.
  source = if bowl.answers.is_empty() { "guess" } else { "guesses" }
  gut_key = if frame.width < 440.0 { "Your gut" } else { "Your gut, from your {source}" }
  ink.key(pen, gut_key, at(12.0, 36.0), ink.teal)
}

// Where the signs don't all fit, every fifth move has its number, as in "Move by move".
fn label_moves(pen: Pen, graph: Plot, moves: [Move]) {
  is_roomy = graph.column_width() > 84.0
  signs = moves.map(move => if is_roomy { "{move.label} {move.sign}" } else { "{move.sign}" })
  if graph.has_room_for(pen, signs) {
    is_start_clear = graph.column_width() > 40.0 and graph.has_room_for(pen, ["Start", signs[0]])
    if is_start_clear { graph.label_column(pen, 0, "Start") }
    for index, sign in signs { graph.label_column(pen, index + 1, sign) }
  } else {
    for number in 5..=moves.size by 5 { graph.label_column(pen, number, "{number}") }
  }
}

// A routine that ends with a toss is highest before its end.
fn axis_for(bowl: Bowl, is_logarithmic: Bool) -> Axis {
  counts = bowl.routine.stages.map(stage => Int(stage.held)) + intuition.felt_counts(bowl)
  most = counts.max() else panic("a routine has an opening stage")
  if is_logarithmic { axis.tenfold(most) } else { axis.plain(most) }
}

fn trail(graph: Plot, counts: [Int], progress: F64) -> List<Point> {
  reached = progress * F64(counts.size - 1)
  last = reached.to_int_clamped(0, counts.size - 2)
  var points = List.filled_by(last + 2, column => graph.point(column, counts[column]))
  points[last + 1] = points[last].toward(points[last + 1], reached - F64(last))
  points
}

fn draw_trail(pen: Pen, points: [Point], width: F64, color: Str) {
  line(pen, points, width, color)
  for point in points { disc(pen, point, width / 2.0 + 2.5, color) }
}

// The figures go above the plot, where no line can reach, and the larger is on top.
fn label_ends(pen: Pen, graph: Plot, bowl: Bowl) {
  ends = [(bowl.routine.count(), ink.gold), (bowl.guess, ink.teal)].sorted_by(end => end.0)
  for row, (count, color) in ends { graph.label_above(pen, row, count.with_commas(), color) }
}
