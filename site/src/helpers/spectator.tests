// An audience that remembers the latest picture, and the notes that it has heard.
import ../art/geometry { Area, Point, at, overlap }
import ../audience { Audience, Label, Mark, Stroke }

pub port Memory {
  labels() -> List<Label>

  // Strokes are slow to follow, so they're only known for a picture that began with this on.
  set_following(is_on: Bool)
  strokes() -> List<Stroke>

  // The words that a label, a backing, a line or a dot has since been painted over.
  covered_words() -> List<Text>

  // The lines and dots that a label or a backing has since been painted over.
  covered_strokes() -> List<Stroke>

  // The frequencies that have been played since this was last called.
  new_notes() -> List<F64>
}

pub shared type Spectator {
  seen: List<Label> = [],
  is_following: Bool = false,
  followed: List<Stroke> = [],
  covered: List<Text> = [],
  broken: List<Stroke> = [],
  heard: List<F64> = [],
}

pub fn Spectator.new() -> Spectator { Spectator {} }

pub Spectator is Audience {
  fn wants_strokes(self) -> Bool { @is_following }

  fn see(edit self, marks: List<Mark>) {
    (@seen, @followed, @covered, @broken) = ([], [], [], [])
    for mark in marks {
      match mark {
        :words(label) => {
          @paint_over(label.area)
          @seen.push(label)
        }
        :backing(area) => @paint_over(area)
        :stroke(stroke) => {
          @covered.append(
            @seen.filter(label => touches(stroke, label.area)).map(label => label.text)
          )
          @followed.push(stroke)
        }
      }
    }
  }

  fn hear(edit self, frequency: F64) { @heard.push(frequency) }
}

fn Spectator.paint_over(edit self, area: Area) {
  @covered.append(words_under(@seen, area))
  @broken.append(@followed.filter(stroke => touches(stroke, area)))
}

pub Spectator is Memory {
  fn labels(self) -> List<Label> { @seen }

  fn set_following(edit self, is_on: Bool) { @is_following = is_on }

  fn strokes(self) -> List<Stroke> { @followed }

  fn covered_words(self) -> List<Text> { @covered }

  fn covered_strokes(self) -> List<Stroke> { @broken }

  fn new_notes(edit self) -> List<F64> { replace(edit @heard, []) }
}

pub fn touches(stroke: Stroke, area: Area) -> Bool {
  var from = stroke.points[0]
  for to in stroke.points {
    if passes_within(stroke.width / 2.0, from, to, area) { return true }
    from = to
  }

  false
}

// Halves the segment until each part is clearly too far away, or is as good as a point.
fn passes_within(reach: F64, from: Point, to: Point, area: Area) -> Bool {
  (middle, length) = (from.toward(to, 0.5), to.minus(from).length())
  offset = middle.minus(area.corner)
  nearest = at(offset.x.clamp(0.0, area.width), offset.y.clamp(0.0, area.height))
  if offset.minus(nearest).length() >= reach + length / 2.0 { return false }
  length < 0.1 or passes_within(reach, from, middle, area) or passes_within(reach, middle, to, area)
}

test "a stroke touches what's within half its width of it" {
  area = Area { corner: at(10.0, 10.0), width: 20.0, height: 10.0 }
  line = Stroke { points: [at(-900.0, 8.0), at(100.0, 8.0)], width: 5.0, color: "" }
  dot = Stroke { ..line, points: [at(33.0, 24.0)], width: 11.0 }
  expect touches(line, area) and not touches(Stroke { ..line, width: 3.0 }, area)
  expect touches(dot, area) and not touches(Stroke { ..dot, width: 9.0 }, area)
}

pub fn words_under(labels: [Label], area: Area) -> List<Text> {
  labels.filter(label => overlap(label.area, area)).map(label => label.text)
}

pub fn words() -> List<Text> { Memory.labels().map(label => label.text) }

pub fn words_in(color: Str) -> List<Text> {
  Memory.labels().filter(label => label.color == color).map(label => label.text)
}

// The words in this color that are within `reach` pixels of `point`.
pub fn words_near(point: Point, reach: F64, color: Str) -> List<Text> {
  Memory.labels()
    .filter(label => label.color == color and label.place.minus(point).length() <= reach)
    .map(label => label.text)
}
