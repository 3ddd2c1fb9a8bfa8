// An audience that remembers the words in the latest picture, and the notes that it has heard.
import ./art/geometry { Area, Point }
import ./audience { Audience, Label }

pub port Memory {
  labels() -> List<Label>

  // The words that another label, or its backing, has since been painted over.
  covered_words() -> List<Text>

  // The frequencies that have been played since this was last called.
  new_notes() -> List<F64>
}

pub shared type Spectator {
  seen: List<Label> = [],
  covered: List<Text> = [],
  heard: List<F64> = [],
}

pub fn Spectator.new() -> Spectator { Spectator {} }

pub Spectator is Audience {
  fn begin_picture(edit self) { (@seen, @covered) = ([], []) }

  fn see(edit self, label: Label) {
    @covered.append(words_under(@seen, label.area))
    @seen.push(label)
  }

  fn cover(edit self, area: Area) { @covered.append(words_under(@seen, area)) }

  fn hear(edit self, frequency: F64) { @heard.push(frequency) }
}

pub Spectator is Memory {
  fn labels(self) -> List<Label> { @seen }

  fn covered_words(self) -> List<Text> { @covered }

  fn new_notes(edit self) -> List<F64> { replace(edit @heard, []) }
}

fn overlap(one: Area, other: Area) -> Bool {
  offset = other.corner.minus(one.corner)
  -other.width < offset.x < one.width and -other.height < offset.y < one.height
}

pub fn words_under(labels: [Label], area: Area) -> List<Text> {
  labels.filter(label => overlap(label.area, area)).map(label => label.text)
}

pub fn words() -> List<Text> { Memory.labels().map(label => label.text) }

pub fn words_in(color: Str) -> List<Text> {
  Memory.labels().filter(label => label.color == color).map(label => label.text)
}

// The words in this color that are within `reach` pixels of `point`.
pub fn words_near(point: Point, reach: F64, color: Str) -> List<Text> {
  Memory.labels()
    .filter(label => label.color == color and label.place.minus(point).length() <= reach)
    .map(label => label.text)
}
