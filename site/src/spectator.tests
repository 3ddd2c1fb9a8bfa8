// An audience that remembers the words in the latest picture, and the notes that it has heard.
import ./art/geometry { Point }
import ./audience { Audience, Label }

pub port Memory {
  labels() -> List<Label>

  // The frequencies that have been played since this was last called.
  new_notes() -> List<F64>
}

pub shared type Spectator { seen: List<Label> = [], heard: List<F64> = [] }

pub fn Spectator.new() -> Spectator { Spectator {} }

pub Spectator is Audience {
  fn begin_picture(edit self) { @seen.clear() }

  fn see(edit self, label: Label) { @seen.push(label) }

  fn hear(edit self, frequency: F64) { @heard.push(frequency) }
}

pub Spectator is Memory {
  fn labels(self) -> List<Label> { @seen }

  fn new_notes(edit self) -> List<F64> { replace(edit @heard, []) }
}

pub fn words() -> List<Text> { Memory.labels().map(label => label.text) }

pub fn words_in(color: Str) -> List<Text> {
  Memory.labels().filter(label => label.color == color).map(label => label.text)
}

// The words in this color that are within `reach` pixels of `point`.
pub fn words_near(point: Point, reach: F64, color: Str) -> List<Text> {
  Memory.labels()
    .filter(label => label.color == color and label.place.minus(point).length() <= reach)
    .map(label => label.text)
}
