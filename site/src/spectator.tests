// An audience that remembers the words in the latest picture.
import ./audience { Audience, Label }

pub port Memory {
  labels() -> List<Label>
}

pub shared type Spectator { seen: List<Label> = [] }

pub fn Spectator.new() -> Spectator { Spectator {} }

pub Spectator is Audience {
  fn begin_picture(edit self) { @seen.clear() }

  fn see(edit self, label: Label) { @seen.push(label) }
}

pub Spectator is Memory {
  fn labels(self) -> List<Label> { @seen }
}

pub fn words() -> List<Text> { Memory.labels().map(label => label.text) }
