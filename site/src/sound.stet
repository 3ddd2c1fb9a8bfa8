// A note for each move, and a rising run for the count.
import browser
import icons { Icon }
import storage
import ./audience { Audience }
import ./rules/routine { Move }
import ./session

// The index makes two like moves in a row differ, so that both are heard.
type Occasion = quiet | move(index: Int, move: Move) | count(Int) | verdict(points: Int)

live is_on = storage.slot("sound", true)

var audio: AudioContext? = none

live occasion: Occasion = match session.phase {
  :watching if session.current.routine_cue() is :step(index, _) =>
    :move(index, session.current.routine.moves[index])
  :counting(_) if session.counted > 0 => :count(session.counted)
  :reviewing => :verdict(session.served[session.round].points())
  else => :quiet
}

// Pitches are in semitones above middle C.
table tune(move: Move) -> List<F64> {
  :fold   => [0.0, 7.0]
  :cut    => [24.0, 19.0]
  :thirds => [4.0, 7.0, 12.0]
  :toss   => [7.0, -5.0]
  :join   => [-3.0, 9.0]
}

task accompany {
  restart on @occasion

  if not @is_on.value { return }
  match @occasion {
    :quiet => {}
    :move(_, move) => play(tune(move))
    :count(strands) => play([F64(strands).log10() * 5.0], length: 0.08)
    :verdict(points) => play([0.0, 4.0, 7.0, 12.0, 16.0][..1 + points / 25], length: 0.7)
  }
}

// Some browsers allow sound only if it was set up during a click.
pub fn unlock() {
  if @audio is none and window.supports("AudioContext") { @audio = AudioContext() }
}

fn play(pitches: [F64], length: F64 = 0.25) {
  context = @audio else return
  for index, pitch in pitches {
    start = context.current_time + 0.09 * F64(index)
    frequency = 261.63 * (pitch / 12.0).exp2()
    tone = OscillatorNode(context, frequency: frequency, type: :triangle)
    volume = GainNode(context)
    volume.gain.set_value_at_time(0.14, start)
    volume.gain.exponential_ramp_to_value_at_time(0.001, start + length)
    tone.connect(volume)
    volume.connect(context.destination)
    tone.start(start)
    tone.stop(start + length)
    Audience.hear(frequency)
  }
}

pub view SoundSwitch() {
  <button
    class="ghost icon"
    aria-label="Sound"
    aria-pressed={@is_on.value}
    on.click={@is_on.set(not @is_on.value)}
  >
    <Icon name={if @is_on.value { icons.volume_2 } else { icons.volume_x }}/>
  </button>
}
