// The game's few sounds. Recruits climb a scale while they pay off, and thud once they don't.
import browser
import storage
import ./rules/payoff { Payoff }
import ./rules/review { Stars }

const pentatonic = [0, 2, 4, 7, 9]

// A sound that has to wait longer than this to begin is no longer on time.
const longest_wait = 100ms

// `degree` counts up the scale from the G below middle C.
data Note { degree: Int, delay: F64 = 0.0, seconds: F64 = 0.3 }

live muting = storage.slot("muted", false)
pub live is_muted = @muting.value

// A browser allows sound only after a click or a key press, so this is made for the first note.
var audio: AudioContext? = none

// Notes reach the speakers through this, so that they can all be cut off.
var outlet: GainNode? = none

pub fn toggle() { @muting.set(not @is_muted) }

pub fn recruit(payoff: Payoff, ants: Int) {
  degree = min(ants, 18)
  match payoff.mood() {
    :costing => play([Note { degree: -5, seconds: 0.15 }])
    :fading => play([0.0, 0.07].map(delay => Note { degree, delay, seconds: 0.08 }))
    :paying | :neutral => play([Note { degree }])
  }
}

pub fn release(is_crossed: Bool) {
  arpeggio(if is_crossed { [5, 8] } else { [1, -2] })
}

pub fn fanfare(stars: Stars) { arpeggio([0, 3, 5, 7, 8, 10, 12][..1 + 2 * stars]) }

fn arpeggio(degrees: [Int]) {
  play(List.filled_by(degrees.size, i => Note {
    degree: degrees[i],
    delay: 0.09 * F64(i),
    seconds: 0.7,
  }))
}

// The sound's clock stands still until a finger first lifts, and whenever the browser suspends it.
// Notes that were given to it then would all sound when it started, so only the latest sound waits
// for it, and not for long.
action play(notes: List<Note>) {
  restart if running

  if @is_muted { return }
  if @audio is none and window.supports("AudioContext") { @audio = AudioContext() }
  context = @audio else return
  if context.state != :running {
    due = Clock.monotonic()
    await context.resume() catch _ { return }
    if Clock.monotonic() - due > longest_wait { return }
  }

  for note in notes { pluck(context, note) }
}

// If the clock stops in the middle of a sound, the rest of it would be late.
task cut_off_stalled_notes {
  run while @audio is not none

  context = @audio else return
  loop {
    _ = await context.next_statechange()
    if context.state != :running and @outlet.take() is some(stalled) { stalled.disconnect() }
  }
}

fn outlet_of(context: AudioContext) -> GainNode {
  if @outlet is some(outlet) { return outlet }
  fresh = GainNode(context)
  fresh.connect(context.destination)
  @outlet = fresh
  fresh
}

fn pluck(context: AudioContext, note: Note) {
  semitones = 12 * note.degree.floor_div(5) + pentatonic[note.degree.floor_mod(5)]
  start = context.current_time + note.delay
  tone = OscillatorNode(context, frequency: 196.0 * (F64(semitones) / 12.0).exp2(), type: :triangle)
  volume = GainNode(context, gain: 0.0)
  volume.gain.set_value_at_time(0.0, start)
  volume.gain.linear_ramp_to_value_at_time(0.09, start + 0.005)
  volume.gain.exponential_ramp_to_value_at_time(0.001, start + note.seconds)
  tone.connect(volume)
  volume.connect(outlet_of(context))
  tone.start(start)
  tone.stop(start + note.seconds)
}
