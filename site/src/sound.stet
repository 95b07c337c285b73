// The game's few sounds. Recruits climb a scale while they pay off, and thud once they don't.
import browser
import storage
import ./rules/payoff { Payoff }
import ./rules/review { Stars }

const pentatonic = [0, 2, 4, 7, 9]

live muting = storage.slot("muted", false)
pub live is_muted = @muting.value

// A browser allows sound only after a click or a key press, so this is made for the first note.
var audio: AudioContext? = none

pub fn toggle() { @muting.set(not @is_muted) }

pub fn recruit(payoff: Payoff, ants: Int) {
  match payoff.mood() {
    :costing => pluck(-5, seconds: 0.15)
    :fading => for delay in [0.0, 0.07] { pluck(min(ants, 18), delay: delay, seconds: 0.08) }
    :paying | :neutral => pluck(min(ants, 18))
  }
}

pub fn release(is_crossed: Bool) {
  arpeggio(if is_crossed { [5, 8] } else { [1, -2] })
}

pub fn fanfare(stars: Stars) { arpeggio([0, 3, 5, 7, 8, 10, 12][..1 + 2 * stars]) }

fn arpeggio(degrees: [Int]) {
  for i, degree in degrees { pluck(degree, delay: 0.09 * F64(i), seconds: 0.7) }
}

// `degree` counts up the scale from the G below middle C.
fn pluck(degree: Int, delay: F64 = 0.0, seconds: F64 = 0.3) {
  if @is_muted { return }
  if @audio is none and window.supports("AudioContext") { @audio = AudioContext() }
  context = @audio else return

  semitones = 12 * degree.floor_div(5) + pentatonic[degree.floor_mod(5)]
  start = context.current_time + delay
  tone = OscillatorNode(context, frequency: 196.0 * (F64(semitones) / 12.0).exp2(), type: :triangle)
  volume = GainNode(context, gain: 0.0)
  volume.gain.set_value_at_time(0.0, start)
  volume.gain.linear_ramp_to_value_at_time(0.09, start + 0.005)
  volume.gain.exponential_ramp_to_value_at_time(0.001, start + seconds)
  tone.connect(volume)
  volume.connect(context.destination)
  tone.start(start)
  tone.stop(start + seconds)
}
