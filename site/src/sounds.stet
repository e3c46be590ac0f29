// The sound effects, which are made on the spot. A chain plays a rising note for each crate.
import browser
import storage
import ./chains { Chain }

// The semitones of a pentatonic scale, in which any run of notes sounds well.
const scale = [0, 2, 4, 7, 9]

// The seconds between the notes of a chain.
const ripple = 0.045

live saved_muting = storage.slot("gyroscope-muted", false)
pub live is_muted = @saved_muting.value

// A browser allows sound only after a click or a key press, so this is made for the first note.
var audio: AudioContext? = none

pub fn toggle() { @saved_muting.set(not @is_muted) }

pub fn play_move(chain: Chain) {
  if not chain.moves() { return tone(80.0, :triangle, length: 0.16, volume: 0.3) }
  if chain.links.is_empty() { return tone(130.0, :sine, length: 0.05, volume: 0.08) }
  for order, link in chain.links {
    delay = F64(order) * ripple
    tone(pitch(order), :triangle, delay: delay, length: if link.turns() { 0.35 } else { 0.14 })
    if link.rubs {
      tone(2400.0, :sawtooth, delay: delay, length: 0.09, volume: 0.03)
    }
  }
}

pub fn play_fanfare(stars: Int) {
  for i, degree in [5, 7, 8, 10, 12][..stars + 2] {
    tone(pitch(degree), :sine, delay: 0.55 + F64(i) * 0.13, length: 0.7)
  }
}

fn pitch(degree: Int) -> F64 {
  semitones = degree / scale.size * 12 + scale[degree % scale.size]
  220.0 * (2.0).pow(F64(semitones) / 12.0)
}

fn tone(
  frequency: F64,
  wave: OscillatorType,
  delay: F64 = 0.0,
  length: F64 = 0.2,
  volume: F64 = 0.14,
) {
  if @is_muted { return }
  if @audio is none and window.supports("AudioContext") { @audio = AudioContext() }
  context = @audio else return
  start = context.current_time + delay
  oscillator = OscillatorNode(context, frequency: frequency, type: wave)
  envelope = GainNode(context, gain: 0.0)
  envelope.gain.set_value_at_time(0.0, start)
  envelope.gain.linear_ramp_to_value_at_time(volume, start + 0.005)
  envelope.gain.exponential_ramp_to_value_at_time(0.001, start + length)
  oscillator.connect(envelope)
  envelope.connect(context.destination)
  oscillator.start(start)
  oscillator.stop(start + length)
}
