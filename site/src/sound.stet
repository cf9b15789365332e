// The shop's noises, which are all made from short tones.
import browser
import storage
import ./rules/flight { Happening, Outcome }
import ./rules/money { Coin }

live setting = storage.slot("sound", true)
pub live is_on = @setting.value

// A browser allows sound only after a click or a key, so this is made for the first tone.
var audio: AudioContext? = none

pub fn toggle() {
  claim before Storage.set(_, key, _) { key != "daybook" and key != "daybook.unread" }

  @setting.set(not @is_on)
}

// `delay` and `length` are in seconds.
fn tone(hertz: F64, length: F64, loudness: F64, delay: F64 = 0.0) {
  if not @is_on { return }
  if @audio is none and window.supports("AudioContext") { @audio = AudioContext() }
  context = @audio else return
  start = context.current_time + delay
  wave = OscillatorNode(context, frequency: hertz, type: :triangle)
  volume = GainNode(context)
  volume.gain.set_value_at_time(loudness, start)
  volume.gain.exponential_ramp_to_value_at_time(0.001, start + length)
  wave.connect(volume)
  volume.connect(context.destination)
  wave.start(start)
  wave.stop(start + length)
}

// Struck metal has an overtone that's out of tune with its note.
fn strike(hertz: F64, length: F64, delay: F64 = 0.0) {
  tone(hertz, length, 0.08, delay)
  tone(hertz * 2.76, length / 2.0, 0.03, delay)
}

// Silver rings, and copper clunks.
pub fn clink(coin: Coin, delay: F64 = 0.0) {
  pitch = 2600.0 - F64(coin.decigrams) * 12.0
  if coin.is_silver { strike(pitch, 0.35, delay) } else { strike(pitch / 2.0, 0.12, delay) }
}

pub fn pour(coins: [Coin]) {
  for index, coin in coins { clink(coin, delay: F64(index) * 0.025) }
}

pub fn twang() {
  for step in 0..6 {
    tone(160.0 + F64(step) * 70.0, 0.12, 0.08, delay: F64(step) * 0.025)
  }
}

pub fn of_incident(what: Happening) {
  match what {
    :forked(_) => tone(620.0, 0.05, 0.12)
    :balked | :stalled(_) => tone(98.0, 0.3, 0.3)
    :brushed(_) => tone(150.0, 0.2, 0.16)
    :rang(_) => strike(1568.0, 1.1)
    :spilled(spill) => for delay in [0.0, 0.6, 0.74, 0.82] { clink(spill.coin, delay) }
    :missed(_) => return
  }
}

pub fn of_outcome(outcome: Outcome) {
  notes: List<F64> = if outcome == :delivered {
    [523.3, 659.3, 784.0, 1046.5]
  } else {
    [311.1, 233.1]
  }

  for index, note in notes { strike(note, 0.7, delay: F64(index) * 0.12) }
}
