// Each ring sounds a note as it hops, so a row plays a tune that changes as its trains collide.
import browser
import storage
import ./row { Row }

// A pentatonic scale, in hertz, which goes down as trains get longer.
const scale: List<F64> = [659.3, 523.3, 440.0, 392.0, 329.6, 261.6]

live preference = storage.slot("sound", true)
pub live is_on = @preference.value

// A browser only allows sound after a click or a key, so this is made for the first note.
var audio: AudioContext? = none

pub fn toggle() { @preference.set(not @is_on) }

fn melody(row: Row) -> List<F64> {
  row.train_lengths().map(length => scale[min(length, scale.size) - 1])
}

expect melody(Row([1, 2, 5])) == [523.3, 523.3, 659.3]
expect melody(Row([1, 2, 3, 4, 5, 6, 7])) == List.filled(7, 261.6)

pub fn play_hop(row: Row, time: Duration) {
  notes = melody(row)
  for index, pitch in notes {
    play_note(pitch, delay: time * index / (notes.size + 2), length: 0.4)
  }
}

pub fn play_whistle(delay: Duration) {
  for pitch in [523.3, 659.3, 784.0] {
    play_note(pitch, delay, length: 0.4)
    play_note(pitch, delay + 300ms, length: 1.8)
  }
}

fn play_note(pitch: F64, delay: Duration, length: F64) {
  if not @is_on { return }
  if @audio is none and window.supports("AudioContext") { @audio = AudioContext() }
  context = @audio else return
  start = context.current_time + F64(delay.ms()) / 1000.0
  tone = OscillatorNode(context, frequency: pitch, type: :triangle)
  volume = GainNode(context)
  volume.gain.set_value_at_time(0.0, start)
  volume.gain.linear_ramp_to_value_at_time(0.06, start + 0.03)
  volume.gain.exponential_ramp_to_value_at_time(0.001, start + length)
  tone.connect(volume)
  volume.connect(context.destination)
  tone.start(start)
  tone.stop(start + length)
}
