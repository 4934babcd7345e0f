// Plays notes through the browser's synthesizer.
import browser
import storage
import ./score { Note, Voice }

var audio: AudioContext? = none
live muting = storage.slot("muted", false)

pub live is_muted = @muting.value

pub fn toggle() { @muting.set(not @is_muted) }

// A browser only allows sound after a click or a key press, so call this from one.
pub fn wake() {
  if @audio is none and window.supports("AudioContext") { @audio = AudioContext() }
}

// `now` is the present time on the notes' own clock.
pub fn play(notes: [Note], now: F64) {
  context = @audio else return
  if @is_muted { return }
  for note in notes { sound(context, note, context.current_time + note.time - now) }
}

// A voice's wave, the highest overtone that it keeps in hertz, and its loudness.
table timbre(voice: Voice) -> (OscillatorType, F64, F64) {
  :instrument(:piccolo) or :whistle => (:sine, 6000.0, 0.06)
  :instrument(:fiddle)              => (:sawtooth, 3200.0, 0.04)
  :instrument(:trumpet)             => (:sawtooth, 2200.0, 0.07)
  :instrument(:accordion)           => (:square, 1800.0, 0.04)
  :instrument(:tuba)                => (:sawtooth, 450.0, 0.2)
  :instrument(:drum) or :thud       => (:triangle, 900.0, 0.28)
}

fn sound(context: AudioContext, note: Note, start: F64) {
  (wave, brightness, loudness) = timbre(note.voice)
  end = start + note.seconds
  tone = OscillatorNode(context, type: wave)
  tone.frequency.set_value_at_time(hertz(note.pitch), start)
  tone.frequency.exponential_ramp_to_value_at_time(hertz(note.pitch + note.slide), end)

  volume = GainNode(context)
  volume.gain.set_value_at_time(0, start)
  volume.gain.linear_ramp_to_value_at_time(loudness, start + 0.015)
  volume.gain.linear_ramp_to_value_at_time(0, end)

  filter = BiquadFilterNode(context, frequency: brightness)
  tone.connect(filter)
  filter.connect(volume)
  volume.connect(context.destination)
  tone.start(start)
  tone.stop(end)
}

fn hertz(pitch: Int) -> F64 { 440.0 * (F64(pitch - 69) / 12.0).exp2() }
