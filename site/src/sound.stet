// The game's few noises, made on the spot.
import browser
import storage

pub type Noise = slurp | alarm | success | failure | bell

// A note slides from one pitch to another, and fades as it goes. Its times are in seconds.
data Note { delay: F64 = 0.0, from: F64, to: F64, lasts: F64 }

live muted = storage.slot("soup.muted", false)
pub live is_on = not @muted.value

// A browser allows sound only after a click or a key press, so this is made for the first noise.
var audio: AudioContext? = none

pub fn toggle() { @muted.set(@is_on) }

fn beep(delay: F64, pitch: F64, lasts: F64) -> Note {
  Note { delay, from: pitch, to: pitch, lasts }
}

fn notes(noise: Noise) -> List<Note> {
  match noise {
    :slurp => [
      Note { from: 180.0, to: 420.0, lasts: 0.15 },
      Note { delay: 0.15, from: 400.0, to: 1400.0, lasts: 0.35 },
    ]
    :alarm => [beep(0.0, 740.0, 0.15), beep(0.14, 587.0, 0.3)]
    :success => [beep(0.0, 523.0, 0.15), beep(0.08, 659.0, 0.15), beep(0.16, 1047.0, 0.35)]
    :failure => [Note { from: 260.0, to: 110.0, lasts: 0.7 }]
    :bell => List.filled_by(16, i => beep(F64(i) * 0.07, 1319.0, 0.5))
  }
}

pub fn play(noise: Noise) {
  if not @is_on { return }
  if @audio is none and window.supports("AudioContext") { @audio = AudioContext() }
  context = @audio else return
  for note in notes(noise) { strike(context, note) }
}

fn strike(context: AudioContext, note: Note) {
  starts = context.current_time + note.delay
  ends = starts + note.lasts
  tone = OscillatorNode(context, type: :triangle)
  tone.frequency.set_value_at_time(note.from, starts)
  tone.frequency.exponential_ramp_to_value_at_time(note.to, ends)
  volume = GainNode(context)
  volume.gain.set_value_at_time(0.12, starts)
  volume.gain.exponential_ramp_to_value_at_time(0.001, ends)
  tone.connect(volume)
  volume.connect(context.destination)
  tone.start(starts)
  tone.stop(ends)
}
