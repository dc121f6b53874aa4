// The page's sounds, which are all plucked on a synthesized bass.
import browser
import ./cues { Cue, tune }

// A browser allows sound only after a click or a key press, so this is made for the first note.
var audio: AudioContext? = none

pub fn play(cue: Cue) {
  if @audio is none and window.supports("AudioContext") { @audio = AudioContext() }
  context = @audio else return
  for beat, semitones in tune(cue) {
    pluck(context, semitones, context.current_time + 0.13 * F64(beat))
  }
}

// A bright tone that dulls quickly sounds plucked, and carries on a phone's small speaker.
fn pluck(context: AudioContext, semitones: Int, at: F64) {
  frequency = 82.41 * (F64(semitones) / 12.0).exp2()
  tone = OscillatorNode(context, frequency: frequency, type: :sawtooth)
  damper = BiquadFilterNode(context, type: :lowpass)
  damper.frequency.set_value_at_time(1600.0, at)
  damper.frequency.exponential_ramp_to_value_at_time(160.0, at + 0.35)
  volume = GainNode(context)
  volume.gain.set_value_at_time(0.18, at)
  volume.gain.exponential_ramp_to_value_at_time(0.001, at + 0.8)
  tone.connect(damper)
  damper.connect(volume)
  volume.connect(context.destination)
  tone.start(at)
  tone.stop(at + 0.8)
}
