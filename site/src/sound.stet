// Plays tunes, once the player has asked for sound.
import browser
import ./rules/happening { Happening }
import ./tunes { Tone, tune_for }

const middle_c = 261.63

pub var is_on = false

// A browser allows sound only after a click or a key press, so this is made when it's turned on.
var audio: AudioContext? = none

// A tune's notes are all handed to the browser at once, and reach the speakers only through this.
// Mute unplugs it for good, along with any notes that are still to come.
var outlet: GainNode? = none

pub fn toggle() {
  @is_on = not @is_on
  if @outlet.take() is some(plugged) { plugged.disconnect() }
  if not @is_on { return }

  if @audio is none and window.supports("AudioContext") { @audio = AudioContext() }
  context = @audio else return
  fresh = GainNode(context)
  fresh.connect(context.destination)
  @outlet = fresh
  pluck(Tone { pitch: 12, at: 0.0 })
}

pub fn accompany(happening: Happening) {
  for tone in tune_for(happening) { pluck(tone) }
}

fn pluck(tone: Tone) {
  destination = @outlet else return
  context = destination.context
  start = context.current_time + tone.at
  string =
    OscillatorNode(context, frequency: middle_c * 2.0.pow(F64(tone.pitch) / 12.0), type: :triangle)
  volume = GainNode(context)
  volume.gain.set_value_at_time(0.18, start)
  volume.gain.exponential_ramp_to_value_at_time(0.001, start + 0.5)
  string.connect(volume)
  volume.connect(destination)
  string.start(start)
  string.stop(start + 0.5)
}
