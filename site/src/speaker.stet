// Plays notes. It's a port so that a test can listen.
import browser

pub port Speaker {
  // A browser allows sound only after a click or a key press, or once a finger has been lifted.
  is_allowed() -> Bool

  // The delay is in seconds.
  play(frequency: F64, delay: F64)
}

// This is made for the first note, when sound is allowed.
var audio: AudioContext? = none

pub data WebAudio {}

pub WebAudio is Speaker {
  fn is_allowed(self) -> Bool {
    not window.supports("UserActivation") or navigator.user_activation.has_been_active
  }

  fn play(self, frequency: F64, delay: F64) {
    if speaker.audio is none and window.supports("AudioContext") { speaker.audio = AudioContext() }
    context = speaker.audio else return

    tone = OscillatorNode(context, frequency: frequency)
    volume = GainNode(context, gain: 0.0)
    start = context.current_time + delay
    volume.gain.set_value_at_time(0.0, start)
    volume.gain.linear_ramp_to_value_at_time(0.05, start + 0.008)
    volume.gain.exponential_ramp_to_value_at_time(0.0005, start + 0.7)
    tone.connect(volume)
    volume.connect(context.destination)
    tone.start(start)
    tone.stop(start + 0.7)
  }
}
