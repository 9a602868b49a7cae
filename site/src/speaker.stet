// The speaker is a port, so that a test can hear what the page plays.
import browser

// A note slides from one pitch to another, in hertz, as it fades. A reedy one has a rougher tone.
pub data Note {
  from: F64,
  to: F64,
  seconds: F64,
  volume: F64,
  delay: F64 = 0.0,
  is_reedy: Bool = false,
}

pub port Speaker {
  // A browser allows sound only if this is called from a click or a key press.
  wake()
  play(note: Note)
}

pub data WebAudio {}

pub WebAudio is Speaker {
  fn wake(self) { open_audio() }
  fn play(self, note: Note) { synthesize(note) }
}

var audio: AudioContext? = none

fn open_audio() {
  if @audio is none and window.supports("AudioContext") { @audio = AudioContext() }
}

fn synthesize(note: Note) {
  context = @audio else return
  start = context.current_time + note.delay
  end = start + note.seconds
  tone = OscillatorNode(context, type: if note.is_reedy { :triangle } else { :sine })
  tone.frequency.set_value_at_time(note.from, start)
  tone.frequency.exponential_ramp_to_value_at_time(note.to, end)

  // A note that began at full volume would click.
  volume = GainNode(context, gain: 0)
  volume.gain.set_value_at_time(0, start)
  volume.gain.linear_ramp_to_value_at_time(note.volume, start + 0.006)
  volume.gain.exponential_ramp_to_value_at_time(0.001, end)
  tone.connect(volume)
  volume.connect(context.destination)
  tone.start(start)
  tone.stop(end)
}
