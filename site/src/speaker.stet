// Where the page's sounds come out. It's a port so that a test can listen.
import browser

// A note slides from one pitch to another as it fades. It starts after `delay` seconds.
pub data Note { from: F64, to: F64, seconds: F64, loudness: F64, delay: F64 }

pub port Speaker {
  wake()
  play(note: Note)
}

var audio: AudioContext? = none

pub data WebAudio {}

pub WebAudio is Speaker {
  fn wake(self) {
    if speaker.audio is none and window.supports("AudioContext") { speaker.audio = AudioContext() }
  }

  fn play(self, note: Note) {
    context = speaker.audio else return
    start = context.current_time + note.delay
    end = start + note.seconds
    wave = OscillatorNode(context, type: :triangle)
    wave.frequency.set_value_at_time(note.from, start)
    wave.frequency.exponential_ramp_to_value_at_time(note.to, end)
    volume = GainNode(context)
    volume.gain.set_value_at_time(note.loudness, start)
    volume.gain.linear_ramp_to_value_at_time(0.0, end)
    wave.connect(volume)
    volume.connect(context.destination)
    wave.start(start)
    wave.stop(end)
  }
}
