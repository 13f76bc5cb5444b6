// The game's noises, which follow its state. They're all made from plain tones.
import storage
import ./game
import ./speaker { Note, Speaker }

live muted = storage.slot("muted", false)
pub live is_muted = @muted.value

pub fn toggle() { @muted.set(not @is_muted) }

// A browser only allows sound to be set up during a click or a key press.
pub fn wake() {
  if not @is_muted { Speaker.wake() }
}

fn tone(from: F64, to: F64, seconds: F64, loudness: F64, delay: F64 = 0.0) {
  // A hidden page is silent within a second: no note lasts that long, and it starts no more.
  proved require delay + seconds < 1.0
  claim before Speaker.play(_) { last Window.is_visible() returned true }

  if @is_muted or not Window.is_visible() { return }
  Speaker.play(Note { from, to, seconds, loudness, delay })
}

pub fn honk() {
  for pitch in [233.0, 294.0, 349.0] { tone(pitch, pitch * 0.98, 0.6, 0.16) }
}

task engines {
  run while game.is_driving or game.is_working

  loop {
    if game.is_driving { tone(85.0, 60.0, 0.12, 0.14) } else { tone(150.0, 170.0, 0.12, 0.05) }
    await sleep(110ms)
  }
}

task bumps {
  restart on game.notice

  if game.notice is some(:refused(_) | :cannot_swing(_) | :no_room(_)) {
    tone(170.0, 60.0, 0.18, 0.3)
  }
}

task clanks {
  restart on game.load.spots

  tone(520.0, 300.0, 0.08, 0.15)
}

task ending {
  run while game.is_on_road and not game.is_driving

  if game.has_arrived {
    for i, pitch in [523.0, 659.0, 784.0, 1047.0] {
      tone(pitch, pitch, 0.4, 0.2, delay: 0.14 * F64(i))
    }
  } else {
    tone(320.0, 45.0, 0.6, 0.45)
  }
}
