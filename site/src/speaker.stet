// Plays sounds, unless the player has muted them.
import storage
import ./loudspeaker { Loudspeaker }
import ./tunes { Sound }

live saved_choice = storage.slot("sound", true)

pub live is_on = @saved_choice.value

pub fn toggle() { @saved_choice.set(not @is_on) }

// This follows the saved choice, since another tab can mute the game too.
task hush_when_muted {
  run while not @is_on

  Loudspeaker.hush()
}

pub fn play(sounds: [Sound]) {
  if @is_on { Loudspeaker.play(sounds) }
}
