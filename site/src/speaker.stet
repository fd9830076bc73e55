// Plays sounds, unless the player has muted them.
import storage
import ./loudspeaker { Loudspeaker }
import ./tunes { Sound }

live saved_choice = storage.slot("sound", true)

pub live is_on = @saved_choice.value

pub fn toggle() { @saved_choice.set(not @is_on) }

pub fn play(sounds: [Sound]) {
  if @is_on { Loudspeaker.play(sounds) }
}
