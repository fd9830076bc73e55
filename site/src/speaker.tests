import test_tabs { wait }
import ./player { start_game }

with test_tabs, Loudspeaker = Listener {}

// A march lasts for seconds, so to be safe, this takes every sound to last for ever.
type Listener { is_awake: Bool = false, is_sounding: Bool = false }

Listener is Loudspeaker {
  fn wake(edit self) { @is_awake = true }

  fn play(edit self, sounds: [Sound]) {
    if @is_awake and not sounds.is_empty() { @is_sounding = true }
  }
}

test "a fall is heard unless the game is muted" {
  is_muted = each(true, false)
  tab = start_game()
  if is_muted { tab.press("m") }
  Loudspeaker.is_sounding = false
  tab.press("r")
  wait(1s)
  expect Loudspeaker.is_sounding != is_muted
}

test "muting stops a sound that has begun" {
  tab = start_game()
  expect Loudspeaker.is_sounding
  tab.press("m")
  expect not Loudspeaker.is_sounding
}
