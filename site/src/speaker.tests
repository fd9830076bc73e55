// Sound, and muting it.
import test_tabs { wait }
import ./player { run_to_parade, start_game }

with test_tabs, Loudspeaker = Listener {}

// A march lasts for seconds, so to be safe, this takes every sound to last for ever.
type Listener { is_awake: Bool = false, is_sounding: Bool = false }

Listener is Loudspeaker {
  fn wake(edit self) { @is_awake = true }

  fn play(edit self, sounds: [Sound]) {
    if @is_awake and not sounds.is_empty() { @is_sounding = true }
  }

  fn hush(edit self) { @is_sounding = false }
}

test "a fall is heard unless the game is muted" {
  is_muted = each(true, false)
  tab = start_game()
  if is_muted { tab.press("m") }
  Loudspeaker.is_sounding = false
  tab.press("r")
  wait(1s)
  expect Loudspeaker.is_sounding != is_muted
}

test "muting stops a sound that has begun" {
  tab = start_game()
  expect Loudspeaker.is_sounding
  tab.press("m")
  expect not Loudspeaker.is_sounding
}

type Muting = at_the_parade | in_the_directory | by_the_tool | in_another_tab

test "the game goes quiet wherever it's muted" {
  set_time_limit(120s)
  way = each(Muting.all)
  tab = start_game()
  if way == :at_the_parade { run_to_parade(tab) }
  if way == :in_the_directory { tab.press("escape") }
  expect Loudspeaker.is_sounding
  match way {
    :at_the_parade | :in_the_directory => tab.press("m")
    :by_the_tool => tab.click("Mute")
    :in_another_tab => tab.store(:local, "sound", "false")
  }

  expect tab.stored(:local, "sound") == "false"
  expect not Loudspeaker.is_sounding
}

test "muting lasts until the next visit" {
  tab = start_game()
  expect tab.is_visible("Mute")
  tab.press("m")
  tab.reload()
  tab.click("Slip out")
  expect tab.is_visible("Unmute")
}
