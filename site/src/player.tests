// Helpers that play the page as a person would.
import test_tabs { BrowserTab, becomes_true, css, open_tab, wait }

pub fn open_game() -> BrowserTab {
  tab = open_tab("/")
  tab.set_frame_rate(10)
  tab
}

pub fn start_game() -> BrowserTab {
  tab = open_game()
  tab.click("Slip out")
  wait(500ms)
  tab
}

// Whether the stage has black ink at a place, which is given in the painting's units.
pub fn has_ink_at(tab: BrowserTab, x: F64, y: F64) -> Bool {
  scale = tab.bounding_box(css(".stage")).height / 800.0
  color = tab.color_at(css(".stage"), x * scale, y * scale)
  color.a == 255 and color.r + color.g + color.b < 90
}

pub fn is_goat_at_start(tab: BrowserTab) -> Bool { has_ink_at(tab, 120.0, 673.0) }

pub fn wait_for(tab: BrowserTab, text: Str) { expect becomes_true(20s, () => tab.is_visible(text)) }

// Takes the goat over the shelf, the wall and the awning of Lather Lane, and leaves → held.
pub fn run_to_first_chair(tab: BrowserTab) {
  tab.key_down("right")
  for (run, leap) in [(100ms, 600ms), (100ms, 600ms), (100ms, 600ms)] {
    wait(run)
    tab.key_down("up")
    wait(leap)
    tab.key_up("up")
  }

  wait_for(tab, "You are a boat.")
}

// Holds → for the whole of Lather Lane.
pub fn run_to_parade(tab: BrowserTab) {
  run_to_first_chair(tab)
  wait_for(tab, "You are a coat.")
  wait_for(tab, "You are a note.")
  wait_for(tab, "Next street")
  tab.key_up("right")
}
