// The page's state, and everything that changes it.
import storage
import ./controls { Control, Holds }
import ./loudspeaker { Loudspeaker }
import ./outing { Outing }
import ./rules/album { Album, Parade }
import ./speaker
import ./tunes { sounds_for }

pub type Screen = title | street | parade

// The dialogs that the game can be paused on.
pub type Sheet = directory | gossip

pub var screen = Screen.title
pub var visit = Outing(0)
pub var holds = Holds()

// The game is paused while this is open.
pub var sheet: Sheet? = none

live saved_album = storage.slot("album", Album {})

pub live parades = @saved_album.value
pub live current = @visit.shown()
pub live word = @current.trip.word

pub fn press(source: Str, control: Control) {
  // This comes first, so that the key that brings you back isn't also a leap.
  hold(source, control)
  if @visit.mode is :watching(_) or control == :leap { @visit.resume() }
}

// Unlike a press, this never ends looking ahead or "Show me", so it suits a key that repeats.
pub fn hold(source: Str, control: Control) {
  if @visit.mode is :playing {
    @holds.press(source, control)
  } else {
    @holds.only_hold(source, control)
  }
}

pub fn release(source: Str) { @holds.release(source) }

// A key that's let go in another window is never reported.
task release_keys {
  loop {
    await Window.wait_for(["blur"])
    @holds = Holds()
  }
}

pub fn begin(level_index: Int) {
  @visit = Outing(level_index)
  @screen = :street
  @sheet = none
  Loudspeaker.wake()
  Window.focus("stage")
}

pub fn is_in_street(level_index: Int) -> Bool {
  @screen == :street and @visit.own.level_index == level_index
}

// Picking the street that you're in is going back to it, and not leaving it.
pub fn pick_street(level_index: Int) {
  if is_in_street(level_index) { unpause() } else { begin(level_index) }
}

pub fn return_to_chair() { @visit.return_to_chair() }

pub fn take_back() { @visit.take_back() }

// This can be from a parade, which was recorded on arriving and so isn't lost.
pub fn pick_line(line: Size) {
  @visit.go_back(line)
  @screen = :street
  unpause()
}

pub fn toggle_looking() { @visit.toggle_looking() }

pub fn toggle_demonstration() { @visit.toggle_demonstration() }

pub fn pass_time(seconds: F64, view_width: F64) {
  if @screen != :street or @sheet is not none { return }
  report = @visit.pass_time(seconds, edit @holds, view_width)
  if report.parade is some(parade) { add_to_album(parade) }
  for happening in report.happenings { speaker.play(sounds_for(happening, @word)) }
  if @visit.own.is_over() { start_parade() }
}

fn add_to_album(parade: Parade) { @saved_album.change(it => it.record(parade)) }

fn start_parade() {
  @screen = :parade

  // The touch pad goes with the street, so it would never report that a finger was lifted.
  @holds = Holds()
}

pub fn open_directory() { pause_on(:directory) }

pub fn open_gossip() {
  @visit.resume()
  pause_on(:gossip)
}

fn pause_on(opened: Sheet) {
  @sheet = opened
  @holds = Holds()
}

pub fn unpause() {
  @sheet = none

  // The dialog would give the focus back to the tool that opened it.
  if @screen == :street { Window.focus("stage") }
}
