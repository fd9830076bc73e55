// The page's state, and everything that changes it.
import storage
import ./controls { Control, Holds }
import ./play { Play }
import ./rules/album { Album, Parade }

pub type Screen = title | street | parade

pub var screen = Screen.title
pub var current = Play(0)
pub var holds = Holds()
pub var is_directory_open = false

live saved_album = storage.slot("album", Album {})

pub live parades = @saved_album.value
pub live word = @current.trip.word

pub fn press(source: Str, control: Control) { @holds.press(source, control) }

pub fn release(source: Str) { @holds.release(source) }

// A key that's let go in another window is never reported.
task release_keys {
  loop {
    await Window.wait_for(["blur"])
    @holds = Holds()
  }
}

pub fn begin(level_index: Int) {
  @current = Play(level_index)
  @screen = :street
  @is_directory_open = false
  Window.focus("stage")
}

pub fn return_to_chair() { @current.drop() }

pub fn pass_time(seconds: F64, view_width: F64) {
  if @screen != :street or @is_directory_open { return }
  happenings = @current.pass_time(seconds, @holds.keys())
  @current.follow(seconds, view_width)
  if happenings.has(:arrived) { start_parade() }
}

fn start_parade() {
  parade = Parade { street: @current.level().name, word: @word }
  @screen = :parade
  @saved_album.change(it => it.record(parade))
}

pub fn open_directory() {
  @is_directory_open = true
  @holds = Holds()
}

pub fn close_directory() { @is_directory_open = false }
