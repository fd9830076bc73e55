// The page's state, and everything that changes it.
import storage
import ./controls { Control, Holds }
import ./play { Play }
import ./rules/album { Album, Parade }
import ./speaker
import ./tunes { sounds_for }

const looking_speed = 1100.0

pub type Screen = title | street | parade

// While a demonstration runs, the player's own journey is kept for them.
pub type Mode = playing | looking | watching(own: Play)

pub var screen = Screen.title
pub var mode = Mode.playing
pub var current = Play(0)
pub var holds = Holds()
pub var is_directory_open = false

live saved_album = storage.slot("album", Album {})

pub live parades = @saved_album.value
pub live word = @current.trip.word

pub fn press(source: Str, control: Control) {
  if @mode is :watching(_) or control == :leap { resume() }
  @holds.press(source, control)
}

pub fn release(source: Str) { @holds.release(source) }

// A key that's let go in another window is never reported.
task release_keys {
  loop {
    await Window.wait_for(["blur"])
    @holds = Holds()
  }
}

pub fn begin(level_index: Int) {
  @current = Play(level_index)
  @screen = :street
  @mode = :playing
  @is_directory_open = false
  speaker.wake()
  Window.focus("stage")
}

pub fn return_to_chair() {
  resume()
  @current.drop()
}

pub fn toggle_looking() {
  was_looking = @mode is :looking
  resume()
  if not was_looking { @mode = :looking }
}

pub fn toggle_demonstration() {
  if @mode is :watching(_) { return resume() }
  demonstration = Play.demonstration(@current.level_index)
  @mode = :watching(replace(edit @current, demonstration))
}

fn resume() {
  if @mode is :watching(own) { @current = own }
  @mode = :playing
}

pub fn pass_time(seconds: F64, view_width: F64) {
  if @screen != :street or @is_directory_open { return }
  keys = @holds.keys()
  if @mode is :looking {
    return @current.pan(F64(keys.lean.sign) * looking_speed * seconds, view_width)
  }

  happenings = @current.pass_time(seconds, keys)
  @current.follow(seconds, view_width)
  for happening in happenings { speaker.play(sounds_for(happening, @word)) }
  if @mode is :watching(_) {
    if @current.is_over() { resume() }
  } else if happenings.has(:arrived) {
    parade = Parade { street: @current.level().name, word: @word }
    @saved_album.change(it => it.record(parade))
  } else if @current.is_over() {
    start_parade()
  }
}

fn start_parade() {
  @screen = :parade

  // The touch pad goes with the street, so it would never report that a finger was lifted.
  @holds = Holds()
}

pub fn open_directory() {
  @is_directory_open = true
  @holds = Holds()
}

pub fn close_directory() { @is_directory_open = false }
