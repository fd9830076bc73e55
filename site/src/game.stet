// The page's state, and everything that changes it.
import ./controls { Control, Holds }
import ./play { Play }

pub var current = Play(0)
pub var holds = Holds()

pub live word = @current.trip.word

pub fn press(source: Str, control: Control) { @holds.press(source, control) }

pub fn release(source: Str) { @holds.release(source) }

// A key that's let go in another window is never reported.
task release_keys {
  loop {
    await Window.wait_for(["blur"])
    @holds = Holds()
  }
}

pub fn pass_time(seconds: F64, view_width: F64) {
  _ = @current.pass_time(seconds, @holds.keys())
  @current.follow(seconds, view_width)
}
