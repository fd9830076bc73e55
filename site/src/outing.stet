// The player's time in one street: their own journey, and the ways to look away from it.
import ./controls { Holds }
import ./play { Play }
import ./rules/album { Parade }
import ./rules/journey { Happening }
import ./rules/town { levels }

const looking_speed = 1100.0

pub type Mode = playing | looking | watching(demonstration: Play)

// What happened on the stage in a frame, and the parade that the player earned in it.
pub data Report { happenings: List<Happening> = [], parade: Parade? = none }

pub type Outing { pub readonly own: Play, pub readonly mode: Mode = :playing }
  // A recording never becomes the player's own journey, and is always of their street.
  claim not @own.is_demonstration()
  claim if @mode is :watching(other) {
    other.is_demonstration() and other.level_index == @own.level_index
  }
  // Looking ahead, "Show me" and coming back from either leave the player's journey as it was.
  claim every method except [pass_time, return_to_chair, go_back, take_back] {
    identical(@own, old @own)
  }
  claim every method { @own.level_index == old @own.level_index }

pub fn Outing.new(level_index: Int) -> Outing {
  claim result.own.level_index == level_index and result.mode is :playing
  claim result.own.trip.phase == :loose and result.own.trip.sittings.is_empty()
  claim not result.says_goat_is_lost()

  Outing { own: Play(level_index) }
}

// The journey that's on the stage.
pub fn Outing.shown(self) -> read Play {
  if @mode is :watching(demonstration) { demonstration } else { @own }
}

// The notice is about the player's own journey, so it would be wrong beside a demonstration.
pub fn Outing.says_goat_is_lost(self) -> Bool {
  claim if @mode is :watching(_) { not result } else { result == @own.is_goat_lost() }

  @mode is not :watching(_) and @own.is_goat_lost()
}

pub fn Outing.resume(edit self) { @mode = :playing }

pub fn Outing.toggle_looking(edit self) {
  @mode = if @mode is :looking { :playing } else { :looking }
}

pub fn Outing.toggle_demonstration(edit self) {
  if @mode is :watching(_) { return @resume() }
  @mode = :watching(Play.demonstration(@own.level_index))
}

pub fn Outing.return_to_chair(edit self) {
  claim @own.trip.sittings == old @own.trip.sittings
  claim (@own.trip.phase == :arrived) == (old @own.trip.phase == :arrived)
  claim @mode is :playing and if old @own.trip.phase == :loose { @own.trip.phase is :fallen(_) }

  @resume()
  @own.drop()
}

pub fn Outing.go_back(edit self, line: Size) {
  require line <= @own.trip.whispers_ended()
  claim @mode is :playing and @own.trip.is_setting_out(levels[@own.level_index].street)
  claim @own.trip.sittings == (old @own.trip.sittings)[..line]

  // The notice shows just if the marked line is still in the chain.
  claim @says_goat_is_lost() == ((old @own).line_that_lost_goat() is some(lost) and lost <= line)

  // There's no arrival left over to earn a parade, or to start one.
  claim @own.trip.phase != :arrived and not @own.is_over()

  @resume()
  @own.go_back(line)
}

pub fn Outing.take_back(edit self) {
  spec count = old @own.trip.sittings.size
  claim @mode is :playing
  claim if old @mode is :playing and count > 0 and old @own.trip.phase != :arrived {
    @own.trip.sittings == (old @own.trip.sittings)[..count - 1]
      and @own.trip.is_setting_out(levels[@own.level_index].street)
  } else {
    identical(@own, old @own)
  }

  if @mode is not :playing { return @resume() }
  if @own.trip.sittings.is_empty() or @own.trip.phase == :arrived { return }
  @go_back(@own.trip.sittings.size - 1)
}

pub fn Outing.pass_time(edit self, seconds: F64, edit holds: Holds, view_width: F64) -> Report {
  claim never panics

  // The player's journey waits while they look ahead or watch, whatever keys are held.
  claim old @mode is :playing or identical(@own.trip, old @own.trip)

  // A parade is earned just when that journey arrives, as its word and in its street.
  claim (result.parade is not none)
    == (@own.trip.phase == :arrived and old @own.trip.phase != :arrived)
  claim if result.parade is some(parade) {
    parade.word == @own.trip.word and parade.street == levels[@own.level_index].name
  }

  if edit @mode is :watching(demonstration) {
    happenings = demonstration.pass_time(seconds, edit holds)
    demonstration.follow(seconds, view_width)
    if demonstration.is_over() { @resume() }
    return Report { happenings }
  }

  if @mode is :looking {
    @own.pan(F64(holds.lean().sign) * looking_speed * seconds, view_width)
    return Report {}
  }

  happenings = @own.pass_time(seconds, edit holds)
  @own.follow(seconds, view_width)
  if not happenings.has(:arrived) { return Report { happenings } }
  Report { happenings, parade: Parade { street: @own.level().name, word: @own.trip.word } }
}
