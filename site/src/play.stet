// A journey as it's watched. This turns real time into ticks, and points the camera.
import ./controls { Holds }
import ./paint/brush { Point }
import ./paint/splashes { Splash, splash_seconds }
import ./paint/units { on_page, painted_width }
import ./rules/body { Body }
import ./rules/journey { Happening, Journey }
import ./rules/level { Level }
import ./rules/motion { ticks_per_second }
import ./rules/route { Route }
import ./rules/town { levels }

const tick_seconds: F64 = 1.0 / F64(ticks_per_second)
const camera_lead = 0.1

// A pause in the mayor's chair lets the player stop pressing keys before there's a button to hit.
const pause_on_arrival = 0.9

pub type Play {
  pub readonly level_index: Int,
  pub readonly trip: Journey,
  pub readonly camera_x: F64 = 0.0,
  pub readonly splashes: List<Splash> = [],
  script: Route? = none,
  earlier_body: Body,
  spare_seconds: F64 = 0.0,
  seconds_since_arrival: F64 = 0.0,
}
  claim 0 <= @level_index < levels.size and @trip.fits(levels[@level_index].street)
  claim @earlier_body.x >= 0 and -17000 < @earlier_body.y < 18000

pub fn Play.new(level_index: Int) -> Play {
  trip = Journey(levels[level_index].street)
  Play { level_index, earlier_body: trip.body, trip }
}

// A journey that follows the level's true route, whatever keys are held.
pub fn Play.demonstration(level_index: Int) -> Play {
  Play { ..Play(level_index), script: levels[level_index].true_route }
}

pub fn Play.level(self) -> read Level { levels[@level_index] }

pub spec fn Play.is_demonstration(self) -> Bool { @script is not none }

pub fn Play.is_over(self) -> Bool { @seconds_since_arrival >= pause_on_arrival }

pub fn Play.is_goat_lost(self) -> Bool { @level().is_goat_lost(@trip) }

pub fn Play.line_that_lost_goat(self) -> Int? { @level().line_that_lost_goat(@trip) }

pub fn Play.drop(edit self) {
  claim @is_goat_lost() == (old self).is_goat_lost()

  @trip.drop()
}

// The view cuts to the chair, which may be too far off to wait for.
pub fn Play.go_back(edit self, line: Size) {
  require line <= @trip.whispers_ended()

  @trip.go_back(levels[@level_index].street, line)
  @earlier_body = @trip.body
  @camera_x = on_page(@trip.body.x)
  @splashes.clear()
  @spare_seconds = 0.0
  @seconds_since_arrival = 0.0
}

pub fn Play.pass_time(edit self, seconds: F64, edit holds: Holds) -> List<Happening> {
  claim never panics
  claim @level_index == old @level_index and @is_demonstration() == (old self).is_demonstration()

  // An arrival is reported in the frame that it happens, and in no other.
  claim result.has(:arrived) == (@trip.phase == :arrived and old @trip.phase != :arrived)

  var happenings = List<Happening>()
  if @trip.phase == :arrived { @seconds_since_arrival += seconds }
  @spare_seconds += seconds
  while @spare_seconds >= tick_seconds {
    invariant happenings.has(:arrived) == (@trip.phase == :arrived and old @trip.phase != :arrived)
    invariant old @trip.phase != :arrived or @trip.phase == :arrived

    @spare_seconds -= tick_seconds
    if @tick(edit holds) is some(happening) { happenings.push(happening) }
  }

  for edit splash in @splashes { splash.age += seconds }
  @splashes.retain(splash => splash.age < splash_seconds)
  happenings
}

fn Play.tick(edit self, edit holds: Holds) -> Happening? {
  // The goat is lost as a whisper ends in a lost cause, and stays lost until the journey arrives.
  claim @is_goat_lost()
    == if (old self).is_goat_lost() {
      @trip.phase != :arrived
    } else {
      old @trip.phase is :seated(_)
        and @trip.phase == :loose
        and @trip.last_chair() is some(chair)
        and @level().lost_causes.has((chair, @trip.word))
    }

  lane = levels[@level_index].street
  @earlier_body = @trip.body
  happening = try (if edit @script is some(script) {
    script.play(edit @trip, lane)
  } else {
    @trip.step(lane, holds.next_keys())
  })

  if happening is :returned | :did(:posted) { @earlier_body = @trip.body }
  (x, y) = @position()
  @splashes.push(Splash { at: (x, y - 10.0), drop_count: drops_for(happening) })
  happening
}

fn drops_for(happening: Happening) -> Int {
  match happening {
    :did(:leapt) | :sat => 0
    :did(:landed) => 4
    :did(_) | :returned => 12
    :emerged | :fell | :arrived => 28
  }
}

// The secret is painted between its last two ticks, which is smooth at any frame rate.
pub fn Play.position(self) -> Point {
  share = @spare_seconds / tick_seconds
  (before, now) = (@earlier_body, @trip.body)
  (
    on_page(before.x) + on_page(now.x - before.x) * share,
    on_page(before.y) + on_page(now.y - before.y) * share,
  )
}

pub fn Play.follow(edit self, seconds: F64, view_width: F64) {
  target = @position().0 + view_width * camera_lead
  @pan((target - @camera_x) * (1.0 - (-6.0 * seconds).exp()), view_width)
}

pub fn Play.pan(edit self, distance: F64, view_width: F64) {
  street_width = painted_width(@level().street)
  @camera_x = max(min(@camera_x + distance, street_width - view_width / 2.0), view_width / 2.0)
}
