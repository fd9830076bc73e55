// One trip down a street, from the start to the mayor's chair. The game's rules are claimed here.
import ./body { Body }
import ./motion { Feat, Keys, advance }
import ./street { Chair, Spot, Street }
import ./words { Word, truth }

pub const whisper_ticks = 80
pub const falling_ticks = 40

// A chair catches whatever comes this close. It's tall enough to fill a doorway of two tiles.
const chair_reach = 550
const chair_height = 1300

pub data Sitting { chair: Int, told: Word, heard: Word }

pub type Phase = loose | seated(ticks_left: Int) | fallen(ticks_left: Int) | arrived

pub type Happening = did(Feat) | sat | emerged | fell | returned | arrived

pub type Journey {
  pub readonly word: Word,
  pub readonly body: Body,
  pub readonly phase: Phase,
  pub readonly sittings: List<Sitting>,
}
  // The secret is whatever it was last misheard to be.
  claim @word == (@sittings.last()?.heard else truth)
  // No barber listens twice running.
  claim every later in 1..@sittings.size { @sittings[later].chair != @sittings[later - 1].chair }
  // A whisper is always part of a sitting.
  claim @phase is not :seated(_) or not @sittings.is_empty()
  // Only a step or going back moves or changes the secret, so nothing can go around their claims.
  claim every pub method except [step, go_back] {
    @body == old @body and @sittings == old @sittings
  }

// What's true of a journey that began in this street, after any number of steps. Each caller of
// `step` has to prove it, so none can pass a street that the journey doesn't fit.
pub spec fn Journey.fits(self, lane: Street) -> Bool {
  @body.is_in_control()
    and @body.is_clear(@word, lane)
    and -17000 < @body.y < 18000
    and every sitting in @sittings { 0 <= sitting.chair < lane.chairs.size }
    and (@phase is not :seated(_) or @is_at_rest_in_last_chair(lane))
}

spec fn Journey.is_at_rest_in_last_chair(self, lane: Street) -> Bool {
  if @sittings.last() is some(sitting) {
    @body == Body.at(lane.chairs[sitting.chair].spot)
  } else {
    @body == Body.at(lane.start)
  }
}

// How a journey is as its street begins, as each whisper ends, and on going back to either.
pub spec fn Journey.is_setting_out(self, lane: Street) -> Bool {
  @phase == :loose and @is_at_rest_in_last_chair(lane)
}

// So going back leaves a journey exactly as it was when it last had just those sittings.
pub proof fn there_is_one_way_to_set_out(then: Journey, now: Journey, lane: Street) {
  require then.fits(lane) and now.fits(lane)
  require then.is_setting_out(lane) and now.is_setting_out(lane) and then.sittings == now.sittings
  claim then == now
}

pub fn Journey.new(lane: Street) -> Journey {
  claim result.fits(lane) and result.is_setting_out(lane)
  claim result.word == :goat and result.sittings.is_empty() and result.body == Body.at(lane.start)

  Journey { word: truth, body: Body.at(lane.start), phase: :loose, sittings: [] }
}

pub fn Journey.last_chair(self) -> Int? { @sittings.last()?.chair }

// The gossip's chain has a line for each of these, after line 0 for the start.
pub fn Journey.whispers_ended(self) -> Size {
  claim result == @sittings.size - (if @phase is :seated(_) { 1 } else { 0 })

  if @phase is :seated(_) { @sittings.size - 1 } else { @sittings.size }
}

// Everything that the secret has been, in order. Unlike the chain, it skips what's heard right.
pub fn Journey.words_so_far(self) -> List<Word> {
  [truth] + @sittings.filter(it => it.heard != it.told).map(it => it.heard)
}

fn is_in_chair(figure: Body, chair: Spot) -> Bool {
  (figure.x - chair.x).abs() < chair_reach and chair.y - chair_height < figure.y <= chair.y
}

// The claims measure a chair for themselves, so that a slip in `is_in_chair` can't satisfy them.
pub spec fn has_landed_in(figure: Body, chair: Spot) -> Bool {
  -550 < figure.x - chair.x < 550 and 0 <= chair.y - figure.y < 1300
}

// They read a sign for themselves too, without `Barber.catches`.
spec fn is_wanted_in(word: Word, chair: Chair) -> Bool {
  any line in chair.barber.sign_lines { line.told == word }
}

spec fn moved_as(word: Word, figure: Body, keys: Keys, lane: Street) -> Body {
  var moved = figure
  _ = advance(edit moved, word, keys, lane)
  moved
}

pub fn Journey.step(edit self, lane: Street, keys: Keys) -> Happening? {
  proved require @fits(lane)
  claim @fits(lane)
  claim never panics
  claim terminates

  spec was_loose = old @phase == :loose
  spec is_with_mayor = was_loose and has_landed_in(old @body, lane.mayors_chair)
  spec is_with_barber = was_loose and not is_with_mayor and any index, chair in lane.chairs {
    has_landed_in(old @body, chair.spot)
      and is_wanted_in(old @word, chair)
      and old @sittings.last()?.chair != index
  }

  // The secret changes only in a chair, and only to what that chair's barber makes of it.
  claim @word == old @word or any chair in lane.chairs {
    has_landed_in(old @body, chair.spot) and @word == chair.barber.hear(old @word)
  }

  // A barber's chair catches just the words on his sign, unless he was the last to listen.
  claim (result == some(:sat)) == is_with_barber

  // Nobody slips past a barber who would mishear them and is ready to listen.
  claim if was_loose and @phase is :loose | :fallen(_) {
    every index, chair in lane.chairs {
      not has_landed_in(old @body, chair.spot)
        or chair.barber.hear(old @word) == old @word
        or old @sittings.last()?.chair == index
    }
  }

  // Sitting down starts a whisper and records the chair, and nothing else touches that record.
  claim if result == some(:sat) {
    @phase == :seated(whisper_ticks) and any index, chair in lane.chairs {
      has_landed_in(old @body, chair.spot)
        and is_wanted_in(old @word, chair)
        and @body == Body.at(chair.spot)
        and @word == chair.barber.hear(old @word)
        and @sittings == old @sittings + [Sitting { chair: index, told: old @word, heard: @word }]
    }
  } else {
    @sittings == old @sittings
  }

  // A whisper counts down whatever keys are held, and leaves the secret loose in that chair.
  claim if old @phase is :seated(ticks_left) {
    @body == old @body
      and if ticks_left > 1 { @phase == :seated(ticks_left - 1) } else { @phase == :loose }
  }

  claim if old @phase is :seated(_) and @phase == :loose { @is_setting_out(lane) }

  // A secret falls just when it's lost and no chair catches it. Otherwise it moves as its own
  // word does, in a chair or out of one, so all that `advance` claims is true of a journey too.
  claim if was_loose and not is_with_mayor and not is_with_barber {
    if (old @body).is_lost(old @word, lane) {
      @phase == :fallen(falling_ticks) and result == some(:fell)
    } else {
      @phase == :loose and @body == moved_as(old @word, old @body, keys, lane)
    }
  }

  // A fall counts down, and ends in the last chair, or at the start if there hasn't been one.
  claim if old @phase is :fallen(ticks_left) {
    if ticks_left > 1 {
      @phase == :fallen(ticks_left - 1)
    } else if @sittings.last() is some(sitting) {
      @phase == :loose and @body == Body.at(lane.chairs[sitting.chair].spot)
    } else {
      @phase == :loose and @body == Body.at(lane.start)
    }
  }

  // A journey ends just when it lands in the mayor's chair, as that word, and then stays ended.
  claim (result == some(:arrived)) == is_with_mayor
  claim if is_with_mayor { @word == old @word and @body == Body.at(lane.mayors_chair) }
  claim if old @phase == :arrived {
    identical(self, old self)
  } else {
    (@phase == :arrived) == is_with_mayor
  }

  match @phase {
    :loose => return @roam(lane, keys)
    :seated(ticks_left) if ticks_left > 1 => @phase = :seated(ticks_left - 1)
    :fallen(ticks_left) if ticks_left > 1 => @phase = :fallen(ticks_left - 1)
    :seated(_) => {
      @phase = :loose
      return :emerged
    }
    :fallen(_) => {
      @set_out(lane)
      return :returned
    }
    :arrived => {}
  }

  none
}

fn Journey.set_out(edit self, lane: Street) {
  @body = Body.at(if @last_chair() is some(index) { lane.chairs[index].spot } else { lane.start })
  @phase = :loose
}

fn Journey.roam(edit self, lane: Street, keys: Keys) -> Happening? {
  if is_in_chair(@body, lane.mayors_chair) {
    @body = Body.at(lane.mayors_chair)
    @phase = :arrived
    return :arrived
  }

  // A barber won't listen to the secret that he has only just passed on.
  for index, chair in lane.chairs {
    if is_in_chair(@body, chair.spot) and chair.barber.catches(@word) and @last_chair() != index {
      @sit(lane, index)
      return :sat
    }
  }

  if @body.has_fallen(@word, lane) {
    @drop()
    return :fell
  }

  :did(try advance(edit @body, @word, keys, lane))
}

fn Journey.sit(edit self, lane: Street, index: Int) {
  proved require @last_chair() != index

  chair = lane.chairs[index]
  heard = chair.barber.hear(@word)
  @sittings.push(Sitting { chair: index, told: @word, heard })
  @word = heard
  @body = Body.at(chair.spot)
  @phase = :seated(whisper_ticks)
}

// A player who is stuck can also fall on purpose.
pub fn Journey.drop(edit self) {
  claim @word == old @word and @sittings == old @sittings
  claim @phase == (if old @phase == :loose { Phase.fallen(falling_ticks) } else { old @phase })

  if @phase == :loose { @phase = :fallen(falling_ticks) }
}

// Goes back to a line of the chain, and forgets the sittings after it.
pub fn Journey.go_back(edit self, lane: Street, line: Size) {
  proved require @fits(lane)
  require line <= @whispers_ended()
  claim @fits(lane)
  claim @sittings == (old @sittings)[..line] and @is_setting_out(lane)

  @phase = :loose
  @sittings.truncate(line)
  @word = @sittings.last()?.heard else truth
  @set_out(lane)
}
