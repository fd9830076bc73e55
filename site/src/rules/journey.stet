// One trip down a street, from the start to the mayor's chair. The game's rules are claimed here.
import ./body { Body }
import ./motion { Feat, Keys, advance }
import ./street { Spot, Street }
import ./words { Word, truth }

pub const whisper_ticks = 80
pub const falling_ticks = 40

// A chair catches whatever comes this close. It's tall enough to fill a doorway of two tiles.
const chair_reach = 550
const chair_height = 1300

pub data Sitting { chair: Int, told: Word, heard: Word }

pub type Phase = loose | seated(ticks_left: Int) | fallen(ticks_left: Int) | arrived

pub type Happening = did(Feat) | sat | emerged | fell | returned | arrived

pub type Journey {
  pub readonly word: Word,
  pub readonly body: Body,
  pub readonly phase: Phase,
  pub readonly sittings: List<Sitting>,
}
  // The secret is whatever it was last misheard to be.
  claim @word == (@sittings.last()?.heard else truth)

pub fn Journey.new(lane: Street) -> Journey {
  claim result.word == :goat and result.sittings.is_empty() and result.body == Body.at(lane.start)

  Journey { word: truth, body: Body.at(lane.start), phase: :loose, sittings: [] }
}

pub fn Journey.last_chair(self) -> Int? { @sittings.last()?.chair }

// Everything that the secret has been, in order.
pub fn Journey.chain(self) -> List<Word> {
  [truth] + @sittings.filter(it => it.heard != it.told).map(it => it.heard)
}

fn is_in_chair(figure: Body, chair: Spot) -> Bool {
  (figure.x - chair.x).abs() < chair_reach and chair.y - chair_height < figure.y <= chair.y
}

pub fn Journey.step(edit self, lane: Street, keys: Keys) -> Happening? {
  // The secret changes only in a chair, and only to what that chair's barber makes of it.
  claim @word == old @word or any chair in lane.chairs {
    is_in_chair(old @body, chair.spot) and @word == chair.barber.hear(old @word)
  }

  // Sitting down records which chair it was, and nothing else touches that record.
  claim if result == some(:sat) {
    any index in 0..lane.chairs.size {
      is_in_chair(old @body, lane.chairs[index].spot)
        and @word == lane.chairs[index].barber.hear(old @word)
        and @sittings == old @sittings + [Sitting { chair: index, told: old @word, heard: @word }]
    }
  } else {
    @sittings == old @sittings
  }

  // A secret that has fallen doesn't carry on, unless a chair catches it.
  claim if old @phase == :loose and (old @body).has_fallen(old @word, lane) {
    result is some(:sat | :arrived) or @phase == :fallen(falling_ticks)
  }

  // A fall counts down, and ends in the last chair, or at the start if there hasn't been one.
  claim if old @phase is :fallen(ticks_left) {
    if ticks_left > 1 {
      @phase == :fallen(ticks_left - 1)
    } else if @sittings.last() is some(sitting) {
      @phase == :loose and @body == Body.at(lane.chairs[sitting.chair].spot)
    } else {
      @phase == :loose and @body == Body.at(lane.start)
    }
  }

  // A journey ends only in the mayor's chair, as the word that reached it, and then stays ended.
  claim if old @phase == :arrived {
    identical(self, old self)
  } else if @phase == :arrived {
    is_in_chair(old @body, lane.mayors_chair) and @word == old @word
  }

  match @phase {
    :loose => return @roam(lane, keys)
    :seated(ticks_left) if ticks_left > 1 => @phase = :seated(ticks_left - 1)
    :fallen(ticks_left) if ticks_left > 1 => @phase = :fallen(ticks_left - 1)
    :seated(_) => {
      @phase = :loose
      return :emerged
    }
    :fallen(_) => {
      @body =
        Body.at(if @last_chair() is some(index) { lane.chairs[index].spot } else { lane.start })
      @phase = :loose
      return :returned
    }
    :arrived => {}
  }

  none
}

fn Journey.roam(edit self, lane: Street, keys: Keys) -> Happening? {
  if is_in_chair(@body, lane.mayors_chair) {
    @body = Body.at(lane.mayors_chair)
    @phase = :arrived
    return :arrived
  }

  // A barber won't listen to the secret that he has only just passed on.
  if lane.chairs.find_where(chair => is_in_chair(@body, chair.spot)) is some(index)
      and @last_chair() != index {
    @sit(lane, index)
    return :sat
  }

  if @body.has_fallen(@word, lane) {
    @drop()
    return :fell
  }

  :did(try advance(edit @body, @word, keys, lane))
}

fn Journey.sit(edit self, lane: Street, index: Int) {
  chair = lane.chairs[index]
  heard = chair.barber.hear(@word)
  @sittings.push(Sitting { chair: index, told: @word, heard })
  @word = heard
  @body = Body.at(chair.spot)
  @phase = :seated(whisper_ticks)
}

// A player who is stuck can also fall on purpose.
pub fn Journey.drop(edit self) {
  claim @word == old @word and @sittings == old @sittings
  claim @phase == (if old @phase == :loose { Phase.fallen(falling_ticks) } else { old @phase })

  if @phase == :loose { @phase = :fallen(falling_ticks) }
}
