// A generous account of `advance`, for the surveyor. It has the same numbers, but lets a word turn
// in an instant, drop whenever it likes, and leap without letting go of the key.

// The most that a body has going for it. It's no faster sideways than `pace`, falls at least as
// fast as `sink`, which is negative while it may rise, and has no more ticks left than these.
pub data Impetus { pace: Int = 0, sink: Int = 0, grace_ticks: Int = 0, skim_ticks: Int = 0 }

pub fn Impetus.of(figure: Body, word: Word) -> Impetus {
  Impetus {
    pace: figure.speed_x.abs(),
    sink: figure.speed_y * down_for(word),
    grace_ticks: if figure.is_climbing { longest_grace } else { figure.grace_ticks },
    skim_ticks: figure.skim_ticks,
  }
}

pub fn Impetus.covers(self, other: Impetus) -> Bool {
  @sink <= other.sink
    and @pace >= other.pace
    and @grace_ticks >= other.grace_ticks
    and @skim_ticks >= other.skim_ticks
}

pub fn Impetus.on_landing(self) -> Impetus { Impetus { pace: @pace, grace_ticks: longest_grace } }

// Whatever the keys, one of these covers the next tick of any body that's between the two ends.
pub fn Impetus.choices(self, word: Word, ends: [Body], lane: Street) -> List<Impetus> {
  stride = gait_of(word)
  may_stand = @grace_ticks == longest_grace
  top_speed = match word {
    :cat => max(stride.speed, sideways_on_pole)
    :toast => if may_stand { max(stride.speed, toast_in_flight) } else { toast_in_flight }
    else => stride.speed
  }

  var drift = Impetus {
    pace: max(@pace - stride.grip, top_speed),
    sink: min(@sink + stride.gravity, stride.fastest_fall),
    grace_ticks: max(@grace_ticks - 1, 0),
    skim_ticks: @skim_ticks,
  }

  match word {
    :goat
        if may_stand
          and ends.any(it => Body { ..it, is_standing: true }.stands_on(:awning, lane)) => {
      drift.sink = min(drift.sink, -awning_spring)
    }
    :coat if ends.any(it => it.touches(:hot_air, lane, 300)) => {
      drift.sink = min(drift.sink, -fastest_lift)
    }
    :note if ends.any(it => it.touches(:whistler, lane, 480)) => {
      drift.sink = min(drift.sink, -whistler_spring)
    }
    :cat if ends.any(it => it.touches(:pole, lane, 0)) => {
      drift.sink = min(drift.sink, -climbing_speed)
      drift.grace_ticks = longest_grace
    }
    else => {}
  }

  // A note can't put off its bounce.
  if word == :note { drift.grace_ticks = 0 }
  if @grace_ticks == 0 or word == :boat { return [drift.skimming()] }
  skim_ticks = if word == :hat { longest_skim } else { 0 }
  [drift.skimming(), Impetus { pace: drift.pace, sink: -stride.leap, skim_ticks }.skimming()]
}

fn Impetus.skimming(self) -> Impetus {
  skim_ticks = max(@skim_ticks - 1, 0)
  if skim_ticks == 0 { return Impetus { ..self, skim_ticks } }
  sink = if skim_ticks >= longest_skim - skim_takeoff_ticks { -gait_of(:hat).leap } else { 0 }
  Impetus { ..self, pace: max(@pace, skim_speed), sink: min(@sink, sink), skim_ticks }
}

pub fn letterbox_for(figure: Body, lane: Street) -> Letterbox? { letterbox_beside(figure, lane) }
