// The parades that the player has brought about, which are kept between visits.
import json { Json }
import ./level { Level }
import ./words { Word, truth }

// A street is saved by its name, so that streets can be added or put in another order.
pub data Parade { street: Text, word: Word }
pub Parade is Json

pub data Album { parades: List<Parade> = [] }
pub Album is Json

pub fn Album.record(edit self, parade: Parade) {
  claim every other: Parade {
    @parades.has(other) == (other == parade or (old @parades).has(other))
  }

  if not @parades.has(parade) { @parades.push(parade) }
}

pub fn Album.has(self, level: Level, word: Word) -> Bool {
  claim result == @parades.has(Parade { street: level.name, word })

  @parades.any(it => it.street == level.name and it.word == word)
}

pub fn Album.truth_count(self, levels: [Level]) -> Int { levels.count(it => @has(it, truth)) }

pub fn Album.word_count(self) -> Int { Word.all.count(word => @parades.any(it => it.word == word)) }

// The first street that has had no parade, or else the first that hasn't had the goat.
pub fn Album.next_level(self, levels: [Level]) -> Int {
  unplayed = levels.find_where(level => not @parades.any(it => it.street == level.name))
  unplayed else levels.find_where(level => not @has(level, truth)) else 0
}
