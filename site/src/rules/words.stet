// The things that the secret can be misheard as, and the barbers who mishear them.
import json { Json }

pub type Family = oat | at | oast

pub table Word | family: Family | phrase: Str {
  goat         | :oat           | "a goat"
  boat         | :oat           | "a boat"
  coat         | :oat           | "a coat"
  note         | :oat           | "a note"
  cat          | :at            | "a cat"
  hat          | :at            | "a hat"
  bat          | :at            | "a bat"
  ghost        | :oast          | "a ghost"
  toast        | :oast          | "toast"
  post         | :oast          | "post"
}

pub Word is Json

pub const truth = Word.goat

pub fn Word.rumor(self) -> Text { "the mayor has {@phrase}" }

// These pairs don't rhyme, but are close enough to carry the secret from one family to another.
const near_misses: List<(Word, Word)> = [
  (:coat, :cat), (:boat, :bat), (:goat, :ghost), (:boat, :post),
]

pub fn Word.sounds_like(self, other: Word) -> Bool {
  is_rhyme = self != other and @family == other.family
  is_rhyme or near_misses.has((self, other)) or near_misses.has((other, self))
}

// Most lines are mishearings. To stop a word and hear it right, a barber lists it as itself.
pub data SignLine { told: Word, heard: Word }

pub data Barber { name: Text, sign_lines: List<SignLine> }

// Any other word goes straight past him.
pub fn Barber.catches(self, told: Word) -> Bool { @sign_lines.any(it => it.told == told) }

// A word that isn't on a barber's sign is one that he hears correctly.
pub fn Barber.hear(self, told: Word) -> Word {
  claim if @sign_lines.any(it => it.told == told) {
    @sign_lines.has(SignLine { told, heard: result })
  } else {
    result == told
  }

  for line in @sign_lines {
    if line.told == told { return line.heard }
  }

  told
}

// A sign that gave one word two lines would be lying about the second.
pub fn are_signs_true(barbers: [Barber]) -> Bool {
  barbers.all(barber => barber.sign_lines.all(line => barber.hear(line.told) == line.heard))
}

// A player knows a barber by his name, so he has to hear alike wherever that name appears.
pub fn do_namesakes_agree(barbers: [Barber]) -> Bool {
  claim result == every one in barbers {
    every other in barbers {
      one.name != other.name or every word: Word { one.hear(word) == other.hear(word) }
    }
  }

  barbers.all(one => barbers.all(other => {
    one.name != other.name or Word.all.all(word => one.hear(word) == other.hear(word))
  }))
}

pub fn Barber.new(name: Str, pairs: [(Word, Word)]) -> Barber {
  Barber { name, sign_lines: pairs.map(((told, heard)) => SignLine { told, heard }) }
}
