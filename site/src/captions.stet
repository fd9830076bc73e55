// What the page says about each word.
import ./rules/journey { Journey }
import ./rules/street { Street }
import ./rules/words { Word, truth }

pub table advice(word: Word) -> Str {
  :goat  => "Run with ← → and leap with ↑. Awnings spring you higher."
  :boat  => "You can't leap. Slide with ← → and sail the basins."
  :coat  => "Step off an edge to glide, and linger over a dryer to rise."
  :note  => "You can't stop bouncing. Steer from one whistler to the next."
  :cat   => "Hold ↑ to climb a striped pole, and lean away to leap off it."
  :hat   => "Hold ↑ to skim dead level across a gap. Let go to drop."
  :bat   => "You fall upward. Keep a roof over you, and hold ↑ to swoop."
  :ghost => "Paper can't stop you, and it can't hold you up either."
  :toast => "Press ↑ to pop up, very high. You can barely steer."
  :post  => "Press ↑ at a letterbox to come out of the one that matches."
}

pub table couplet(word: Word) -> (Str, Str) {
  :goat  => ("It ate his speech, his sash, his float.", "It's true, it's true: he has a goat.")
  :boat  => ("Nine miles from river, pond or moat,", "he hauls, with dignity, a boat.")
  :coat  => ("It waves. It bows. It wins the vote.", "There's no one in it. It's a coat.")
  :note  => ("The band went home. He clears his throat,", "and holds, for three whole streets, one note.")
  :cat   => ("He said “This way!” and down it sat.", "No mayor has ever led a cat.")
  :hat   => ("A leash, a bowl, a little pat:", "he's very gentle with his hat.")
  :bat   => ("He's now a sort of acrobat.", "Look up, and wave. He has a bat.")
  :ghost => ("The crowd sees little, or at most", "a pale man with a paler ghost.")
  :toast => ("The pigeons came from coast to coast", "to watch the mayor propose his toast.")
  :post  => ("Ten years' complaints, a mighty host,", "at last catch up with him by post.")
}

const most_words_on_card = 14
const words_at_each_end = 6

// The words that a parade's card lists. A none stands for those that are left out.
pub fn words_on_card(words: [Word]) -> List<Word?> {
  // However many there are, the card doesn't grow over the parade.
  claim result.size <= 14

  claim if words.size <= 14 {
    result.size == words.size and every at, word in words { result[at] == word }
  } else {
    result.size == 13 and result[6] is none and every at in 0..6 {
      result[at] == words[at] and result[12 - at] == words[words.size - 1 - at]
    }
  }

  listed = words.map(word => some(word))
  if listed.size <= most_words_on_card { return listed }
  listed[..words_at_each_end] + [none] + listed[listed.size - words_at_each_end..]
}

// What the caption says has just happened on a journey, once anything has.
pub fn latest_news(trip: Journey, lane: Street) -> Text? {
  if trip.phase is :fallen(_) {
    index = trip.last_chair() else return "Dropped! Back to the start."
    return "Dropped! Back to {lane.chairs[index].barber.name}'s chair."
  }

  sitting = try trip.sittings.last()
  name = lane.chairs[sitting.chair].barber.name
  verb = if sitting.heard == sitting.told { "hears it right" } else { "whispers" }
  "{name} {verb}: “{sitting.heard.rumor()}.”"
}

// The lines that a journey can go back to, in the order that `Journey.go_back` numbers them.
pub fn chain_lines(trip: Journey, lane: Street) -> List<Text> {
  claim result.size == trip.whispers_ended() + 1

  var lines: List<Text> = ["The start: {truth.name}"]
  for sitting in trip.sittings[..trip.whispers_ended()] {
    name = lane.chairs[sitting.chair].barber.name
    outcome = if sitting.heard == sitting.told {
      ", heard right"
    } else {
      " → {sitting.heard.name}"
    }

    lines.push("{name}: {sitting.told.name}{outcome}")
  }

  lines
}
