// What each happening sounds like. The notes are on a five-note scale, so no two of them clash.
import ./rules/journey { Happening }
import ./rules/words { Word, truth }

pub type Voice = pluck | slide(to: F64) | crack | breath

// `start` and `length` are in seconds, and `pitch` is in hertz.
pub data Sound { voice: Voice, pitch: F64, start: F64 = 0.0, length: F64, loudness: F64 = 0.12 }

fn pitch_of(degree: Int) -> F64 {
  semitones = 12 * (degree / 5) + [0, 2, 4, 7, 9][degree % 5]
  220.0 * (F64(semitones) / 12.0).exp2()
}

fn melody(degrees: [Int], beat: F64) -> List<Sound> {
  List.filled_by(degrees.size, at => Sound {
    voice: :pluck,
    pitch: pitch_of(degrees[at]),
    start: F64(at) * beat,
    length: 0.7,
  })
}

fn firecrackers(count: Int) -> List<Sound> {
  List.filled_by(count, at => {
    jitter = F64(at * at % 7)
    Sound {
      voice: :crack,
      pitch: 900.0 + jitter * 300.0,
      start: F64(at) * 0.09 + jitter * 0.011,
      length: 0.06,
      loudness: 0.35,
    }
  })
}

fn whisper() -> List<Sound> {
  List.filled_by(5, at => Sound {
    voice: :breath,
    pitch: 3000.0 + F64(at % 2) * 1500.0,
    start: 0.6 + F64(at) * 0.13,
    length: 0.2,
  })
}

// The parade's march comes home for the truth, and sags for anything else.
fn march(word: Word) -> List<Sound> {
  opening = [5, 5, 7, 8, 9, 8, 7, 5, 6, 7, 8, 8]
  if word == truth {
    return melody(opening + [9, 10, 11, 9, 10, 10], 0.19) + firecrackers(30)
  }

  sag = Sound { voice: :slide(to: 140), pitch: pitch_of(7), start: 2.4, length: 1.1 }
  melody(opening, 0.19) + firecrackers(10) + [sag]
}

pub fn sounds_for(happening: Happening, word: Word) -> List<Sound> {
  degree = Int(word)
  match happening {
    :did(:leapt) => [
      Sound { voice: :pluck, pitch: pitch_of(degree + 2), length: 0.18, loudness: 0.06 },
    ]
    :did(:landed) => [Sound { voice: :crack, pitch: 260, length: 0.06 }]
    :did(:sprang) => [Sound { voice: :slide(to: 520), pitch: 130, length: 0.35 }]
    :did(:whistled) => [Sound { voice: :slide(to: 1760), pitch: 990, length: 0.4, loudness: 0.07 }]
    :did(:posted) => melody([12, 10], 0.12)
    :sat => firecrackers(9) + whisper()
    :emerged | :returned => melody([degree, degree + 2, degree + 5], 0.07)
    :fell => [Sound { voice: :slide(to: 90), pitch: 440, length: 0.5 }]
    :arrived => march(word)
  }
}
