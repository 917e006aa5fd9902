// Decides one column of the alignment, from what each reader saw there.
import ./reading { Reader }

pub type Sight =
  | letter(Char)
  | illegible  // They saw that something was there.
  | nothing    // They read straight past this place.
  | skipped    // Their reading doesn't say.

pub data Voice { reader: Reader, sight: Sight }

pub type Verdict =
  | agreed(Char)
  | empty  // The readers agree that nothing is carved here, so the column is someone's slip.
  | doubtful

// A letter is agreed if two different readers saw it, and so did two thirds of those who could make
// the place out. A column is empty by the same rule, if more saw nothing than saw something worn.
pub fn decide(voices: [Voice]) -> Verdict {
  claim every letter: Char {
    (result == :agreed(letter))
      == (two_readers_saw(voices, :letter(letter))
        and 3 * tally(voices, :letter(letter)) >= 2 * voices.count(voice => voice.sight.is_clear()))
  }

  // A tie is never settled by picking a side.
  claim if result is :agreed(letter) {
    every rival: Char {
      rival == letter or tally(voices, :letter(rival)) < tally(voices, :letter(letter))
    }
  }

  // Nothing is dropped from the transcription on one person's word.
  claim (result == :empty)
    == (two_readers_saw(voices, :nothing)
      and 3 * tally(voices, :nothing) >= 2 * voices.count(voice => voice.sight.is_clear())
      and tally(voices, :nothing) > tally(voices, :illegible))

  for voice in voices {
    if voice.sight is :letter(letter) and is_carried(voices, :letter(letter)) {
      prove every rival: Char {
        rival == letter
          or (not has_two_thirds(voices, :letter(rival))
            and tally(voices, :letter(rival)) < tally(voices, :letter(letter)))
      } by {
        share_the_clear_sights(voices, :letter(letter), :letter(rival))
      }

      proof share_the_clear_sights(voices, :letter(letter), :nothing)

      return :agreed(letter)
    }
  }

  prove every letter: Char { not is_carried(voices, :letter(letter)) }
  is_empty = is_carried(voices, :nothing) and tally(voices, :nothing) > tally(voices, :illegible)
  if is_empty { :empty } else { :doubtful }
}

pub spec fn two_readers_saw(voices: [Voice], sight: Sight) -> Bool {
  any a in voices {
    any b in voices {
      a.sight == sight and b.sight == sight and a.reader.identity() != b.reader.identity()
    }
  }
}

// Holds these columns back, however their votes fell.
pub fn with_doubts(verdicts: [Verdict], columns: Set<Int>) -> List<Verdict> {
  claim only_adds_doubt(verdicts, result)
  claim result.size == verdicts.size and every column, verdict in verdicts {
    result[column] == if columns.has(column) { :doubtful } else { verdict }
  }

  List.filled_by(verdicts.size, column => if columns.has(column) {
    Verdict.doubtful
  } else {
    verdicts[column]
  })
}

pub spec fn only_adds_doubt(before: [Verdict], after: [Verdict]) -> Bool {
  after.size == before.size
    and every column, verdict in after { verdict == before[column] or verdict == :doubtful }
}

pub fn tally(voices: [Voice], sight: Sight) -> Int { voices.count(voice => voice.sight == sight) }

pub fn Sight.is_clear(self) -> Bool { self is :letter(_) | :nothing }

fn is_carried(voices: [Voice], sight: Sight) -> Bool {
  has_two_thirds(voices, sight) and has_two_readers(voices, sight)
}

fn has_two_thirds(voices: [Voice], sight: Sight) -> Bool {
  3 * tally(voices, sight) >= 2 * voices.count(voice => voice.sight.is_clear())
}

fn has_two_readers(voices: [Voice], sight: Sight) -> Bool {
  claim result == two_readers_saw(voices, sight)

  first = voices.first_where(voice => voice.sight == sight) else return false
  voices.any(voice => voice.sight == sight and voice.reader.identity() != first.reader.identity())
}

// This is why two sights can't both have two thirds.
proof fn share_the_clear_sights(voices: [Voice], a: Sight, b: Sight) {
  require a.is_clear() and b.is_clear()

  spec clear = voices.count(voice => voice.sight.is_clear())
  claim a == b or tally(voices, a) + tally(voices, b) <= clear

  if voices.size > 0 { share_the_clear_sights(voices[1..], a, b) }
}
