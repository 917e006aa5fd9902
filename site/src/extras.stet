// Keeps a letter or a word from being agreed more times running than two readers saw it.
//
// The vote on each column can't tell. "ABBOT…" and "…T" may each support one T of "ABBOTT", though
// neither reader saw two.
import ./collation { Row }
import ./gaps
import ./marks { Gap, Mark, Sign }
import ./repeats { Place, Repeat }
import ./verdict { Verdict }

// Puts the last copies of each repeat in doubt, until two readers have typed all that remain.
pub fn hold_back(rows: [Row], votes: [Verdict]) -> List<Verdict> {
  spec suspects = repeats_in(rows, votes)
  claim every repeat in suspects { two_readers_filled(rows, repeat, result) }

  // It only ever adds doubt, and only in a repeat that lacks its readers.
  claim only_adds_doubt(votes, result) and only_holds_back(rows, suspects, votes, result)
  claim result == votes or any repeat in suspects { not two_readers_filled(rows, repeat, votes) }

  found = repeats_in(rows, votes)
  var verdicts = votes.list()
  for done, repeat in found {
    invariant only_adds_doubt(votes, verdicts) and only_holds_back(rows, found, votes, verdicts)
    invariant every earlier in found[..done] { two_readers_filled(rows, earlier, verdicts) }

    spec before = verdicts
    trim(repeat, rows, edit verdicts)
    prove every earlier in found[..done] { two_readers_filled(rows, earlier, verdicts) } by {
      doubt_keeps_readers(rows, earlier, before, verdicts)
    }

    prove if two_readers_filled(rows, repeat, votes) { verdicts == before } by {
      doubt_keeps_readers(rows, repeat, votes, before)
    }
  }

  verdicts
}

// If any copy is agreed, two different readers each typed something for every copy that is.
pub spec fn two_readers_filled(rows: [Row], repeat: Repeat, verdicts: [Verdict]) -> Bool {
  (every place in repeat.places { not has_agreed_copy(verdicts, repeat, place) }) or any a in rows {
    any b in rows {
      a.reading.reader.identity() != b.reading.reader.identity() and every place in repeat.places {
        if has_agreed_copy(verdicts, repeat, place) {
          has_typed_copy(a.cells, repeat, place) and has_typed_copy(b.cells, repeat, place)
        }
      }
    }
  }
}

spec fn has_agreed_copy(verdicts: [Verdict], repeat: Repeat, place: Place) -> Bool {
  every index, column in place {
    repeat.letters.get(index) is some(letter) and verdicts.get(column) == :agreed(letter)
  }
}

// They typed a letter or a "?" in all of its columns, or in some of them with no wrong letter.
spec fn has_typed_copy(cells: [Mark?], repeat: Repeat, place: Place) -> Bool {
  (every column in place { has_one_letter(cells, column) })
    or ((any column in place { has_one_letter(cells, column) }) and every index, column in place {
      not has_wrong_letter(cells, column, repeat.letters.get(index))
    })
}

spec fn has_one_letter(cells: [Mark?], column: Int) -> Bool {
  cells.get(column) is some(some(mark)) and mark.sign is :letter(_) | :illegible_letter
}

spec fn has_wrong_letter(cells: [Mark?], column: Int, right: Char?) -> Bool {
  cells.get(column) is some(some(mark)) and mark.sign is :letter(letter) and right != letter
}

// Each verdict is its vote, but for agreed letters of a repeat that two readers didn't fill.
pub spec fn only_holds_back(
  rows: [Row],
  found: [Repeat],
  votes: [Verdict],
  verdicts: [Verdict],
) -> Bool {
  verdicts.size == votes.size and every column, verdict in verdicts {
    verdict == votes[column]
      or (verdict == :doubtful
        and votes[column] is :agreed(_)
        and lacks_readers(rows, found, votes, column))
  }
}

spec fn lacks_readers(rows: [Row], found: [Repeat], votes: [Verdict], column: Int) -> Bool {
  any repeat in found {
    has_column(repeat, column) and not two_readers_filled(rows, repeat, votes)
  }
}

spec fn has_column(repeat: Repeat, column: Int) -> Bool {
  any place in repeat.places { place.has(column) }
}

spec fn only_adds_doubt(before: [Verdict], after: [Verdict]) -> Bool {
  after.size == before.size
    and every column, verdict in after { verdict == before[column] or verdict == :doubtful }
}

fn trim(repeat: Repeat, rows: [Row], edit verdicts: List<Verdict>) {
  claim two_readers_filled(rows, repeat, verdicts) and only_adds_doubt(old verdicts, verdicts)
  claim if two_readers_filled(rows, repeat, old verdicts) { verdicts == old verdicts }
  claim every column, vote in old verdicts {
    verdicts[column] == vote or (vote is :agreed(_) and has_column(repeat, column))
  }

  while last_unwitnessed(repeat, rows, verdicts) is some(extra) {
    for column in extra { verdicts[column] = :doubtful }
  }
}

// The last copy that's agreed, unless two readers have filled all that are.
fn last_unwitnessed(repeat: Repeat, rows: [Row], verdicts: [Verdict]) -> Place? {
  claim (result is none) == two_readers_filled(rows, repeat, verdicts)
  claim if result is some(place) {
    repeat.places.has(place) and has_agreed_copy(verdicts, repeat, place)
  }

  agreed = repeat.places.filter(place => is_agreed(repeat, place, verdicts))
  witnesses = rows.filter(row => agreed.all(place => fills(row, repeat, place)))
  readers = witnesses.map(row => row.reading.reader.identity())
  if readers.any(reader => reader != readers[0]) { none } else { agreed.last() }
}

fn is_agreed(repeat: Repeat, place: Place, verdicts: [Verdict]) -> Bool {
  claim result == has_agreed_copy(verdicts, repeat, place)

  for index, column in place {
    if verdicts[column] != :agreed(repeat.letters[index]) { return false }
  }

  true
}

// Any letter fills a column, even an illegible one, and a stretch fills none. Part of a word will
// do, unless it has a wrong letter, and so is probably a piece of the word beside it.
fn fills(row: Row, repeat: Repeat, place: Place) -> Bool {
  claim result == has_typed_copy(row.cells, repeat, place)

  var filled = 0, is_misread = false
  for index, column in place {
    invariant 0 <= filled <= index
    invariant (filled == index) == every done in place[..index] { has_one_letter(row.cells, done) }
    invariant (filled > 0) == any done in place[..index] { has_one_letter(row.cells, done) }
    invariant is_misread
      == any i in 0..index { has_wrong_letter(row.cells, place[i], repeat.letters.get(i)) }

    sign = row.cells[column]?.sign else continue
    if sign != :illegible_stretch { filled += 1 }
    if sign is :letter(letter) and letter != repeat.letters[index] { is_misread = true }
  }

  filled == place.size or (filled > 0 and not is_misread)
}

// Finds the repeats in the combined text. Each reading is searched too, since its words may be
// divided differently, as when "11" comes out as "1 1".
pub fn repeats_in(rows: [Row], votes: [Verdict]) -> List<Repeat> {
  typed = rows.flat_map(row => repeats.find(row.cells))
  typed.filter(repeat => is_unbroken(repeat, votes)) + repeats.find(combined(rows, votes))
}

// It's no repeat if its reader only left out what comes between.
fn is_unbroken(repeat: Repeat, votes: [Verdict]) -> Bool {
  votes[repeat.start..repeat.end].count(vote => vote != :empty)
    == repeat.columns().count(column => votes[column] != :empty)
}

// Writes the votes out as a reading, with an illegible letter for each doubt.
fn combined(rows: [Row], votes: [Verdict]) -> List<Mark?> {
  var cells = List<Mark?>(), previous: Int? = none
  for column, vote in votes {
    if vote == :empty {
      cells.push(none)
      continue
    }

    sign: Sign = if vote is :agreed(letter) { :letter(letter) } else { :illegible_letter }
    gap: Gap = if previous is some(left) { gaps.between(rows, left, column) } else { :new_line }
    cells.push(Mark { sign, gap })
    previous = column
  }

  cells
}

proof fn doubt_keeps_readers(rows: [Row], repeat: Repeat, before: [Verdict], after: [Verdict]) {
  require only_adds_doubt(before, after) and two_readers_filled(rows, repeat, before)
  claim two_readers_filled(rows, repeat, after)
}
