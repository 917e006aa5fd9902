// Keeps a letter or a word from being agreed more times running than two readers saw it.
//
// The vote on each column can't tell. "ABBOT…" and "…T" may each support one T of "ABBOTT", though
// neither reader saw two.
import ./collation { Row }
import ./gaps
import ./marks { Gap, Mark, Sign }
import ./repeats { Place, Repeat }
import ./verdict { Verdict }

// Puts the last copies of each repeat in doubt, until two readers have typed all that remain.
pub fn hold_back(rows: [Row], votes: [Verdict]) -> List<Verdict> {
  spec suspects = repeats_in(rows, votes)
  claim every repeat in suspects { two_readers_filled(rows, repeat, result) }

  // It only ever adds doubt, and only if some repeat lacks its readers.
  claim only_adds_doubt(votes, result)
  claim result == votes or any repeat in suspects { not two_readers_filled(rows, repeat, votes) }

  found = repeats_in(rows, votes)
  var verdicts = votes.list()
  for done, repeat in found {
    spec before = verdicts
    trim(repeat, rows, edit verdicts)
    prove every earlier in found[..done] { two_readers_filled(rows, earlier, verdicts) } by {
      doubt_keeps_readers(rows, earlier, before, verdicts)
    }
  }

  verdicts
}

// If any copy is agreed, two different readers each typed something for every copy that is.
spec fn two_readers_filled(rows: [Row], repeat: Repeat, verdicts: [Verdict]) -> Bool {
  repeat.places.all(place => not is_agreed(repeat, place, verdicts)) or any a in rows {
    any b in rows {
      a.reading.reader.identity() != b.reading.reader.identity() and every place in repeat.places {
        if is_agreed(repeat, place, verdicts) {
          fills(a, repeat, place) and fills(b, repeat, place)
        }
      }
    }
  }
}

spec fn only_adds_doubt(before: [Verdict], after: [Verdict]) -> Bool {
  after.size == before.size
    and every column, verdict in after { verdict == before[column] or verdict == :doubtful }
}

fn trim(repeat: Repeat, rows: [Row], edit verdicts: List<Verdict>) {
  claim two_readers_filled(rows, repeat, verdicts) and only_adds_doubt(old verdicts, verdicts)
  claim if two_readers_filled(rows, repeat, old verdicts) { verdicts == old verdicts }

  while last_unwitnessed(repeat, rows, verdicts) is some(extra) {
    for column in extra { verdicts[column] = :doubtful }
  }
}

// The last copy that's agreed, unless two readers have filled all that are.
fn last_unwitnessed(repeat: Repeat, rows: [Row], verdicts: [Verdict]) -> Place? {
  claim (result is none) == two_readers_filled(rows, repeat, verdicts)

  agreed = repeat.places.filter(place => is_agreed(repeat, place, verdicts))
  witnesses = rows.filter(row => agreed.all(place => fills(row, repeat, place)))
  readers = witnesses.map(row => row.reading.reader.identity())
  if readers.any(reader => reader != readers[0]) { none } else { agreed.last() }
}

fn is_agreed(repeat: Repeat, place: Place, verdicts: [Verdict]) -> Bool {
  for index, column in place {
    if verdicts[column] != :agreed(repeat.letters[index]) { return false }
  }

  true
}

// Any letter fills a column, even an illegible one, and a stretch fills none. Part of a word will
// do, unless it has a wrong letter, and so is probably a piece of the word beside it.
fn fills(row: Row, repeat: Repeat, place: Place) -> Bool {
  var filled = 0, is_misread = false
  for index, column in place {
    sign = row.cells[column]?.sign else continue
    if sign != :illegible_stretch { filled += 1 }
    if sign is :letter(letter) and letter != repeat.letters[index] { is_misread = true }
  }

  filled == place.size or (filled > 0 and not is_misread)
}

// Finds the repeats in the combined text. Each reading is searched too, since its words may be
// divided differently, as when "11" comes out as "1 1".
fn repeats_in(rows: [Row], votes: [Verdict]) -> List<Repeat> {
  typed = rows.flat_map(row => repeats.find(row.cells))
  typed.filter(repeat => is_unbroken(repeat, votes)) + repeats.find(combined(rows, votes))
}

// It's no repeat if its reader only left out what comes between.
fn is_unbroken(repeat: Repeat, votes: [Verdict]) -> Bool {
  votes[repeat.start..repeat.end].count(vote => vote != :empty)
    == repeat.columns().count(column => votes[column] != :empty)
}

// Writes the votes out as a reading, with an illegible letter for each doubt.
fn combined(rows: [Row], votes: [Verdict]) -> List<Mark?> {
  var cells = List<Mark?>(), previous: Int? = none
  for column, vote in votes {
    if vote == :empty {
      cells.push(none)
      continue
    }

    sign: Sign = if vote is :agreed(letter) { :letter(letter) } else { :illegible_letter }
    gap: Gap = if previous is some(left) { gaps.between(rows, left, column) } else { :new_line }
    cells.push(Mark { sign, gap })
    previous = column
  }

  cells
}

proof fn doubt_keeps_readers(rows: [Row], repeat: Repeat, before: [Verdict], after: [Verdict]) {
  require only_adds_doubt(before, after) and two_readers_filled(rows, repeat, before)
  claim two_readers_filled(rows, repeat, after)
}
