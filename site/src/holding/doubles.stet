// Keeps a letter or a word from being agreed more times running than two readers saw it.
//
// The vote on each column can't tell. "ABBOT…" and "…T" may each support one T of "ABBOTT", though
// neither reader saw two.
import ../collation { Row }
import ../gaps
import ../marks { Gap, Mark, Sign }
import ../repeats { Piece, Repeat }
import ../verdict { Verdict, only_adds_doubt, with_doubts }
import ./doubles_spec {
  are_side_by_side, doubles_have_readers, has_agreed_copy, has_column, has_one_letter,
  has_typed_copy, has_wrong_letter, is_agreed_double, lacks_readers, two_readers_filled,
}

part proofs/doubles

// Gives the last copies of each repeat, so that two readers have typed all that remain.
pub fn columns_to_hold(rows: [Row], votes: [Verdict]) -> Set<Int> {
  spec suspects = repeats_in(rows, votes)
  claim every repeat in suspects { two_readers_filled(rows, repeat, with_doubts(votes, result)) }

  // Every double letter is among those, so none is agreed that two readers didn't each fill.
  claim doubles_have_readers(rows, with_doubts(votes, result))
  claim every column in result { lacks_readers(rows, suspects, votes, column) }

  trimmed = trim_all(rows, votes)
  var held = Set<Int>()
  for column, vote in votes {
    invariant every other: Int {
      held.has(other) == (0 <= other < column and trimmed[other] != votes[other])
    }

    if trimmed[column] != vote { held.add(column) }
  }

  prove with_doubts(votes, held) == trimmed
  held
}

// Repeats can overlap, so each is judged by what the earlier ones have left agreed.
fn trim_all(rows: [Row], votes: [Verdict]) -> List<Verdict> {
  spec suspects = repeats_in(rows, votes)
  claim every repeat in suspects { two_readers_filled(rows, repeat, result) }
  claim doubles_have_readers(rows, result)
  claim only_adds_doubt(votes, result) and every column, vote in votes {
    result[column] == vote or lacks_readers(rows, suspects, votes, column)
  }

  found = repeats_in(rows, votes)
  var verdicts = votes.list()
  for done, repeat in found {
    invariant only_adds_doubt(votes, verdicts) and every column, vote in votes {
      verdicts[column] == vote or lacks_readers(rows, found, votes, column)
    }

    invariant every earlier in found[..done] { two_readers_filled(rows, earlier, verdicts) }

    spec before = verdicts
    trim(repeat, rows, edit verdicts)
    prove every earlier in found[..done] { two_readers_filled(rows, earlier, verdicts) } by {
      doubt_keeps_readers(rows, earlier, before, verdicts)
    }

    prove if two_readers_filled(rows, repeat, votes) { verdicts == before } by {
      doubt_keeps_readers(rows, repeat, votes, before)
    }
  }

  verdicts
}

fn trim(repeat: Repeat, rows: [Row], edit verdicts: List<Verdict>) {
  claim two_readers_filled(rows, repeat, verdicts) and only_adds_doubt(old verdicts, verdicts)
  claim if two_readers_filled(rows, repeat, old verdicts) { verdicts == old verdicts }
  claim every column, vote in old verdicts {
    verdicts[column] == vote or (vote is :agreed(_) and has_column(repeat, column))
  }

  while last_unwitnessed(repeat, rows, verdicts) is some(extra) {
    for column in extra { verdicts[column] = :doubtful }
  }
}

// The last copy that's agreed, unless two readers have filled all that are.
fn last_unwitnessed(repeat: Repeat, rows: [Row], verdicts: [Verdict]) -> Piece? {
  claim (result is none) == two_readers_filled(rows, repeat, verdicts)
  claim if result is some(piece) {
    repeat.copies.has(piece) and has_agreed_copy(verdicts, repeat, piece)
  }

  agreed = repeat.copies.filter(piece => is_agreed(repeat, piece, verdicts))
  witnesses = rows.filter(row => agreed.all(piece => fills(row, repeat, piece)))
  readers = witnesses.map(row => row.reading.reader.identity())
  if readers.any(reader => reader != readers[0]) { none } else { agreed.last() }
}

fn is_agreed(repeat: Repeat, piece: Piece, verdicts: [Verdict]) -> Bool {
  claim result == has_agreed_copy(verdicts, repeat, piece)

  for index, column in piece {
    if verdicts[column] != :agreed(repeat.letters[index]) { return false }
  }

  true
}

// Any letter fills a column, even an illegible one, and a stretch fills none. Part of a word will
// do, unless it has a wrong letter, and so is probably part of the word beside it.
fn fills(row: Row, repeat: Repeat, piece: Piece) -> Bool {
  claim result == has_typed_copy(row.cells, repeat, piece)

  var filled = 0, is_misread = false
  for index, column in piece {
    invariant (filled == index) == every done in piece[..index] { has_one_letter(row.cells, done) }
    invariant is_misread
      == any i in 0..index { has_wrong_letter(row.cells, piece[i], repeat.letters.get(i)) }

    sign = row.cells[column]?.sign else continue
    if sign != :illegible_stretch { filled += 1 }
    if sign is :letter(letter) and letter != repeat.letters[index] { is_misread = true }
  }

  filled == piece.size or (filled > 0 and not is_misread)
}

// Finds the repeats in the combined text. Each reading is searched too, since its words may be
// divided differently, as when "11" comes out as "1 1".
pub fn repeats_in(rows: [Row], votes: [Verdict]) -> List<Repeat> {
  claim every second in 0..votes.size {
    every first in 0..second {
      if is_agreed_double(rows, votes, first, second) {
        any repeat in result { is_vote_for(repeat, votes, first, second) }
      }
    }
  }

  typed = rows.flat_map(row => repeats.find(row.cells))
  typed.filter(repeat => is_unbroken(repeat, votes)) + repeats.find(combined(rows, votes))
}

// It's no repeat if its reader only left out what comes between.
fn is_unbroken(repeat: Repeat, votes: [Verdict]) -> Bool {
  votes[repeat.start..repeat.end].count(vote => vote != :empty)
    == repeat.columns().count(column => votes[column] != :empty)
}

// Writes the votes out as a reading, with an illegible letter for each doubt.
fn combined(rows: [Row], votes: [Verdict]) -> List<Mark?> {
  claim result.size == votes.size
  claim is_combined(result, rows, votes)

  var cells = List<Mark?>(), previous: Int? = none
  for column, vote in votes {
    invariant if previous is some(left) { 0 <= left < column and votes[left] != :empty }
    invariant every between in (previous else -1) + 1..column { votes[between] == :empty }

    if vote == :empty {
      cells.push(none)
      continue
    }

    sign: Sign = if vote is :agreed(letter) { :letter(letter) } else { :illegible_letter }
    gap: Gap = if previous is some(left) { gaps.between(rows, left, column) } else { :new_line }
    cells.push(Mark { sign, gap })
    previous = column
  }

  cells
}
