// Words for claims: when the copies of a letter or a word have their two readers. `doubles` is
// proved to keep to them.
import ../collation { Row }
import ../gaps
import ../marks { Mark }
import ../repeats { Piece, Repeat }
import ../verdict { Verdict, only_adds_doubt }

// If any copy is agreed, two different readers each typed something for every copy that is.
pub spec fn two_readers_filled(rows: [Row], repeat: Repeat, verdicts: [Verdict]) -> Bool {
  (every piece in repeat.copies { not has_agreed_copy(verdicts, repeat, piece) }) or any a in rows {
    any b in rows {
      a.reading.reader.identity() != b.reading.reader.identity() and every piece in repeat.copies {
        if has_agreed_copy(verdicts, repeat, piece) {
          has_typed_copy(a.cells, repeat, piece) and has_typed_copy(b.cells, repeat, piece)
        }
      }
    }
  }
}

pub spec fn has_agreed_copy(verdicts: [Verdict], repeat: Repeat, piece: Piece) -> Bool {
  every index, column in piece {
    repeat.letters.get(index) is some(letter) and verdicts.get(column) == :agreed(letter)
  }
}

// They typed a letter or a "?" in all of its columns, or in some of them with no wrong letter.
pub spec fn has_typed_copy(cells: [Mark?], repeat: Repeat, piece: Piece) -> Bool {
  (every column in piece { has_one_letter(cells, column) })
    or ((any column in piece { has_one_letter(cells, column) }) and every index, column in piece {
      not has_wrong_letter(cells, column, repeat.letters.get(index))
    })
}

pub spec fn has_one_letter(cells: [Mark?], column: Int) -> Bool {
  cells.get(column) is some(some(mark)) and mark.sign is :letter(_) | :illegible_letter
}

pub spec fn has_wrong_letter(cells: [Mark?], column: Int, right: Char?) -> Bool {
  cells.get(column) is some(some(mark)) and mark.sign is :letter(letter) and right != letter
}

// The column's vote is for a letter of a repeat that two readers didn't fill.
pub spec fn lacks_readers(rows: [Row], found: [Repeat], votes: [Verdict], column: Int) -> Bool {
  votes.get(column) is some(:agreed(_)) and any repeat in found {
    has_column(repeat, column) and not two_readers_filled(rows, repeat, votes)
  }
}

pub spec fn has_column(repeat: Repeat, column: Int) -> Bool {
  any piece in repeat.copies { piece.has(column) }
}

// This needs no list of repeats, so it holds whether or not the right ones were found.
pub spec fn doubles_have_readers(rows: [Row], verdicts: [Verdict]) -> Bool {
  every second in 0..verdicts.size {
    every first in 0..second {
      if is_agreed_double(rows, verdicts, first, second) {
        two_readers_typed_both(rows, first, second)
      }
    }
  }
}

// The transcription would have one agreed letter in these two columns, side by side in a word.
pub spec fn is_agreed_double(rows: [Row], verdicts: [Verdict], first: Int, second: Int) -> Bool {
  are_side_by_side(verdicts, first, second)
    and verdicts[first] is :agreed(_)
    and verdicts[second] == verdicts[first]
    and gaps.between(rows, first, second) == :joined
}

pub spec fn are_side_by_side(verdicts: [Verdict], first: Int, second: Int) -> Bool {
  0 <= first < second < verdicts.size
    and verdicts[first] != :empty
    and verdicts[second] != :empty
    and every between in first + 1..second { verdicts[between] == :empty }
}

// Two different readers each typed a letter or a "?" in both of these columns.
pub spec fn two_readers_typed_both(rows: [Row], first: Int, second: Int) -> Bool {
  any a in rows {
    any b in rows {
      a.reading.reader.identity() != b.reading.reader.identity()
        and has_one_letter(a.cells, first)
        and has_one_letter(a.cells, second)
        and has_one_letter(b.cells, first)
        and has_one_letter(b.cells, second)
    }
  }
}

// Copies that have their readers still do, whatever else is put in doubt.
pub proof fn doubt_keeps_copies(rows: [Row], found: [Repeat], before: [Verdict], after: [Verdict]) {
  require only_adds_doubt(before, after)
  require doubles_have_readers(rows, before)
    and every repeat in found { two_readers_filled(rows, repeat, before) }
  claim doubles_have_readers(rows, after)
  claim every repeat in found { two_readers_filled(rows, repeat, after) }
}
