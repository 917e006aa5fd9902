// Words for claims: when letters come one after another in an aligned reading. `repeats` is proved
// to keep to them.
import ./marks { Mark }
import ./repeats { Piece }

// The `other` reader has a run of one letter that takes in this column and a twin, and this reader
// has that letter in the twin but nothing here.
pub spec fn has_one_for_two(cells: [Mark?], column: Int, other: [Mark?]) -> Bool {
  cells.get(column) is some(none)
    and letter_at(other, column) is some(letter)
    and any twin in 0..cells.size {
      letter_at(cells, twin) == letter
        and is_run(other, min(column, twin), max(column, twin), letter)
    }
}

// The marks from `first` to `last` are all one letter, in one word.
pub spec fn is_run(cells: [Mark?], first: Int, last: Int, letter: Char) -> Bool {
  letter_at(cells, first) == letter
    and letter_at(cells, last) == letter
    and every column in first + 1..=last {
      cells.get(column) is some(none)
        or cells.get(column) == some(some(Mark { sign: :letter(letter), gap: :joined }))
    }
}

// The mark in `second` comes straight after the one in `first`, in the same word.
pub spec fn follows(cells: [Mark?], first: Int, second: Int) -> Bool {
  0 <= first < second < cells.size
    and cells[first] is not none
    and cells[second]?.gap == :joined
    and every between in first + 1..second { cells[between] is none }
}

// One letter comes twice running in a word, in these two columns.
pub spec fn is_double(cells: [Mark?], first: Int, second: Int) -> Bool {
  follows(cells, first, second)
    and letter_at(cells, first) is not none
    and letter_at(cells, first) == letter_at(cells, second)
}

// Each piece is one column, and they're neighbors in one word.
pub spec fn are_neighbors(cells: [Mark?], pieces: [Piece]) -> Bool {
  (every piece in pieces { piece.size == 1 })
    and every i in 1..pieces.size { follows(cells, pieces[i - 1][0], pieces[i][0]) }
}

pub spec fn letter_at(cells: [Mark?], column: Int) -> Char? {
  if cells.get(column) is some(some(mark)) and mark.sign is :letter(letter) { letter } else { none }
}

pub spec fn spells(cells: [Mark?], piece: Piece, letters: [Char]) -> Bool {
  piece.size == letters.size and every i, column in piece { letter_at(cells, column) == letters[i] }
}
