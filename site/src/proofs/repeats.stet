part of repeats

spec fn is_word(cells: [Mark?], word: Piece) -> Bool {
  word.size > 0 and every i in 1..word.size { follows(cells, word[i - 1], word[i]) }
}

spec fn ends_before(cells: [Mark?], last: Int, column: Int) -> Bool {
  0 <= last < column <= cells.size
    and cells[last] is not none
    and every between in last + 1..column { cells[between] is none }
}

proof fn runs_are_neighbors(cells: [Mark?], pieces: [Piece]) {
  require are_neighbors(cells, pieces)
  decreases pieces.size

  spec alike = pieces.chunks_by(piece => signs_at(cells, piece))
  claim every run in alike { are_neighbors(cells, run) }

  if pieces.size > 0 { runs_are_neighbors(cells, pieces[alike[0].size..]) }
}

proof fn copies_make_a_run(repeat: Repeat, cells: [Mark?]) {
  require repeat.unit == :letter and is_typed(repeat, cells)
  claim every a in repeat.copies {
    every b in repeat.copies {
      is_run(cells, min(a[0], b[0]), max(a[0], b[0]), repeat.letters[0])
    }
  }

  prove every j in 0..repeat.copies.size {
    every i in 0..=j {
      repeat.copies[i][0] <= repeat.copies[j][0]
        and is_run(cells, repeat.copies[i][0], repeat.copies[j][0], repeat.letters[0])
    }
  }
}

// Any two marks before `end` that are neighbors in a word are neighbors in one of the `words`.
spec fn has_neighbors(words: [Piece], cells: [Mark?], end: Int) -> Bool {
  every second in 0..end {
    every first in 0..second {
      if follows(cells, first, second) {
        any word in words { has_pair(word, first, second) }
      }
    }
  }
}

spec fn has_pair(word: Piece, first: Int, second: Int) -> Bool {
  any i in 1..word.size { word[i - 1] == first and word[i] == second }
}

spec fn is_repeated_letter(cells: [Mark?], run: [Piece]) -> Bool {
  run.size >= 2 and run[0].size == 1 and letter_at(cells, run[0][0]) is not none
}

proof fn doubles_share_a_run(cells: [Mark?], pieces: [Piece], i: Int) {
  require are_neighbors(cells, pieces) and 1 <= i < pieces.size
  require is_double(cells, pieces[i - 1][0], pieces[i][0])
  decreases pieces.size

  spec alike = pieces.chunks_by(piece => signs_at(cells, piece))
  claim any run in alike {
    is_repeated_letter(cells, run) and run.has(pieces[i - 1]) and run.has(pieces[i])
  }

  if i > alike[0].size {
    doubles_share_a_run(cells, pieces[alike[0].size..], i - alike[0].size)
  }
}

spec fn has_doubles_of(found: [Repeat], cells: [Mark?], word: Piece) -> Bool {
  every i in 1..word.size {
    if is_double(cells, word[i - 1], word[i]) { has_double(found, cells, word[i - 1], word[i]) }
  }
}

proof fn doubles_stay(part: [Repeat], found: [Repeat], cells: [Mark?], word: Piece) {
  require has_doubles_of(part, cells, word) and every repeat in part { found.has(repeat) }
  claim has_doubles_of(found, cells, word)
}

// Each run of one letter has become a repeat.
spec fn has_runs(found: [Repeat], cells: [Mark?], alike: [List<Piece>]) -> Bool {
  every run in alike {
    if is_repeated_letter(cells, run) {
      any repeat in found {
        repeat.copies == run and repeat.unit == :letter and is_typed(repeat, cells)
      }
    }
  }
}

proof fn double_is_found(found: [Repeat], cells: [Mark?], pieces: [Piece], i: Int) {
  spec alike = pieces.chunks_by(piece => signs_at(cells, piece))

  require are_neighbors(cells, pieces) and 1 <= i < pieces.size and has_runs(found, cells, alike)
  require is_double(cells, pieces[i - 1][0], pieces[i][0])

  claim has_double(found, cells, pieces[i - 1][0], pieces[i][0])

  doubles_share_a_run(cells, pieces, i)
  if alike.first_where(
    run => is_repeated_letter(cells, run) and run.has(pieces[i - 1]) and run.has(pieces[i])
  ) is some(run) {
    if found.first_where(
      repeat => repeat.copies == run and repeat.unit == :letter and is_typed(repeat, cells)
    ) is some(repeat) {
      prove spells(cells, pieces[i - 1], repeat.letters)
      prove is_double_of(repeat, cells, pieces[i - 1][0], pieces[i][0])
    }
  }
}
