part of repeats

spec fn signs_in(cells: [Mark?], place: Place) -> List<Sign?> {
  place.map(column => (cells.get(column) else none)?.sign)
}

spec fn is_word(cells: [Mark?], word: Place) -> Bool {
  word.size > 0 and every i in 1..word.size { follows(cells, word[i - 1], word[i]) }
}

spec fn ends_before(cells: [Mark?], last: Int, column: Int) -> Bool {
  0 <= last < column <= cells.size
    and cells[last] is not none
    and every between in last + 1..column { cells[between] is none }
}

proof fn runs_are_neighbors(cells: [Mark?], places: [Place]) {
  require are_neighbors(cells, places)
  decreases places.size

  spec alike = places.chunks_by(place => signs_in(cells, place))
  claim every run in alike { are_neighbors(cells, run) }

  if places.size > 0 { runs_are_neighbors(cells, places[alike[0].size..]) }
}

proof fn copies_make_a_run(repeat: Repeat, cells: [Mark?]) {
  require repeat.unit == :letter and is_typed(repeat, cells)
  claim every a in repeat.places {
    every b in repeat.places {
      is_run(cells, min(a[0], b[0]), max(a[0], b[0]), repeat.letters[0])
    }
  }

  prove every j in 0..repeat.places.size {
    every i in 0..=j {
      repeat.places[i][0] <= repeat.places[j][0]
        and is_run(cells, repeat.places[i][0], repeat.places[j][0], repeat.letters[0])
    }
  } by {
    run_between(repeat, cells, i, j)
  }
}

proof fn run_between(repeat: Repeat, cells: [Mark?], i: Int, j: Int) {
  require repeat.unit == :letter and is_typed(repeat, cells) and 0 <= i <= j < repeat.places.size
  decreases j

  spec first = repeat.places[i][0]
  spec last = repeat.places[j][0]
  claim first <= last and is_run(cells, first, last, repeat.letters[0])

  if i < j { run_between(repeat, cells, i, j - 1) }
}
