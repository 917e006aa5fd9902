part of doubles

proof fn doubt_keeps_readers(rows: [Row], repeat: Repeat, before: [Verdict], after: [Verdict]) {
  require only_adds_doubt(before, after) and two_readers_filled(rows, repeat, before)
  claim two_readers_filled(rows, repeat, after)
}

spec fn is_vote_for(repeat: Repeat, votes: [Verdict], first: Int, second: Int) -> Bool {
  repeat.letters.size == 1
    and votes.get(first) == :agreed(repeat.letters[0])
    and repeat.copies.has([first])
    and repeat.copies.has([second])
}

spec fn is_combined(cells: [Mark?], rows: [Row], votes: [Verdict]) -> Bool {
  cells.size <= votes.size and every column, cell in cells {
    (cell is none) == (votes[column] == :empty)
      and (if votes[column] is :agreed(letter) { cell?.sign == :letter(letter) })
      and every left in 0..column {
        if are_side_by_side(votes, left, column) { cell?.gap == gaps.between(rows, left, column) }
      }
  }
}
