// Words for claims: how much of one person's line two other readers may outvote. `outvoting` is
// proved to keep to them.
import ../blanks_spec
import ../collation { Row, has_letter }
import ../marks { Mark }
import ../verdict { Verdict }
import ./typed_lines { is_line }

pub spec fn lines_are_kept(rows: [Row], verdicts: [Verdict]) -> Bool {
  every row in rows {
    every end in 0..=row.cells.size {
      every start in 0..end {
        if is_line(row.cells, start, end) { not loses_too_much(row, start, end, rows, verdicts) }
      }
    }
  }
}

// That's three letters, or more than a third of the line's. An illegible mark is no letter.
pub spec fn loses_too_much(
  row: Row,
  start: Int,
  end: Int,
  rows: [Row],
  verdicts: [Verdict],
) -> Bool {
  letters = range_list(start, end).count(column => is_letter(row.cells, column))
  lost = range_list(start, end).count(column => loses_to_two(row, column, rows, verdicts))
  lost >= 3 or 3 * lost > letters
}

pub spec fn is_letter(cells: [Mark?], column: Int) -> Bool {
  cells.get(column) is some(some(mark)) and mark.sign is :letter(_)
}

// The reader's letter is replaced or dropped, on the word of fewer than three others.
pub spec fn loses_to_two(row: Row, column: Int, rows: [Row], verdicts: [Verdict]) -> Bool {
  is_letter(row.cells, column) and match verdicts.get(column) {
    some(:agreed(winner)) => not has_letter(row.cells, column, winner)
      and rows.count(other => has_letter(other.cells, column, winner)) < 3
    some(:empty) => rows.count(other => blanks_spec.read_past(other, column, rows)) < 3
    else => false
  }
}

pub spec fn is_contested(rows: [Row], votes: [Verdict], column: Int) -> Bool {
  any row in rows { is_contested_in(row, column, rows, votes) }
}

// The reader's letter loses to two others, on a line that loses too much that way.
pub spec fn is_contested_in(row: Row, column: Int, rows: [Row], votes: [Verdict]) -> Bool {
  loses_to_two(row, column, rows, votes) and any end in column + 1..=row.cells.size {
    any start in 0..=column {
      is_line(row.cells, start, end) and loses_too_much(row, start, end, rows, votes)
    }
  }
}

// It's enough to put the contested letters in doubt, whatever else is put in doubt too.
pub proof fn doubt_keeps_lines(rows: [Row], votes: [Verdict], verdicts: [Verdict]) {
  require verdicts.size == votes.size and every column, verdict in verdicts {
    verdict == :doubtful or (verdict == votes[column] and not is_contested(rows, votes, column))
  }

  claim lines_are_kept(rows, verdicts)

  // A letter that still loses lost the vote too, on a line that didn't lose too much.
  prove every row in rows {
    every column in 0..row.cells.size {
      if loses_to_two(row, column, rows, verdicts) {
        loses_to_two(row, column, rows, votes) and not is_contested_in(row, column, rows, votes)
      }
    }
  }
}
