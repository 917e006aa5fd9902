// Words for claims: when a blank in one reading counts against the letters that others have there.
//
// That's what lets a letter be dropped from the transcription, so it's defined here apart from the
// code in `blanks`, which is proved to match it.
import ./collation { Row }
import ./marks { Mark }

pub spec fn read_past(row: Row, column: Int, rows: [Row]) -> Bool {
  row.cells.get(column) is some(none)
    and (row.missed.has(column) or is_slip(row.cells, column, rows))
}

pub spec fn two_readers_read_past(rows: [Row], column: Int) -> Bool {
  any a in rows {
    any b in rows {
      a.reading.reader.identity() != b.reading.reader.identity()
        and read_past(a, column, rows)
        and read_past(b, column, rows)
    }
  }
}

// `previous` and `next` are the columns of the marks on either side, or lie just off the row's
// ends.
pub spec fn is_blank_between(cells: [Mark?], previous: Int, next: Int) -> Bool {
  -1 <= previous < next <= cells.size
    and (previous == -1 or cells[previous] is not none)
    and (next == cells.size or cells[next] is not none)
    and every column in previous + 1..next { cells[column] is none }
}

pub spec fn is_slip(cells: [Mark?], column: Int, rows: [Row]) -> Bool {
  any previous in -1..column {
    any next in column + 1..=cells.size {
      is_blank_between(cells, previous, next)
        and is_slip_between(cells, previous, column, next, rows)
    }
  }
}

// Neither neighbor is illegible. At the edge of a line, the blank is three letters at most, and
// isn't anyone's whole word.
pub spec fn is_slip_between(
  cells: [Mark?],
  previous: Int,
  column: Int,
  next: Int,
  rows: [Row],
) -> Bool {
  is_inside_line = previous >= 0 and cells.get(next) is some(some(after)) and after.gap != :new_line
  not is_worn(cells, previous)
    and not is_worn(cells, next)
    and (is_inside_line or next - previous - 1 <= 3)
    and every other in rows {
      if has_word_between(other.cells, previous, column, next) {
        is_inside_line and not breaks_line(other.cells, previous, next)
      }
    }
}

spec fn is_worn(cells: [Mark?], column: Int) -> Bool {
  cells.get(column) is some(some(mark)) and mark.sign is not :letter(_)
}

// The word that has `column` begins after `previous`, and any mark from `next` on is in a later
// one.
pub spec fn has_word_between(cells: [Mark?], previous: Int, column: Int, next: Int) -> Bool {
  cells.get(column) is some(some(_))
    and (any start in previous + 1..=column { starts_word(cells, start) })
    and every later in next..cells.size {
      cells[later] is none or any start in column + 1..=later { starts_word(cells, start) }
    }
}

pub spec fn starts_word(cells: [Mark?], column: Int) -> Bool {
  cells.get(column) is some(some(mark)) and mark.gap != :joined
}

// Two of the marks in `first..=last` are on different lines.
pub spec fn breaks_line(cells: [Mark?], first: Int, last: Int) -> Bool {
  any later in first..=last {
    cells.get(later) is some(some(mark))
      and mark.gap == :new_line
      and any earlier in first..later { cells.get(earlier) is some(some(_)) }
  }
}

// To stop before a word, to begin after it, or to leave it off the edge of a line isn't a slip,
// however short the word is. It lies in the columns `start..end` of the row `whole`.
pub proof fn a_word_left_off_stays(cells: [Mark?], rows: [Row], whole: Row, start: Int, end: Int) {
  require rows.has(whole) and whole.cells.size == cells.size and 0 <= start < end <= cells.size
  require starts_word(whole.cells, start)
  require every later in end..cells.size {
    whole.cells[later] is none or any next in end..=later { starts_word(whole.cells, next) }
  }

  require every column in start..end { cells[column] is none }

  spec began_after = every column in 0..start { cells[column] is none }
  spec line_ended = every next in end..cells.size {
    if cells[next] is some(mark) and mark.gap != :new_line {
      any between in end..next { cells[between] is not none }
    }
  }

  claim every column in start..end {
    if whole.cells[column] is not none and (began_after or line_ended) {
      not is_slip(cells, column, rows)
    }
  }
}

// A blank beside an illegible mark isn't a slip, since the mark may stand for what's missing.
pub proof fn a_worn_place_stays(cells: [Mark?], rows: [Row], worn: Int, column: Int) {
  require 0 <= column < cells.size and is_worn(cells, worn)
  require every between in min(worn, column) + 1..max(worn, column) { cells[between] is none }
  claim not is_slip(cells, column, rows) or cells[column] is not none
}
