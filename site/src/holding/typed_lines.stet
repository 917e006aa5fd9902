// Divides an aligned reading into lines, just as its reader typed them.
import ../marks { Mark }

// The columns `start..end`.
pub data Line { start: Int, end: Int }

pub fn of(cells: [Mark?]) -> List<Line> {
  claim every line in result { is_line(cells, line.start, line.end) }
  claim has_every_line(result, cells)

  var lines = List<Line>(), start = 0
  for end in 1..=cells.size {
    invariant if end <= cells.size {
      is_line_so_far(cells, start, end)
    } else {
      start == cells.size
    }

    if end < cells.size and cells[end]?.gap != :new_line { continue }
    lines.push(Line { start, end })
    start = end
  }

  lines
}

spec fn has_every_line(lines: [Line], cells: [Mark?]) -> Bool {
  every end in 0..=cells.size {
    every start in 0..end {
      if is_line(cells, start, end) {
        any line in lines { line.start == start and line.end == end }
      }
    }
  }
}

// The columns `start..end` have one whole line of a reading, as its reader divided them.
pub spec fn is_line(cells: [Mark?], start: Int, end: Int) -> Bool {
  is_line_so_far(cells, start, end) and (end == cells.size or begins_line(cells, end))
}

spec fn is_line_so_far(cells: [Mark?], start: Int, end: Int) -> Bool {
  0 <= start < end <= cells.size
    and (start == 0 or begins_line(cells, start))
    and every column in start + 1..end { not begins_line(cells, column) }
}

spec fn begins_line(cells: [Mark?], column: Int) -> Bool {
  cells.get(column) is some(some(mark)) and mark.gap == :new_line
}
