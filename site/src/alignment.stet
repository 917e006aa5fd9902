// Lines readings up letter by letter. The search only chooses where the blanks go, so however it
// behaves, it can't add, drop, change or reorder anything that a reader wrote.
import ./marks { Mark }
import ./repeats
import ./search { Column }
import ./seating

// One reading, with a cell for each column. A cell is none where the reading has no mark.
pub type Cells = List<Mark?>

pub fn marks_in(cells: [Mark?]) -> List<Mark> { cells.filter_map(cell => cell) }

// Each reading is fitted to those before it, so the fullest should come first.
pub fn align(readings: [List<Mark>]) -> List<Cells> {
  claim result.size == readings.size
  claim every i in 0..result.size { marks_in(result[i]) == readings[i] }
  claim every row in result { row.size == result[0].size }

  var rows = List<Cells>()
  for marks in readings { rows = with_row(rows, rows.size, marks) }

  // The first two were fitted without knowing the rest. If both had slipped, that could split one
  // letter between two columns and lose it, so each reading is fitted again to all the others.
  if rows.size > 2 {
    for index, marks in readings {
      // If the others all fit within the first, only it holds their places, so it stays.
      if index == 0 and marks.size == rows[0].size { continue }
      rows = with_row(without_row(rows, index), index, marks)
    }
  }

  for index in 0..rows.size {
    invariant every row in rows { row.size == rows[0].size }

    rows[index] = reseated(rows, index)
  }

  gathered(rows)
}

fn with_row(rows: [Cells], index: Int, marks: [Mark]) -> List<Cells> {
  path = seating.path_for(marks, columns_of(rows))
  is_old_column = path.map(step => step != :insert)
  is_marked = path.map(step => step != :pass)

  var widened = rows.map(row => spread(row, is_old_column))
  widened.insert(index, spread(marks.map(mark => some(mark)), is_marked))
  widened
}

fn without_row(rows: [Cells], index: Int) -> List<Cells> {
  var others = rows.list()
  others.remove(index)
  columns = columns_of(others)
  others.map(row => squeeze(row, columns))
}

fn reseated(rows: [Cells], index: Int) -> Cells {
  claim result.size == rows[index].size and marks_in(result) == marks_in(rows[index])

  cells = rows[index]
  others = rows[..index] + rows[index + 1..]
  is_filled = seating.best_seats(cells, columns_of(others), repeats.find_plain(others))
  spread(marks_in(cells).map(mark => some(mark)), is_filled)
}

fn gathered(rows: [Cells]) -> List<Cells> {
  claim result.size == rows.size
  claim every i, row in result {
    row.size == rows[i].size and marks_in(row) == marks_in(rows[i])
  }

  models = repeats.gather(rows)
  List.filled_by(rows.size, index => moved_like(rows[index], models[index]))
}

// Gives a row the blanks of another, and keeps its own marks.
fn moved_like(cells: [Mark?], model: [Mark?]) -> Cells {
  claim result.size == cells.size and marks_in(result) == marks_in(cells)

  is_filled = List.filled_by(cells.size, column => model[column] is not none)
  spread(marks_in(cells).map(mark => some(mark)), is_filled)
}

// Closes up the columns that nobody has a mark in.
fn squeeze(cells: [Mark?], columns: [Column]) -> Cells {
  claim marks_in(result) == marks_in(cells)

  var row = List<Mark?>()
  for index, cell in cells {
    if cell is not none or not columns[index].is_empty() { row.push(cell) }
  }

  row
}

// Deals the cells out, in order, to the columns that are to have one.
fn spread(cells: [Mark?], is_filled: [Bool]) -> Cells {
  require is_filled.count(it => it) == cells.size
  claim result.size == is_filled.size and marks_in(result) == marks_in(cells)

  var row = List<Mark?>(), dealt = 0
  for column, takes_cell in is_filled {
    invariant dealt == is_filled[..column].count(it => it) and row.size == column
    invariant marks_in(row) == marks_in(cells[..dealt])

    if takes_cell {
      row.push(cells[dealt])
      dealt += 1
    } else {
      row.push(none)
    }
  }

  row
}

fn columns_of(rows: [Cells]) -> List<Column> {
  width = rows.first()?.size else 0
  List.filled_by(width, column => rows.filter_map(row => row[column]))
}
