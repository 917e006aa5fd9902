// Settles where the words and lines of the combined transcription begin.
import ./collation { Row }
import ./marks { Gap }

// Takes the middle opinion of the readers who are best placed to say. A tie goes to the wider gap,
// since people leave out line breaks more often than they add them.
pub fn between(rows: [Row], left: Int, right: Int) -> Gap {
  best = rows.map(row => authority(row, left, right, rows)).max()
  var opinions = List<Gap>()
  for row in rows {
    if authority(row, left, right, rows) == best { opinions.push(widest_gap(row, left, right)) }
  }

  opinions.sort_by(gap => Int(gap))
  opinions[opinions.size / 2]
}

// It's best to have marks on both sides of a gap. A stretch counts for less, as it has no exact
// start.
fn authority(row: Row, left: Int, right: Int, rows: [Row]) -> Int {
  mark = row.cells[right] else return 0
  has_left = row.cells[left] is not none
  if mark.sign == :illegible_stretch {
    return if has_left { 3 } else { 1 }
  }

  if has_left or row.sight_at(left, rows) == :illegible { 4 } else { 2 }
}

pub fn widest_gap(row: Row, left: Int, right: Int) -> Gap {
  var widest = Gap.joined
  for cell in row.cells[left + 1..right + 1] {
    if cell is some(mark) { widest = marks.wider(widest, mark.gap) }
  }

  widest
}
