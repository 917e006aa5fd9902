// Works out what a reader saw in a column where their reading has no mark.
import ./blanks_spec
import ./collation { Row }
import ./marks { Mark }
import ./verdict { Sight }

// At the edge of a line, a longer omission is never taken for a slip, even within a word.
const longest_slip = 3

// A blank only counts against other people's letters if its reader really read past that place.
pub fn sight_in(cells: [Mark?], column: Int, rows: [Row]) -> Sight {
  require cells[column] is none
  claim result is not :letter(_)
  claim (result == :nothing) == blanks_spec.is_slip(cells, column, rows)

  previous = cells[..column].find_last_where(cell => cell is not none) else -1
  next = column + (cells[column..].find_where(cell => cell is not none) else cells.size - column)
  neighbors = [previous, next].filter_map(index => try cells.get(index))
  prove blanks_spec.is_blank_between(cells, previous, next) and previous < column < next

  if neighbors.any(mark => mark.sign == :illegible_stretch) { return :illegible }

  // It's hard to count worn letters, so a blank beside a "?" may just be a miscount.
  if neighbors.any(mark => mark.sign == :illegible_letter) { return :skipped }

  is_inside_line = neighbors is [_, after] and after.gap != :new_line
  if not is_inside_line and next - previous - 1 > longest_slip { return :skipped }

  // Whole words at the edge of a line were left out, however short they are. Some people type no
  // line breaks, so the line may be that of the reader who saw the words.
  is_left_out = rows.any(
    other => is_in_whole_word(other.cells, column, previous, next)
      and (not is_inside_line or has_line_break(other.cells, previous, next))
  )
  if is_left_out { :skipped } else { :nothing }
}

// Whether the cell in `column` is part of a word that lies wholly between two other columns.
fn is_in_whole_word(cells: [Mark?], column: Int, previous: Int, next: Int) -> Bool {
  require -1 <= previous < column < next
  claim result == blanks_spec.has_word_between(cells, previous, column, next)

  if cells[column] is none { return false }
  rest = cells[column + 1..]
  word_end = column + 1 + (rest.find_where(begins_word) else rest.size)
  cells[previous + 1..column + 1].any(begins_word)
    and (word_end <= next or cells[next..word_end].all(cell => cell is none))
}

fn begins_word(cell: Mark?) -> Bool { cell is some(mark) and mark.gap != :joined }

fn has_line_break(cells: [Mark?], first: Int, last: Int) -> Bool {
  claim result == blanks_spec.breaks_line(cells, first, last)

  part = cells[first..last + 1]
  start = part.find_where(cell => cell is not none) else return false
  part[start + 1..].any(cell => cell?.gap == :new_line)
}
