// Keeps two readers from outvoting much of a line that a third typed.
//
// The vote on each column can't tell. "BORN 1801" loses to "DIED 1860" one letter at a time, though
// it's likelier that each reader skipped a line than that one misread so much.
import ../collation { Row }
import ../verdict { Sight, Verdict }
import ./outvoting_spec { is_contested, is_contested_in, loses_to_two, loses_too_much }
import ./typed_lines

// Two readers can outvote this many letters on a line, if they're no more than a third of it.
const most_slips = 2
const readers_to_outvote_more = 3

// Gives the letters that just two readers outvoted, on each line that lost too many.
pub fn columns_to_hold(rows: [Row], votes: [Verdict]) -> Set<Int> {
  claim every column: Int { result.has(column) == is_contested(rows, votes, column) }

  Set.of(rows.flat_map(row => contested_in(row, rows, votes)))
}

fn contested_in(row: Row, rows: [Row], votes: [Verdict]) -> List<Int> {
  claim every column: Int {
    result.has(column) == is_contested_in(row, column, rows, votes)
  }

  lines = typed_lines.of(row.cells)
  var contested = List<Int>()
  for done, line in lines {
    invariant every column: Int {
      contested.has(column)
        == (loses_to_two(row, column, rows, votes) and any earlier in lines[..done] {
          earlier.start <= column < earlier.end
            and loses_too_much(row, earlier.start, earlier.end, rows, votes)
        })
    }

    contested += contested_on(row, line.start, line.end, rows, votes)
  }

  contested
}

fn contested_on(row: Row, start: Int, end: Int, rows: [Row], votes: [Verdict]) -> List<Int> {
  proved require start <= end
  claim every column: Int {
    result.has(column)
      == (start <= column < end
        and loses_to_two(row, column, rows, votes)
        and loses_too_much(row, start, end, rows, votes))
  }

  var letters = 0, lost = List<Int>()
  for column in start..end {
    invariant letters
      == range_list(start, column).count(done => outvoting_spec.is_letter(row.cells, done))
    invariant lost == range_list(start, column).filter(done => loses_to_two(row, done, rows, votes))

    if row.cells[column]?.sign is some(:letter(_)) { letters += 1 }
    if is_narrow_loss(row, column, rows, votes) { lost.push(column) }
  }

  prove every column: Int {
    lost.has(column) == (start <= column < end and loses_to_two(row, column, rows, votes))
  }

  if lost.size > most_slips or 3 * lost.size > letters { lost } else { [] }
}

fn is_narrow_loss(row: Row, column: Int, rows: [Row], votes: [Verdict]) -> Bool {
  claim result == loses_to_two(row, column, rows, votes)

  some(:letter(letter)) = row.cells[column]?.sign else return false
  winner: Sight = match votes[column] {
    :agreed(other) if other != letter => :letter(other)
    :empty => :nothing
    else => return false
  }

  rows.count(other => other.sight_at(column, rows) == winner) < readers_to_outvote_more
}
