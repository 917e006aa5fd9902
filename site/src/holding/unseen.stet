// Keeps a line, or a run of letters, from being agreed with more copies than any one reader saw.
//
// The vote on each column can't tell. Two readers may have a line above its neighbor and two below,
// or miscounted "?"s may put one letter in two columns. Each copy then has its two readers.
import ../alignment
import ../collation { Row }
import ../gaps
import ../marks { Mark, Sign }
import ../verdict { Verdict, only_adds_doubt, with_doubts }
import ./doubles_spec
import ./typed_lines { is_line }
import ./unseen_spec {
  has_words_again, has_words_at, is_in_unseen_line, is_in_unseen_run, is_unseen, is_unseen_run,
  repeats_every, saw_copies_before, shown_in, signs_in, typed_all, typed_every_copy,
}

part proofs/unseen

const longest_group = 3

// Gives each copy that nobody saw along with all of those before it.
pub fn columns_to_hold(rows: [Row], verdicts: [Verdict]) -> Set<Int> {
  claim unseen_spec.lines_were_seen(rows, with_doubts(verdicts, result))
  claim unseen_spec.runs_were_seen(rows, with_doubts(verdicts, result))
  claim every column in result { is_unseen(column, rows, verdicts) }

  held = Set.of(unseen_lines(rows, verdicts) + unseen_runs(rows, verdicts))
  spec after = with_doubts(verdicts, held)
  proof doubt_shows_the_same(verdicts, after, verdicts.size)
  proof doubt_leaves_seen_lines(unseen_lines(rows, verdicts), rows, verdicts, after)
  proof doubt_leaves_seen_runs(unseen_runs(rows, verdicts), rows, verdicts, after)
  held
}

fn columns_shown(verdicts: [Verdict]) -> List<Int> {
  claim result == shown_in(verdicts)

  var shown = List<Int>()
  for column, verdict in verdicts {
    invariant shown == range_list(0, column).filter(done => verdicts.get(done) != :empty)

    if verdict != :empty { shown.push(column) }
  }

  shown
}

fn unseen_lines(rows: [Row], verdicts: [Verdict]) -> List<Int> {
  claim every words in lines_in(rows, verdicts) {
    are_seen_or_listed(result, shown_in(verdicts).size, rows, verdicts, shown_in(verdicts), words)
  }

  claim are_unseen(result, rows, verdicts)

  shown = columns_shown(verdicts)
  prove every words in lines_in(rows, verdicts) {
    are_unseen(unseen_copies(words, rows, verdicts, shown), rows, verdicts)
  }

  lines_in(rows, verdicts).flat_map(words => unseen_copies(words, rows, verdicts, shown))
}

// Gives each line as it was typed. It may have a slip or a worn letter in every reading, so it's
// also given as it was agreed.
pub fn lines_in(rows: [Row], verdicts: [Verdict]) -> List<List<Sign>> {
  claim every row in rows { has_lines_of(result, row.cells) }

  all = rows.flat_map(row => lines_of(row.cells, verdicts))
  var lines = List<List<Sign>>()
  for line in all { lines.push_unique(line) }
  prove every line in all { lines.has(line) }
  lines
}

fn lines_of(cells: [Mark?], verdicts: [Verdict]) -> List<List<Sign>> {
  claim has_lines_of(result, cells)

  var lines = List<List<Sign>>()
  for line in typed_lines.of(cells) {
    typed = cells[line.start..line.end]
    lines.push(alignment.marks_in(typed).map(mark => mark.sign))
    if as_agreed(typed, verdicts[line.start..line.end]) is some(agreed) { lines.push(agreed) }
  }

  lines
}

// There's no telling where a line begins or ends if it has a stretch there.
fn as_agreed(line: [Mark?], verdicts: [Verdict]) -> List<Sign>? {
  first = try line.find_where(cell => cell is not none)
  last = try line.find_last_where(cell => cell is not none)
  if line[first]?.sign == :illegible_stretch or line[last]?.sign == :illegible_stretch {
    return none
  }

  verdicts[first..last + 1]
    .filter(verdict => verdict != :empty)
    .map(verdict => if verdict is :agreed(letter) {
      Sign.letter(letter)
    } else {
      :illegible_letter
    })
}

// Gives the columns of the copies of these words that are to be in doubt.
fn unseen_copies(words: [Sign], rows: [Row], verdicts: [Verdict], shown: [Int]) -> List<Int> {
  claim are_seen_or_listed(result, shown.size, rows, verdicts, shown, words)
  claim every column in result { is_in_unseen_line(column, rows, verdicts, shown, words) }

  var unseen = List<Int>(), witnesses = List.filled_by(rows.size, index => index), is_first = true
  for at in 0..shown.size {
    invariant is_first
      == every earlier in 0..at { not has_words_at(rows, verdicts, shown, words, earlier) }
    invariant every index in witnesses {
      0 <= index < rows.size and saw_copies_before(rows[index], at, rows, verdicts, shown, words)
    }

    invariant every index, row in rows {
      if typed_every_copy(row, rows, verdicts, shown, words) { witnesses.has(index) }
    }

    invariant are_seen_or_listed(unseen, at, rows, verdicts, shown, words)
    invariant every column in unseen { is_in_unseen_line(column, rows, verdicts, shown, words) }

    if not is_copy_of(words, at, rows, verdicts, shown) { continue }
    columns = shown[at..at + words.size]
    witnesses.retain(index => saw(rows[index].cells, columns, verdicts))
    if witnesses.is_empty() and not is_first {
      prove has_words_again(rows, verdicts, shown, words, at)
      prove every column in columns { is_in_unseen_line(column, rows, verdicts, shown, words) }
      unseen.extend(columns)
    }

    is_first = false
  }

  unseen
}

fn is_copy_of(words: [Sign], at: Int, rows: [Row], verdicts: [Verdict], shown: [Int]) -> Bool {
  proved require at >= 0
  claim result == has_words_at(rows, verdicts, shown, words, at)

  end = at + words.size
  if words.is_empty() or end > shown.size { return false }
  for index, sign in words {
    :letter(letter) = sign else return false
    if verdicts[shown[at + index]] != :agreed(letter) { return false }
  }

  (at == 0 or gaps.between(rows, shown[at - 1], shown[at]) != :joined)
    and (end == shown.size or gaps.between(rows, shown[end - 1], shown[end]) != :joined)
}

// Part of a copy will do, even with a slip. If over a third of it differs, though, it's another
// line that has been laid there, or a piece of one.
fn saw(cells: [Mark?], columns: [Int], verdicts: [Verdict]) -> Bool {
  claim if result {
    any column in columns { doubles_spec.has_one_letter(cells, column) }
  }

  claim if not columns.is_empty() and typed_all(cells, columns, verdicts) { result }

  fitting = columns.count(column => fits(cells[column], verdicts[column]))
  fitting > 0 and fitting >= 2 * columns.count(column => differs(cells, column, verdicts[column]))
}

fn fits(cell: Mark?, verdict: Verdict) -> Bool {
  match cell?.sign {
    some(:letter(letter)) => verdict == :agreed(letter)
    some(:illegible_letter) => true
    else => false
  }
}

// The reader has another letter here, or their line goes past with nothing for it.
fn differs(cells: [Mark?], column: Int, verdict: Verdict) -> Bool {
  if cells[column] is some(mark) {
    return mark.sign is :letter(letter) and verdict != :agreed(letter)
  }

  before = cells[..column].last_where(cell => cell is not none) else none
  after = cells[column..].first_where(cell => cell is not none) else none
  after is some(next)
    and next.gap != :new_line
    and next.sign != :illegible_stretch
    and before?.sign != :illegible_stretch
}

fn unseen_runs(rows: [Row], verdicts: [Verdict]) -> List<Int> {
  claim every length in 1..=3 {
    has_run_ends(result, length, shown_in(verdicts).size, rows, verdicts, shown_in(verdicts))
  }

  claim are_unseen(result, rows, verdicts)

  shown = columns_shown(verdicts)
  var unseen = List<Int>()
  for length in 1..=longest_group { unseen += unseen_groups(length, rows, verdicts, shown) }
  unseen
}

// Gives the columns of each group of this many letters that nobody typed along with all the copies
// of it that come just before.
fn unseen_groups(length: Int, rows: [Row], verdicts: [Verdict], shown: [Int]) -> List<Int> {
  proved require 1 <= length <= 3
  claim has_run_ends(result, length, shown.size, rows, verdicts, shown)
  claim every column in result { is_in_unseen_run(column, rows, verdicts, shown) }

  var unseen = List<Int>(), from = 0
  for at, column in shown {
    // The letters have been coming round since `from`, and no earlier.
    invariant repeats_every(length, from, at, verdicts, shown)
    invariant every earlier in 0..from { not repeats_every(length, earlier, at, verdicts, shown) }

    end = at + 1
    if verdicts[column] is not :agreed(_) {
      from = end
    } else if at - length >= from and verdicts[column] != verdicts[shown[at - length]] {
      from = end - length
    }

    start = from + (end - from) % length
    if end - start >= 2 * length and not has_a_reader(shown[start..end], rows, verdicts) {
      unseen.extend(shown[end - length..end])
    }
  }

  unseen
}

fn has_a_reader(columns: [Int], rows: [Row], verdicts: [Verdict]) -> Bool {
  claim result == any row in rows { typed_all(row.cells, columns, verdicts) }

  rows.any(
    row => columns.all(
      column => verdicts[column] is :agreed(letter) and row.cells[column]?.sign == :letter(letter)
    )
  )
}
