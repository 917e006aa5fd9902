// Finds the best way to lay one reading's marks along the columns of the readings before it.
//
// This is Gotoh's alignment, in which a gap costs more to open than to extend. That keeps a partial
// reading in one piece, and makes two swapped figures two disagreements and not a lucky match.
import ./marks { Gap, Mark }

pub type Step =
  | pair    // The next mark goes in the next column.
  | pass    // The reading has nothing for the next column.
  | insert  // The next mark gets a new column.

// The marks that the earlier readings have in one column.
pub type Column = List<Mark>

// The fullest reading comes first, and is the best guide to where words and lines begin.
pub fn gap_before(column: [Mark]) -> Gap { column.first()?.gap else :joined }

const gap_opening = -80
const gap_extension = -10
const impossible = -1_000_000_000

// What it costs to lay one word across two. Without this, the T of "HOLT" would be set against the
// next word of someone who typed "HOL RIP", and would vote against it.
const torn_word = -120

// The best score for some first marks and first columns, by the step that it ends with.
data Scores { pair: Int = impossible, pass: Int = impossible, insert: Int = impossible }

// Returns a path with a `pair` or an `insert` for each mark, and a `pair` or a `pass` for each
// column.
pub fn best_path(marks: [Mark], columns: [Column]) -> List<Step> {
  // These say whether a word begins, or the text ends, after some first marks or first columns.
  down = marks.map(mark => mark.gap != :joined) + [true]
  across = columns.map(column => gap_before(column) != :joined) + [true]

  scores = score_all(marks, columns, down, across)
  var path = List<Step>(), row = marks.size, column = columns.size
  var step = scores[row][column].best_step()
  while row > 0 or column > 0 {
    path.push(step)
    score = scores[row][column].of(step)
    is_free = is_free_gap(step, marks[..row], columns[..column])
    if step != :pass { row -= 1 }
    if step != :insert { column -= 1 }

    before = scores[row][column]
    is_same_gap = step != :pair
      and not is_free
      and before.of(step) + extension(step, down, across, row, column) == score
    if not is_same_gap { step = before.best_step() }
  }

  path.reversed()
}

fn score_all(marks: [Mark], columns: [Column], down: [Bool], across: [Bool]) -> List<List<Scores>> {
  var scores = List<List<Scores>>()
  for row in 0..=marks.size {
    var line = List<Scores>()
    for column in 0..=columns.size {
      var here = Scores {}
      if row == 0 and column == 0 { here.pair = 0 }
      if row > 0 and column > 0 {
        here.pair = scores[row - 1][column - 1].best() + fit(marks[row - 1], columns[column - 1])
      }

      if column > 0 {
        cost = extension(:pass, down, across, row, column - 1)
        here.pass = line[column - 1].after_gap(:pass, is_stretch(marks.get(row - 1)), cost)
      }

      if row > 0 {
        is_free = column > 0 and has_stretch(columns[column - 1])
        cost = extension(:insert, down, across, row - 1, column)
        here.insert = scores[row - 1][column].after_gap(:insert, is_free, cost)
      }

      line.push(here)
    }

    scores.push(line)
  }

  scores
}

// An illegible stretch can stand for any number of letters, so the gap that follows one is free.
fn is_free_gap(step: Step, marks_done: [Mark], columns_done: [Column]) -> Bool {
  match step {
    :pair => false
    :pass => is_stretch(marks_done.last())
    :insert => columns_done.last() is some(column) and has_stretch(column)
  }
}

// What a gap costs to go on, after `row` marks and `column` columns. It tears the word that it's in
// if it goes over the first or last letter of another.
fn extension(step: Step, down: [Bool], across: [Bool], row: Int, column: Int) -> Int {
  is_torn = if step == :pass {
    not down[row] and (across[column] or across[column + 1])
  } else {
    not across[column] and (down[row] or down[row + 1])
  }

  if is_torn { gap_extension + torn_word } else { gap_extension }
}

fn is_stretch(mark: read Mark?) -> Bool { mark is some(found) and found.sign == :illegible_stretch }

fn has_stretch(column: [Mark]) -> Bool { column.any(mark => mark.sign == :illegible_stretch) }

// Of two columns that fit equally well, the one with more readers of this letter is better.
fn fit(mark: Mark, column: [Mark]) -> Int {
  var total = 0, same = 0
  for other in column {
    total += likeness(mark, other)
    if other.sign == mark.sign { same += 1 }
  }

  total / max(column.size, 1) + same
}

fn likeness(a: Mark, b: Mark) -> Int {
  for_signs = match (a.sign, b.sign) {
    (:letter(first), :letter(second)) => if first == second { 60 } else { -40 }
    (:letter(_), _) | (_, :letter(_)) => 10
    else => 30
  }

  // Two marks that both begin a word, or a line, probably belong together. If only one does, they
  // probably don't.
  for_gaps = match (a.gap, b.gap) {
    (:joined, :joined) => 0
    (:joined, _) | (_, :joined) => if for_signs < 0 { -30 + torn_word } else { -30 }
    (:new_line, :new_line) => 45
    else => 30
  }

  for_signs + for_gaps
}

fn Scores.after_gap(self, step: Step, is_free: Bool, cost: Int) -> Int {
  if is_free { @best() } else { max(@of(step), @best() + gap_opening) + cost }
}

fn Scores.of(self, step: Step) -> Int {
  match step {
    :pair => @pair
    :pass => @pass
    :insert => @insert
  }
}

fn Scores.best(self) -> Int { max(@pair, max(@pass, @insert)) }

fn Scores.best_step(self) -> Step {
  if @pair == @best() { :pair } else if @pass == @best() { :pass } else { :insert }
}
