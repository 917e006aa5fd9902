// Finds the letters and words that come twice running, or more often.
//
// Someone who typed one T where another typed two fits either column equally well. So the columns
// of a repeat can't be judged one at a time, as if each reader had chosen theirs.
import ./marks { Gap, Mark, Sign }
import ./repeats_spec {
  are_neighbors, follows, has_one_for_two, is_double, is_run, letter_at, spells,
}

part proofs/repeats

// A letter is repeated within a word, and a word on one line or over several.
pub type Unit = letter | word

// The columns of one letter or one word.
pub type Piece = List<Int>

// `letters` spell one copy, and the copies lie in the columns `start..end`.
pub data Repeat {
  unit: Unit,
  letters: List<Char>,
  copies: List<Piece>,
  start: Int,
  end: Int,
  edges: (Gap, Gap),
}

pub fn find(cells: [Mark?]) -> List<Repeat> {
  claim every repeat in result { is_typed(repeat, cells) }

  // No double letter is overlooked.
  claim every second in 0..cells.size {
    every first in 0..second {
      if is_double(cells, first, second) { has_double(result, cells, first, second) }
    }
  }

  words = words_in(cells)
  doubles = words.map(word => doubles_in(word, cells))
  found = doubles.flatten() + among(words, :word, cells)
  prove every i, word in words { has_doubles_of(found, cells, word) } by {
    doubles_stay(doubles[i], found, cells, word)
  }

  found
}

// One of the repeats has both of these columns as copies of their letter.
pub spec fn has_double(found: [Repeat], cells: [Mark?], first: Int, second: Int) -> Bool {
  any repeat in found { is_double_of(repeat, cells, first, second) }
}

pub spec fn is_double_of(repeat: Repeat, cells: [Mark?], first: Int, second: Int) -> Bool {
  repeat.letters.size == 1
    and letter_at(cells, first) == repeat.letters[0]
    and repeat.copies.has([first])
    and repeat.copies.has([second])
}

fn doubles_in(word: Piece, cells: [Mark?]) -> List<Repeat> {
  proved require is_word(cells, word)
  claim every repeat in result { is_typed(repeat, cells) }
  claim has_doubles_of(result, cells, word)

  among(word.map(column => [column]), :letter, cells)
}

fn words_in(cells: [Mark?]) -> List<Piece> {
  claim every word in result { is_word(cells, word) }
  claim has_neighbors(result, cells, cells.size)

  var words = List<Piece>()
  for column, cell in cells {
    // The words so far are whole, and the last of them has the latest mark.
    invariant has_neighbors(words, cells, column)
    invariant if words.last() is some(word) { ends_before(cells, word[word.size - 1], column) }
    invariant if words.is_empty() {
      every earlier in 0..column { cells[earlier] is none }
    }

    mark = cell else continue
    if words.is_empty() or mark.gap != :joined { words.push([]) }
    words[words.size - 1].push(column)
  }

  words
}

// Puts all those who typed too few copies of a repeat in the same columns, so that they vote
// together.
pub fn gather(take rows: List<List<Mark?>>) -> List<List<Mark?>> {
  for repeat in find_plain(rows) {
    for edit cells in rows { repeat.clear_of_other_lines(edit cells) }
    ranked = repeat.ranked_copies(rows)
    for edit cells in rows {
      if repeat.has_fewer_in(cells) { repeat.move_copies(edit cells, ranked) }
    }
  }

  rows
}

// For each reader, gives the columns of repeated letters that they plainly typed fewer of.
pub fn letters_missed(rows: [List<Mark?>]) -> List<Set<Int>> {
  claim result.size == rows.size
  claim every i, missed in result {
    every column in missed {
      any other in rows { has_one_for_two(rows[i], column, other) }
    }
  }

  repeats = find_plain(rows).filter(repeat => repeat.unit == :letter)
  rows.map(cells => columns_missed(cells, repeats, rows))
}

fn columns_missed(cells: [Mark?], repeats: [Repeat], rows: [List<Mark?>]) -> Set<Int> {
  proved require every repeat in repeats {
    repeat.unit == :letter and any other in rows { is_typed(repeat, other) }
  }

  claim every column in result {
    any other in rows { has_one_for_two(cells, column, other) }
  }

  var missed = Set<Int>()
  for repeat in repeats {
    if not repeat.has_fewer_in(cells) { continue }
    for piece in repeat.copies {
      prove every other in rows {
        if is_typed(repeat, other) {
          every twin in repeat.copies {
            is_run(other, min(piece[0], twin[0]), max(piece[0], twin[0]), repeat.letters[0])
          }
        }
      } by {
        copies_make_a_run(repeat, other)
      }

      if cells[piece[0]] is none { missed.add(piece[0]) }
    }
  }

  missed
}

// The reading has the repeat's letters in each of its copies.
spec fn is_typed(repeat: Repeat, cells: [Mark?]) -> Bool {
  (repeat.unit == :word or (repeat.letters.size == 1 and are_neighbors(cells, repeat.copies)))
    and every piece in repeat.copies { spells(cells, piece, repeat.letters) }
}

pub fn Repeat.columns(self) -> List<Int> { @copies.flatten() }

pub fn find_plain(rows: [List<Mark?>]) -> List<Repeat> {
  claim every repeat in result {
    any cells in rows { is_typed(repeat, cells) }
  }

  rows.flat_map(cells => find(cells)).filter(repeat => repeat.is_plain(rows))
}

fn among(pieces: [Piece], unit: Unit, cells: [Mark?]) -> List<Repeat> {
  proved require unit == :word or are_neighbors(cells, pieces)
  claim every repeat in result { is_typed(repeat, cells) }
  claim every i in 1..pieces.size {
    if unit == :letter and is_double(cells, pieces[i - 1][0], pieces[i][0]) {
      has_double(result, cells, pieces[i - 1][0], pieces[i][0])
    }
  }

  alike = pieces.chunks_by(piece => signs_at(cells, piece))
  prove if unit == :letter {
    every run in alike { are_neighbors(cells, run) }
  } by {
    runs_are_neighbors(cells, pieces)
  }

  var repeats = List<Repeat>()
  for done, run in alike {
    invariant every repeat in repeats { is_typed(repeat, cells) }
    invariant unit == :word or has_runs(repeats, cells, alike[..done])

    if repeat_of(run, unit, cells) is some(repeat) { repeats.push(repeat) }
  }

  prove unit == :word or has_runs(repeats, cells, alike)
  prove every i in 1..pieces.size {
    if unit == :letter and is_double(cells, pieces[i - 1][0], pieces[i][0]) {
      has_double(repeats, cells, pieces[i - 1][0], pieces[i][0])
    }
  } by {
    double_is_found(repeats, cells, pieces, i)
  }

  repeats
}

// Pieces that have the same signs are a repeat, unless any of those is illegible.
fn repeat_of(run: [Piece], unit: Unit, cells: [Mark?]) -> Repeat? {
  proved require unit == :word or are_neighbors(cells, run)
  proved require every piece in run { signs_at(cells, piece) == signs_at(cells, run[0]) }
  claim if result is some(repeat) {
    is_typed(repeat, cells) and repeat.copies == run and repeat.unit == unit
  }

  claim if is_repeated_letter(cells, run) { result is not none }

  if run.size < 2 { return none }
  letters = letters_at(cells, run[0])
  if letters.size < run[0].size { return none }

  columns = run.flatten()
  (start, end) = (columns[0], columns[columns.size - 1] + 1)
  edges = edges_of(cells, start, end, unit)
  Repeat { unit, letters, copies: run.list(), start, end, edges }
}

fn signs_at(cells: [Mark?], piece: Piece) -> List<Sign?> {
  piece.map(column => (cells.get(column) else none)?.sign)
}

fn letters_at(cells: [Mark?], piece: Piece) -> List<Char> {
  claim result.size <= piece.size
  claim if result.size == piece.size { spells(cells, piece, result) }

  piece.filter_map(column => cells[column]?.sign.as_letter())
}

// The gaps before and after some columns. To a letter, the edge of a line is just that of its word.
fn edges_of(cells: [Mark?], start: Int, end: Int, unit: Unit) -> (Gap, Gap) {
  gaps = [start, end]
    .map(column => first_mark(cells[column..])?.gap else :new_line)
    .map(gap => if unit == :letter and gap == :new_line { Gap.space } else { gap })
  (gaps[0], gaps[1])
}

fn first_mark(cells: [Mark?]) -> Mark? { try cells.first_where(cell => cell is not none) }

// Readers are only moved about in a plain repeat. In any other, that could turn a word that they
// left out at the edge of a line into a vote against it.
fn Repeat.is_plain(self, rows: [List<Mark?>]) -> Bool {
  if @columns().size < @end - @start { return false }
  match @unit {
    :letter => not rows.any(cells => has_two_words(cells[@start..@end]))
    :word => @copies.size == 2
  }
}

fn has_two_words(cells: [Mark?]) -> Bool {
  letters = cells.filter_map(cell => cell).filter(mark => mark.sign is :letter(_))
  letters.size > 1 and letters[1..].any(mark => mark.gap != :joined)
}

// Whether a reader typed some of the copies, and plainly no more. Someone who began or stopped
// among them, or has an illegible mark beside them, hasn't said how many there are.
fn Repeat.has_fewer_in(self, cells: [Mark?]) -> Bool {
  claim if result and @letters.size == 1 and every piece in @copies { piece.size == 1 } {
    any piece in @copies { spells(cells, piece, @letters) }
  }

  typed = @copies.count(piece => letters_at(cells, piece) == @letters)
  0 < typed < @copies.size
    and cells[@start..@end].count(cell => cell is not none) == typed * @letters.size
    and edges_of(cells, @start, @end, @unit) == @edges
    and not @is_beside_illegible(cells)
}

// A mark on another line isn't beside it.
fn Repeat.is_beside_illegible(self, cells: [Mark?]) -> Bool {
  (gap_before, gap_after) = edges_of(cells, @start, @end, :word)
  before = cells[..@start].last_where(cell => cell is not none) else none
  (gap_before != :new_line and before?.sign.as_letter() is none)
    or (gap_after != :new_line and first_mark(cells[@end..])?.sign.as_letter() is none)
}

// The search lays a stretch on any column that's free. One from another line can't be hiding a
// copy, so it's moved out of their way if there's room.
fn Repeat.clear_of_other_lines(self, edit cells: List<Mark?>) {
  columns = @columns()
  if not columns.any(column => is_stretch(cells[column])) { return }
  first = columns.find_where(column => cells[column]?.sign is some(:letter(_))) else return

  var cleared = copy cells
  for column in reverse columns[..first] { push_stretches(edit cleared, column, -1) }
  for column in columns[first..] { push_stretches(edit cleared, column, 1) }
  if @has_fewer_in(cleared) { cells = cleared }
}

// Moves the stretches that begin at `column` one `step` along, if a blank lies beyond them.
fn push_stretches(edit cells: List<Mark?>, column: Int, step: Int) {
  var beyond = column
  while cells.get(beyond) is some(cell) and is_stretch(cell) { beyond += step }
  if cells.get(beyond) is some(none) { cells.insert(column, cells.remove(beyond)) }
}

fn is_stretch(cell: Mark?) -> Bool { cell?.sign == :illegible_stretch }

// A letter is best where the other readings have it. A word stays where most of those with fewer
// copies have it, since that may be what keeps their blank at the edge of a line.
fn Repeat.ranked_copies(self, rows: [List<Mark?>]) -> List<Piece> {
  has_fewer = rows.map(cells => @has_fewer_in(cells))
  @copies.sorted_by(piece => {
    var others = 0, with_fewer = 0
    for index, cells in rows {
      if letters_at(cells, piece) != @letters { continue }
      if has_fewer[index] { with_fewer += 1 } else if @unit == :letter { others += 1 }
    }

    (-others, -with_fewer)
  })
}

fn Repeat.move_copies(self, edit cells: [Mark?], ranked: [Piece]) {
  typed = cells[@start..@end].filter(cell => cell is not none)
  cells[@start..@end].fill(none)
  for index, column in ranked.flatten()[..typed.size].sorted() { cells[column] = typed[index] }
}
