// Finds the letters and words that come twice running, or more often.
//
// Someone who typed one T where another typed two fits either column equally well. So the columns
// of a repeat can't be judged one at a time, as if each reader had chosen theirs.
import ./marks { Gap, Mark }

// A letter is repeated within a word, and a word on one line or over several.
pub type Unit = letter | word

// The columns of one copy.
pub type Place = List<Int>

// `letters` spell one copy, and the copies lie in the columns `start..end`.
pub data Repeat {
  unit: Unit,
  letters: List<Char>,
  places: List<Place>,
  start: Int,
  end: Int,
  edges: (Gap, Gap),
}

pub fn find(cells: [Mark?]) -> List<Repeat> {
  var words = List<Place>()
  for column, cell in cells {
    mark = cell else continue
    if words.is_empty() or mark.gap != :joined { words.push([]) }
    words[words.size - 1].push(column)
  }

  words.flat_map(word => among(word.map(column => [column]), :letter, cells))
    + among(words, :word, cells)
}

// Puts all those who typed too few copies of a repeat in the same columns, so that they vote
// together.
pub fn gather(take rows: List<List<Mark?>>) -> List<List<Mark?>> {
  for repeat in find_plain(rows) {
    for edit cells in rows { repeat.clear_of_other_lines(edit cells) }
    ranked = repeat.ranked_places(rows)
    for edit cells in rows {
      if repeat.has_fewer_in(cells) { repeat.move_copies(edit cells, ranked) }
    }
  }

  rows
}

// For each reader, gives the columns of repeated letters that they plainly typed fewer of.
pub fn letters_missed(rows: [List<Mark?>]) -> List<Set<Int>> {
  repeats = find_plain(rows).filter(repeat => repeat.unit == :letter)
  rows.map(cells => {
    short = repeats.filter(repeat => repeat.has_fewer_in(cells))
    Set.of(short.flat_map(repeat => repeat.columns()).filter(column => cells[column] is none))
  })
}

pub fn Repeat.columns(self) -> List<Int> { @places.flatten() }

pub fn find_plain(rows: [List<Mark?>]) -> List<Repeat> {
  rows.flat_map(cells => find(cells)).filter(repeat => repeat.is_plain(rows))
}

fn among(places: [Place], unit: Unit, cells: [Mark?]) -> List<Repeat> {
  var repeats = List<Repeat>()
  for run in places.chunks_by(place => place.map(column => cells[column]?.sign)) {
    if run.size < 2 { continue }
    letters = letters_at(cells, run[0])
    if letters.size < run[0].size { continue }

    columns = run.flatten()
    (start, end) = (columns[0], columns[columns.size - 1] + 1)
    edges = edges_of(cells, start, end, unit)
    repeats.push(Repeat { unit, letters, places: run.list(), start, end, edges })
  }

  repeats
}

fn letters_at(cells: [Mark?], place: Place) -> List<Char> {
  place.filter_map(column => cells[column]?.sign.as_letter())
}

// The gaps before and after some columns. To a letter, the edge of a line is just that of its word.
fn edges_of(cells: [Mark?], start: Int, end: Int, unit: Unit) -> (Gap, Gap) {
  gaps = [start, end]
    .map(column => first_mark(cells[column..])?.gap else :new_line)
    .map(gap => if unit == :letter and gap == :new_line { Gap.space } else { gap })
  (gaps[0], gaps[1])
}

fn first_mark(cells: [Mark?]) -> Mark? { try cells.first_where(cell => cell is not none) }

// Readers are only moved about in a plain repeat. In any other, that could turn a word that they
// left out at the edge of a line into a vote against it.
fn Repeat.is_plain(self, rows: [List<Mark?>]) -> Bool {
  if @columns().size < @end - @start { return false }
  match @unit {
    :letter => not rows.any(cells => has_two_words(cells[@start..@end]))
    :word => @places.size == 2
  }
}

fn has_two_words(cells: [Mark?]) -> Bool {
  letters = cells.filter_map(cell => cell).filter(mark => mark.sign is :letter(_))
  letters.size > 1 and letters[1..].any(mark => mark.gap != :joined)
}

// Whether a reader typed some of the copies, and plainly no more. Someone who began or stopped
// among them, or has an illegible mark beside them, hasn't said how many there are.
fn Repeat.has_fewer_in(self, cells: [Mark?]) -> Bool {
  copies = @places.count(place => letters_at(cells, place) == @letters)
  0 < copies < @places.size
    and cells[@start..@end].count(cell => cell is not none) == copies * @letters.size
    and edges_of(cells, @start, @end, @unit) == @edges
    and not @is_beside_illegible(cells)
}

// A mark on another line isn't beside it.
fn Repeat.is_beside_illegible(self, cells: [Mark?]) -> Bool {
  (gap_before, gap_after) = edges_of(cells, @start, @end, :word)
  before = cells[..@start].last_where(cell => cell is not none) else none
  (gap_before != :new_line and before?.sign.as_letter() is none)
    or (gap_after != :new_line and first_mark(cells[@end..])?.sign.as_letter() is none)
}

// The search lays a stretch on any column that's free. One from another line can't be hiding a
// copy, so it's moved out of their way if there's room.
fn Repeat.clear_of_other_lines(self, edit cells: List<Mark?>) {
  columns = @columns()
  if not columns.any(column => is_stretch(cells[column])) { return }
  first = columns.find_where(column => cells[column]?.sign is some(:letter(_))) else return

  var cleared = copy cells
  for column in reverse columns[..first] { push_stretches(edit cleared, column, -1) }
  for column in columns[first..] { push_stretches(edit cleared, column, 1) }
  if @has_fewer_in(cleared) { cells = cleared }
}

// Moves the stretches that begin at `column` one `step` along, if a blank lies beyond them.
fn push_stretches(edit cells: List<Mark?>, column: Int, step: Int) {
  var beyond = column
  while cells.get(beyond) is some(cell) and is_stretch(cell) { beyond += step }
  if cells.get(beyond) is some(none) { cells.insert(column, cells.remove(beyond)) }
}

fn is_stretch(cell: Mark?) -> Bool { cell?.sign == :illegible_stretch }

// A letter is best where the other readings have it. A word stays where most of those with fewer
// copies have it, since that may be what keeps their blank at the edge of a line.
fn Repeat.ranked_places(self, rows: [List<Mark?>]) -> List<Place> {
  has_fewer = rows.map(cells => @has_fewer_in(cells))
  @places.sorted_by(place => {
    var others = 0, with_fewer = 0
    for index, cells in rows {
      if letters_at(cells, place) != @letters { continue }
      if has_fewer[index] { with_fewer += 1 } else if @unit == :letter { others += 1 }
    }

    (-others, -with_fewer)
  })
}

fn Repeat.move_copies(self, edit cells: [Mark?], ranked: [Place]) {
  typed = cells[@start..@end].filter(cell => cell is not none)
  cells[@start..@end].fill(none)
  for index, column in ranked.flatten()[..typed.size].sorted() { cells[column] = typed[index] }
}
