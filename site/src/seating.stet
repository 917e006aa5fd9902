// Moves a partial reading's blanks to where its reader most likely left something out.
//
// To the search, the year of "BORN 1850" fits either year of "BORN 1850 DIED 1850". But under the
// second, its reader would seem to have read past the words between, and would vote against them.
import ./marks { Gap, Mark }
import ./repeats { Repeat }
import ./search { Column, Step }

// What a seating costs. Whole words that are left out at the edge of a line are free.
const for_blank_inside_line = 2
const for_one_copy_fewer = 1
const for_cut_word = 1
const for_other_gap = 1
const for_other_sign = 1
const impossible = 1_000_000_000

// The best way to seat some first marks. `blanks_before` counts the blanks to the left of the last
// mark but one.
data Plan { cost: Int = impossible, moves: Int = 0, blanks_before: Int = 0 }

// Says which cells should have the reading's marks. The `columns` and the `repeated` letters and
// words are those of the other readings.
pub fn best_seats(cells: [Mark?], columns: [Column], repeated: [Repeat]) -> List<Bool> {
  claim result.size == cells.size

  for index, cell in cells {
    if cell is none and search.gap_before(columns[index]) != :joined {
      return seats_in(plan_all(cells, columns, repeated), cells.size)
    }
  }

  // The reading passes over no word, so its blanks are only slips.
  cells.map(cell => cell is not none)
}

// To save itself a gap, the search may take a short word for a misreading of another. So its path
// gives way if the reading has just the others' words, less some at the edges of their lines.
pub fn path_for(marks: [Mark], columns: [Column]) -> List<Step> {
  path = search.best_path(marks, columns)
  if marks.size >= columns.size or matches_every_mark(path, marks, columns) { return path }

  blanks = columns.size - marks.size
  var cells = marks.map(mark => some(mark))
  cells.grow_by(blanks, none)
  plans = plan_all(cells, columns, [])
  if plans[marks.size][blanks].cost > 0 { return path }
  seats_in(plans, columns.size).map(is_filled => if is_filled { Step.pair } else { :pass })
}

fn matches_every_mark(path: [Step], marks: [Mark], columns: [Column]) -> Bool {
  var row = 0
  for column, step in path {
    if step == :pass { continue }
    if step == :insert or not has_sign_of(columns[column], marks[row]) { return false }
    row += 1
  }

  true
}

// For each mark, and then the reading's end, gives a plan for each number of blanks to its left.
fn plan_all(cells: [Mark?], columns: [Column], repeated: [Repeat]) -> List<List<Plan>> {
  gaps = columns.map(column => search.gap_before(column)) + [Gap.new_line]
  copies = copy_lengths(repeated, columns.size)
  var all = List<List<Plan>>(), is_after_stretch = false
  var plans = List.filled(cells.count(cell => cell is none) + 1, Plan {})
  plans[0].cost = 0
  for home, cell in cells {
    mark = cell else continue
    plans = with_blanks(plans, mark.gap, gaps[all.size..], copies[all.size..], is_after_stretch)
    for blanks in 0..plans.size {
      seat = all.size + blanks
      plans[blanks].cost += cost_of_seat(mark, columns, home, seat)
      if seat != home { plans[blanks].moves += 1 }
    }

    all.push(plans)
    is_after_stretch = mark.sign == :illegible_stretch
  }

  all.push(with_blanks(plans, :new_line, gaps[all.size..], copies[all.size..], is_after_stretch))
  all
}

// For each column, and then the end, gives the length of any copy that ends just before it.
fn copy_lengths(repeated: [Repeat], width: Size) -> List<Int> {
  var lengths = List.filled(width + 1, 0)
  for repeat in repeated {
    for piece in repeat.copies { lengths[piece[piece.size - 1] + 1] = piece.size }
  }

  lengths
}

fn seats_in(plans: [List<Plan>], width: Size) -> List<Bool> {
  var is_filled = List.filled(width, false), blanks = plans[0].size - 1
  for seated in reverse 0..plans.size - 1 {
    blanks = plans[seated + 1][blanks].blanks_before
    is_filled[seated + blanks] = true
  }

  is_filled
}

// Lets more blanks come before a mark that has this `gap`. The others have `gaps[blanks]` there.
fn with_blanks(
  plans: [Plan],
  gap: Gap,
  gaps: [Gap],
  copies: [Int],
  is_after_stretch: Bool,
) -> List<Plan> {
  opening = if gap == :new_line or is_after_stretch { 0 } else { for_blank_inside_line }
  var next = List<Plan>(), open = Plan {}
  for blanks, plan in plans {
    cut = if gaps[blanks] != :joined or is_after_stretch { 0 } else { for_cut_word }
    misfit = if gaps[blanks] == gap { 0 } else { for_other_gap }
    here = Plan { ..plan, blanks_before: blanks }
    var best = better(here.plus(misfit), open.plus(cut))

    // A repeat may be someone's slip, so it's no reason to look for the reader's word elsewhere.
    from = blanks - copies[blanks]
    if 0 <= from < blanks and marks.wider(gaps[from], gaps[blanks]) == gap {
      best = better(best, Plan { ..plans[from], blanks_before: from }.plus(for_one_copy_fewer))
    }

    next.push(best)
    open = better(open, here.plus(opening + cut))
  }

  next
}

// A mark may only move from its `home` to join its own sign, and may not leave a column empty.
fn cost_of_seat(mark: Mark, columns: [Column], home: Int, seat: Int) -> Int {
  fits = has_sign_of(columns[seat], mark)
  if seat == home {
    return if fits { 0 } else { for_other_sign }
  }

  if fits and not columns[home].is_empty() { 0 } else { impossible }
}

fn has_sign_of(column: [Mark], mark: Mark) -> Bool { column.any(other => other.sign == mark.sign) }

fn Plan.plus(self, cost: Int) -> Plan { Plan { ..self, cost: @cost + cost } }

// Nothing is moved unless that's an improvement.
fn better(a: Plan, b: Plan) -> Plan {
  if (b.cost, b.moves) < (a.cost, a.moves) { b } else { a }
}
