// A collation is a stone's readings, lined up, with a verdict on every column.
import ./alignment { Cells }
import ./blanks
import ./blanks_spec
import ./holding/doubles
import ./holding/doubles_spec
import ./holding/outvoting
import ./holding/outvoting_spec
import ./holding/unseen
import ./holding/unseen_spec
import ./marks { Mark }
import ./reading { Reader, Reading }
import ./repeats
import ./repeats_spec
import ./verdict { Sight, Verdict, Voice, with_doubts }

// `missed` has the blanks where someone else typed more copies of a letter than this reader.
pub data Row { reading: Reading, cells: Cells, missed: Set<Int> }

// The columns that each rule in holding/ puts in doubt, although their votes had settled them.
pub data HeldBack { doubles: Set<Int>, outvoting: Set<Int>, unseen: Set<Int> }

// The `verdicts` are the `votes`, with doubt in each column that's `held_back`.
pub type Collation {
  pub readonly rows: List<Row>,
  pub readonly votes: List<Verdict>,
  pub readonly held_back: HeldBack,
  pub readonly verdicts: List<Verdict>,
}
  // Each row is just what its reader typed, in order, with blanks added.
  claim every row in @rows {
    alignment.marks_in(row.cells) == row.reading.marks() and row.cells.size == @verdicts.size
  }
  // Two different readers typed each agreed letter, at that very place.
  claim every column, verdict in @verdicts {
    if verdict is :agreed(letter) { two_readers_typed(@rows, column, letter) }
  }
  // A column is only left out if two different readers read past it.
  claim every column, verdict in @verdicts {
    if verdict == :empty { blanks_spec.two_readers_read_past(@rows, column) }
  }
  // A reader only `missed` a letter if they typed one for another reader's two.
  claim every row in @rows {
    every column in row.missed {
      any other in @rows { repeats_spec.has_one_for_two(row.cells, column, other.cells) }
    }
  }
  // Every column is voted on, and the vote stands unless a rule holds it back.
  claim every column, vote in @votes { vote == verdict.decide(voices_in(@rows, column)) }
  claim @verdicts.size == @votes.size and every column, vote in @votes {
    @verdicts[column] == if @held_back.has(column) { :doubtful } else { vote }
  }
  // No rule holds back a column that it has no reason to.
  claim every column in @held_back.doubles {
    doubles_spec.lacks_readers(@rows, doubles.repeats_in(@rows, @votes), @votes, column)
  }
  claim every column: Int {
    @held_back.outvoting.has(column) == outvoting_spec.is_contested(@rows, @votes, column)
  }
  claim every column in @held_back.unseen {
    unseen_spec.is_unseen(
      column,
      @rows,
      with_doubts(with_doubts(@votes, @held_back.doubles), @held_back.outvoting),
    )
  }
  // Two different readers each filled all the agreed copies of a repeat.
  claim every repeat in doubles.repeats_in(@rows, @votes) {
    doubles_spec.two_readers_filled(@rows, repeat, @verdicts)
  }
  claim doubles_spec.doubles_have_readers(@rows, @verdicts)
  // Two readers never outvote three letters, or more than a third, of someone else's line.
  claim outvoting_spec.lines_are_kept(@rows, @verdicts)
  // No line, and no run of letters, is agreed with copies that no one reader saw.
  claim unseen_spec.lines_were_seen(@rows, @verdicts)
  claim unseen_spec.runs_were_seen(@rows, @verdicts)

spec fn HeldBack.has(self, column: Int) -> Bool {
  @doubles.has(column) or @outvoting.has(column) or @unseen.has(column)
}

pub spec fn two_readers_typed(rows: [Row], column: Int, letter: Char) -> Bool {
  any a in rows {
    any b in rows {
      a.reading.reader.identity() != b.reading.reader.identity()
        and has_letter(a.cells, column, letter)
        and has_letter(b.cells, column, letter)
    }
  }
}

pub spec fn two_readings_have(readings: [Reading], letter: Char) -> Bool {
  any a in readings {
    any b in readings {
      a.reader.identity() != b.reader.identity()
        and not a.is_set_aside
        and not b.is_set_aside
        and marks.is_typed_letter(a.typed, letter)
        and marks.is_typed_letter(b.typed, letter)
    }
  }
}

pub spec fn has_letter(cells: [Mark?], column: Int, letter: Char) -> Bool {
  0 <= column < cells.size and cells[column] is some(mark) and mark.sign == :letter(letter)
}

// The readings are sorted first, so the order in which people came makes no difference.
pub fn collate(readings: [Reading]) -> Collation {
  claim is_permutation(
    result.rows.map(row => row.reading),
    readings.filter(reading => not reading.is_set_aside),
  )

  claim every verdict in result.verdicts {
    if verdict is :agreed(letter) { two_readings_have(readings, letter) }
  }

  counted = readings.filter(reading => not reading.is_set_aside).sorted_by(precedence)
  collated = judged(rows_for(counted))
  prove every column, verdict in collated.verdicts {
    if verdict is :agreed(letter) { two_readings_have(readings, letter) }
  } by {
    if verdict is :agreed(letter) {
      rows_come_from_readings(collated.rows, readings, column, letter)
    }
  }

  collated
}

fn judged(take rows: List<Row>) -> Collation {
  proved require every row in rows {
    alignment.marks_in(row.cells) == row.reading.marks()
      and row.cells.size == rows[0].cells.size
      and every column in row.missed {
        any other in rows { repeats_spec.has_one_for_two(row.cells, column, other.cells) }
      }
  }

  claim result.rows == rows

  width = rows.first()?.cells.size else 0
  votes = List.filled_by(width, column => verdict_on(rows, column))
  doubled = doubles.columns_to_hold(rows, votes)
  outvoted = outvoting.columns_to_hold(rows, votes)

  // This rule comes last, since it goes by the transcription that the other two leave.
  so_far = with_doubts(with_doubts(votes, doubled), outvoted)
  unseen_copies = unseen.columns_to_hold(rows, so_far)
  verdicts = with_doubts(so_far, unseen_copies)
  prove every column, verdict in verdicts {
    verdict == :doubtful or verdict == verdict_on(rows, column)
  }

  proof doubles_spec.doubt_keeps_copies(
    rows,
    doubles.repeats_in(rows, votes),
    with_doubts(votes, doubled),
    verdicts,
  )
  proof outvoting_spec.doubt_keeps_lines(rows, votes, verdicts)
  held_back = HeldBack { doubles: doubled, outvoting: outvoted, unseen: unseen_copies }
  Collation { rows, votes, held_back, verdicts }
}

pub fn Collation.voices(self, column: Int) -> List<Voice> { voices_in(@rows, column) }

// The order can decide the alignment and which rival comes first, so a change of name mustn't move
// a reading.
fn precedence(reading: Reading) -> (Int, Text) {
  (-reading.marks().count(mark => mark.sign is :letter(_)), reading.handed_in_under().identity())
}

pub proof fn precedence_outlasts_a_name(reading: Reading, reader: Reader) {
  claim precedence(reading.renamed_to(reader)) == precedence(reading)
}

fn rows_for(readings: [Reading]) -> List<Row> {
  claim result.map(row => row.reading) == readings

  aligned = alignment.align(readings.map(reading => reading.marks()))
  missed = repeats.letters_missed(aligned)
  List.filled_by(readings.size, i => Row {
    reading: readings[i],
    cells: aligned[i],
    missed: missed[i],
  })
}

fn verdict_on(rows: [Row], column: Int) -> Verdict {
  claim if result is :agreed(letter) { two_readers_typed(rows, column, letter) }
  claim if result == :empty { blanks_spec.two_readers_read_past(rows, column) }

  verdict.decide(voices_in(rows, column))
}

fn voices_in(rows: [Row], column: Int) -> List<Voice> {
  // Every reader has one voice, and it says what they saw in this column.
  claim result.size == rows.size
  claim every i, row in rows {
    result[i].reader == row.reading.reader and result[i].sight == row.sight_at(column, rows)
  }

  rows.map(row => Voice { reader: row.reading.reader, sight: row.sight_at(column, rows) })
}

// What a blank means depends on what the other `rows` have there.
pub fn Row.sight_at(self, column: Int, rows: [Row]) -> Sight {
  claim every letter: Char {
    (result == :letter(letter)) == has_letter(@cells, column, letter)
  }

  claim (result == :nothing) == blanks_spec.read_past(self, column, rows)

  // To type one letter for two is a vote against the second, whatever was left out beyond the word.
  if @cells[column] is none and @missed.has(column) { return :nothing }

  mark = @cells[column] else return blanks.sight_in(@cells, column, rows)
  if mark.sign is :letter(letter) { :letter(letter) } else { :illegible }
}

proof fn rows_come_from_readings(rows: [Row], readings: [Reading], column: Int, letter: Char) {
  require two_readers_typed(rows, column, letter)
  require every row in rows {
    readings.has(row.reading)
      and not row.reading.is_set_aside
      and alignment.marks_in(row.cells) == row.reading.marks()
  }

  claim two_readings_have(readings, letter)
}
