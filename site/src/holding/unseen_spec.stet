// Words for claims: when one reader has seen all the copies of something that the transcription has
// more than once. `unseen` is proved to keep to them.
import ../alignment
import ../collation { Row, has_letter }
import ../gaps
import ../marks { Mark, Sign }
import ../verdict { Verdict }
import ./doubles_spec
import ./typed_lines { is_line }
import ./unseen

// The columns that the transcription shows.
pub spec fn shown_in(verdicts: [Verdict]) -> [Int] {
  range_list(0, verdicts.size).filter(column => verdicts.get(column) != :empty)
}

// If the words of anyone's line are agreed more than once, one reader typed something in all.
pub spec fn lines_were_seen(rows: [Row], verdicts: [Verdict]) -> Bool {
  opaque

  every row in rows {
    every end in 0..=row.cells.size {
      every start in 0..end {
        if is_line(row.cells, start, end) {
          copies_were_seen(rows, verdicts, shown_in(verdicts), signs_in(row.cells[start..end]))
        }
      }
    }
  }
}

pub spec fn signs_in(cells: [Mark?]) -> [Sign] { alignment.marks_in(cells).map(mark => mark.sign) }

pub spec fn copies_were_seen(
  rows: [Row],
  verdicts: [Verdict],
  shown: [Int],
  words: [Sign],
) -> Bool {
  every at in 0..shown.size {
    if has_words_again(rows, verdicts, shown, words, at) {
      any row in rows { saw_copies_before(row, at + 1, rows, verdicts, shown, words) }
    }
  }
}

pub spec fn has_words_again(
  rows: [Row],
  verdicts: [Verdict],
  shown: [Int],
  words: [Sign],
  at: Int,
) -> Bool {
  has_words_at(rows, verdicts, shown, words, at)
    and any earlier in 0..at { has_words_at(rows, verdicts, shown, words, earlier) }
}

// This reader typed something in each copy of the words that begins before `limit`.
pub spec fn saw_copies_before(
  row: Row,
  limit: Int,
  rows: [Row],
  verdicts: [Verdict],
  shown: [Int],
  words: [Sign],
) -> Bool {
  every at in 0..limit {
    if has_words_at(rows, verdicts, shown, words, at) {
      any column in shown[at..at + words.size] { doubles_spec.has_one_letter(row.cells, column) }
    }
  }
}

// From `at`, the transcription has these letters agreed, as whole words, however they're divided.
pub spec fn has_words_at(
  rows: [Row],
  verdicts: [Verdict],
  shown: [Int],
  words: [Sign],
  at: Int,
) -> Bool {
  0 <= at < at + words.size <= shown.size
    and (every i, sign in words {
      sign is :letter(letter) and verdicts.get(shown[at + i]) == :agreed(letter)
    })
    and is_between_words(rows, shown, at)
    and is_between_words(rows, shown, at + words.size)
}

pub spec fn is_between_words(rows: [Row], shown: [Int], at: Int) -> Bool {
  (some(left), some(right)) = (shown.get(at - 1), shown.get(at)) else return true
  Int.min_value() <= min(left, right)
    and max(left, right) <= Int.max_value()
    and gaps.between(rows, left, right) != :joined
}

// The column is an agreed letter of a copy that nobody typed along with the rest.
pub spec fn is_unseen(column: Int, rows: [Row], verdicts: [Verdict]) -> Bool {
  verdicts.get(column) is some(:agreed(_))
    and (is_in_unseen_run(column, rows, verdicts, shown_in(verdicts))
      or any words in unseen.lines_in(rows, verdicts) {
        is_in_unseen_line(column, rows, verdicts, shown_in(verdicts), words)
      })
}

pub spec fn is_in_unseen_line(
  column: Int,
  rows: [Row],
  verdicts: [Verdict],
  shown: [Int],
  words: [Sign],
) -> Bool {
  opaque

  verdicts.get(column) is some(:agreed(_))
    and (any at in 0..shown.size {
      has_words_again(rows, verdicts, shown, words, at) and shown[at..at + words.size].has(column)
    })
    and every row in rows { not typed_every_copy(row, rows, verdicts, shown, words) }
}

pub spec fn typed_every_copy(
  row: Row,
  rows: [Row],
  verdicts: [Verdict],
  shown: [Int],
  words: [Sign],
) -> Bool {
  every at in 0..shown.size {
    if has_words_at(rows, verdicts, shown, words, at) {
      typed_all(row.cells, shown[at..at + words.size], verdicts)
    }
  }
}

// Wherever one, two or three agreed letters come twice or more running, whatever gaps are among
// them, one reader typed all of those copies legibly.
pub spec fn runs_were_seen(rows: [Row], verdicts: [Verdict]) -> Bool {
  opaque

  shown = shown_in(verdicts)
  every length in 1..=3 {
    every end in 0..=shown.size {
      every start in 0..end { not is_unseen_run(start, end, length, rows, verdicts, shown) }
    }
  }
}

// The column is in the last copy of a run that nobody typed legibly.
pub spec fn is_in_unseen_run(column: Int, rows: [Row], verdicts: [Verdict], shown: [Int]) -> Bool {
  opaque

  verdicts.get(column) is some(:agreed(_)) and any length in 1..=3 {
    any end in 0..=shown.size {
      any start in 0..end {
        is_unseen_run(start, end, length, rows, verdicts, shown)
          and shown[end - length..end].has(column)
      }
    }
  }
}

pub spec fn is_unseen_run(
  start: Int,
  end: Int,
  length: Int,
  rows: [Row],
  verdicts: [Verdict],
  shown: [Int],
) -> Bool {
  0 < 2 * length <= end - start
    and (end - start) % length == 0
    and repeats_every(length, start, end, verdicts, shown)
    and every row in rows { not typed_all(row.cells, shown[start..end], verdicts) }
}

// The letters `start..end` of the transcription are agreed, and come round again after `length`.
pub spec fn repeats_every(
  length: Int,
  start: Int,
  end: Int,
  verdicts: [Verdict],
  shown: [Int],
) -> Bool {
  0 <= start <= end <= shown.size and length > 0 and every at in start..end {
    verdicts.get(shown[at]) is some(:agreed(_))
      and (at - length < start or verdicts.get(shown[at]) == verdicts.get(shown[at - length]))
  }
}

// The reader has the agreed letter in each of these columns.
pub spec fn typed_all(cells: [Mark?], columns: [Int], verdicts: [Verdict]) -> Bool {
  every column in columns {
    verdicts.get(column) is some(:agreed(letter)) and has_letter(cells, column, letter)
  }
}
