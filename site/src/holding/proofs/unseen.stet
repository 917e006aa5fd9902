part of unseen

// The list has each of the reading's lines.
spec fn has_lines_of(lines: [List<Sign>], cells: [Mark?]) -> Bool {
  every end in 0..=cells.size {
    every start in 0..end {
      if is_line(cells, start, end) {
        any line in lines { line == signs_in(cells[start..end]) }
      }
    }
  }
}

spec fn are_seen_or_listed(
  unseen: [Int],
  limit: Int,
  rows: [Row],
  verdicts: [Verdict],
  shown: [Int],
  words: [Sign],
) -> Bool {
  every at in 0..limit {
    if has_words_again(rows, verdicts, shown, words, at) {
      unseen.has(shown[at])
        or any row in rows { saw_copies_before(row, at + 1, rows, verdicts, shown, words) }
    }
  }
}

// Doubt makes no new copy, so the reader who saw those that there were has seen those that remain.
proof fn doubt_leaves_seen_copies(
  unseen: [Int],
  rows: [Row],
  before: [Verdict],
  after: [Verdict],
  shown: [Int],
  words: [Sign],
) {
  require only_adds_doubt(before, after)
    and are_seen_or_listed(unseen, shown.size, rows, before, shown, words)
  require every column in unseen { after.get(column) == :doubtful }
  claim unseen_spec.copies_were_seen(rows, after, shown, words)

  prove every at in 0..shown.size {
    if has_words_at(rows, after, shown, words, at) {
      has_words_at(rows, before, shown, words, at) and not unseen.has(shown[at])
    }
  }
}

proof fn doubt_leaves_seen_lines(unseen: [Int], rows: [Row], before: [Verdict], after: [Verdict]) {
  require only_adds_doubt(before, after) and shown_in(after) == shown_in(before)
  require every column in unseen { after.get(column) == :doubtful }
  require every words in lines_in(rows, before) {
    are_seen_or_listed(unseen, shown_in(before).size, rows, before, shown_in(before), words)
  }

  claim unseen_spec.lines_were_seen(rows, after)

  prove every words in lines_in(rows, before) {
    unseen_spec.copies_were_seen(rows, after, shown_in(after), words)
  } by {
    doubt_leaves_seen_copies(unseen, rows, before, after, shown_in(before), words)
  }

  proof lines_are_covered(lines_in(rows, before), rows, after)
}

proof fn lines_are_covered(lines: [List<Sign>], rows: [Row], verdicts: [Verdict]) {
  require every row in rows { has_lines_of(lines, row.cells) }
  require every words in lines {
    unseen_spec.copies_were_seen(rows, verdicts, shown_in(verdicts), words)
  }

  claim unseen_spec.lines_were_seen(rows, verdicts)
}

proof fn doubt_shows_the_same(before: [Verdict], after: [Verdict], width: Size) {
  require every column: Int {
    (after.get(column) == :empty) == (before.get(column) == :empty)
  }

  claim range_list(0, width).filter(column => after.get(column) != :empty)
    == range_list(0, width).filter(column => before.get(column) != :empty)

  if width > 0 { doubt_shows_the_same(before, after, width - 1) }
}

// The list has the last letter of each run that nobody typed, and that ends by `limit`.
spec fn has_run_ends(
  unseen: [Int],
  length: Int,
  limit: Int,
  rows: [Row],
  verdicts: [Verdict],
  shown: [Int],
) -> Bool {
  every end in 0..=limit {
    every start in 0..end {
      if is_unseen_run(start, end, length, rows, verdicts, shown) { unseen.has(shown[end - 1]) }
    }
  }
}

proof fn doubt_leaves_seen_runs(unseen: [Int], rows: [Row], before: [Verdict], after: [Verdict]) {
  require only_adds_doubt(before, after) and shown_in(after) == shown_in(before)
  require every column in unseen { after.get(column) == :doubtful }
  require every length in 1..=3 {
    has_run_ends(unseen, length, shown_in(before).size, rows, before, shown_in(before))
  }

  claim unseen_spec.runs_were_seen(rows, after)

  spec shown = shown_in(before)
  prove every length in 1..=3 {
    every end in 0..=shown.size {
      every start in 0..end {
        if is_unseen_run(start, end, length, rows, after, shown) {
          is_unseen_run(start, end, length, rows, before, shown) and not unseen.has(shown[end - 1])
        }
      }
    }
  }
}

spec fn are_unseen(columns: [Int], rows: [Row], verdicts: [Verdict]) -> Bool {
  every column in columns { is_unseen(column, rows, verdicts) }
}
