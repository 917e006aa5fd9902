part of board

// A place is closed just if it was, and so is a flag once it has the new name.
pub proof fn renaming_keeps_what_is_closed(
  change: Renaming,
  readings: [Reading],
  before: [Closure],
  now: [Closure],
  flag: Flag,
  renamed_flag: Flag,
) {
  require has_different_readers(readings) and not has_both_names(readings, change)
  require now.size == before.size
    and every i, closure in before { change.is_made_in_closure(now[i], closure) }
  require change.is_made_in_flag(renamed_flag, flag)

  claim every doubt: Doubt {
    closures.is_closed(:letters(doubt), now) == closures.is_closed(:letters(doubt), before)
  }

  claim if closures.is_closed(:dates(flag), before) {
    closures.is_closed(:dates(renamed_flag), now)
  }

  // Only a backup that was edited by hand can have a closure in the name of nobody on its stone.
  spec are_theirs = is_from(flag, readings) and every closure in before {
    if closure.subject is :flag(seen) { is_from(seen, readings) }
  }

  claim if are_theirs and closures.is_closed(:dates(renamed_flag), now) {
    closures.is_closed(:dates(flag), before)
  }
}

spec fn is_from(flag: Flag, readings: [Reading]) -> Bool {
  flag.reader is none or any reading in readings { flag.reader == reading.reader.name }
}
