// Adding a closure to a stone, and deleting one. `closures` says what a closure covers.
part of board

// `subject` is what the keeper saw. Another tab may have changed the stone since.
pub fn Board.close(edit self, _key: Key, id: Int, subject: Subject, date: time.Date, note: Str) {
  claim succeeds
    == ((old @stones).get(id) is some(stone)
      and note.char_count() <= 200
      and closures.subjects_in(study.of(stone.readings)).has(subject)
      and stone.closures.all(closure => closure.subject != subject))
  claim if fails { identical(self, old self) }
  claim if succeeds {
    @stones[id].closures == (old @stones)[id].closures + [Closure { subject, date, note }]
  }

  // No reading changes, so neither does anything that's worked out from them.
  claim only_closures_differ(@stones, old @stones, id)

  stone = @stones.get(id) else fail KeeperRefusal.stone_is_gone
  if not closures.subjects_in(study.of(stone.readings)).has(subject) {
    fail KeeperRefusal.has_changed
  }

  if stone.closures.any(closure => closure.subject == subject) { fail KeeperRefusal.already_closed }
  closure = Closure { subject, date, note: Note.of(note) else fail KeeperRefusal.long_note }
  @stones[id].closures.push(closure)
}

// Deletes a closure, whether or not it still applies.
pub fn Board.reopen(edit self, _key: Key, id: Int, subject: Subject) {
  claim if (old @stones).get(id) is some(stone) {
    @stones[id].closures == stone.closures.filter(closure => closure.subject != subject)
  }

  claim only_closures_differ(@stones, old @stones, id)

  if @stones.has(id) {
    @stones[id].closures.retain(closure => closure.subject != subject)
  }
}

spec fn only_closures_differ(now: Map<Int, Stone>, before: Map<Int, Stone>, id: Int) -> Bool {
  now.size == before.size and every other, stone in before {
    now.get(other) is some(it)
      and it.label == stone.label
      and it.readings == stone.readings
      and (other == id or it.closures == stone.closures)
  }
}
