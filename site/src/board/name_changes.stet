// Changing a reader's name on the whole board. `renaming` does it to one reading or closure.
part of board

// Changes a reader's name on every stone, and returns how many readings they have.
pub fn Board.rename(edit self, _key: Key, change: Renaming) -> Int {
  spec theirs = (old self).readings_by(change.from)
  claim succeeds
    == (not change.to.identity().is_empty()
      and change.to.name.char_count() <= 40
      and theirs > 0
      and every _, stone in old @stones { not has_both_names(stone.readings, change) })

  // The name changes on all of their readings, or on none.
  claim if fails { identical(self, old self) } else { result == theirs }
  claim @stones.size == (old @stones).size
  claim if succeeds {
    every id, stone in old @stones {
      @stones.get(id) is some(now) and only_the_name_differs(now, stone, change)
    }
  }

  if not change.to.has_name() { fail KeeperRefusal.no_name }
  if change.to.name.char_count() > longest_name { fail KeeperRefusal.long_name }
  count = @readings_by(change.from)
  if count == 0 { fail KeeperRefusal.name_is_gone }

  var stones = Map<Int, Stone>()
  for id, stone in @stones {
    invariant stones.size + _rest.size() == @stones.size
    invariant every done, now in stones {
      @stones.has(done) and not _rest.has(done) and has_different_readers(now.readings)
    }

    invariant every done, before in @stones {
      _rest.has(done)
        or (not has_both_names(before.readings, change)
          and stones.get(done) is some(now)
          and only_the_name_differs(now, before, change))
    }

    if clashes(stone.readings, change) { fail KeeperRefusal.read_by_both(stone.label.plot) }
    stones[id] = renamed(stone, change)
  }

  @stones = stones
  count
}

// Nobody has two readings of one stone, so it's enough to count their stones.
fn Board.readings_by(self, reader: Reader) -> Int {
  claim (result > 0) == any id, _ in @stones { @has_read_under_current_name(id, reader) }

  @stones.keys().count(id => @has_read_under_current_name(id, reader))
}

fn clashes(readings: [Reading], change: Renaming) -> Bool {
  claim if has_different_readers(readings) { result == has_both_names(readings, change) }

  not change.is_for(change.to)
    and readings.any(reading => change.is_for(reading.reader))
    and readings.any(reading => reading.reader.is_same_as(change.to))
}

spec fn has_both_names(readings: [Reading], change: Renaming) -> Bool {
  any i, a in readings {
    any j, b in readings {
      i != j and same_reader(a.reader, change.from) and same_reader(b.reader, change.to)
    }
  }
}

spec fn only_the_name_differs(now: Stone, before: Stone, change: Renaming) -> Bool {
  opaque

  now.label == before.label
    and now.readings.size == before.readings.size
    and (every i, reading in before.readings {
      change.is_made_in_reading(now.readings[i], reading)
    })
    and now.closures.size == before.closures.size
    and every i, closure in before.closures { change.is_made_in_closure(now.closures[i], closure) }
}

fn renamed(stone: Stone, change: Renaming) -> Stone {
  proved require has_different_readers(stone.readings)
    and not has_both_names(stone.readings, change)
  claim only_the_name_differs(result, stone, change) and has_different_readers(result.readings)

  Stone {
    ..stone,
    readings: stone.readings.map(reading => change.reading(reading)),
    closures: stone.closures.map(closure => change.closure(closure)),
  }
}
