// What the keeper sees of a stone, and setting its readings aside.
part of board

// All that the keeper may know of a stone.
pub data Record {
  key id: Int,
  label: Label,
  readings: List<Reading>,
  closures: List<Closure>,
  study: Study,
}

pub fn Record.stage(self) -> Stage { closures.stage_of(@study, @closures) }

pub fn Board.record(self, _key: Key, id: Int) -> Record? {
  claim (result is none) == not @stones.has(id)
  claim if result is some(record) {
    record.id == id
      and record.readings == @stones[id].readings
      and record.closures == @stones[id].closures
      and record.study == study.of(record.readings)
  }

  stone = try @stones.get(id)
  Record {
    id,
    label: stone.label,
    readings: stone.readings,
    closures: stone.closures,
    study: study.of(stone.readings),
  }
}

pub fn Board.records(self, key: Key) -> List<Record> {
  // The keeper gets every stone.
  claim every id, _ in @stones {
    any record in result { @record(key, id) == record }
  }

  @stones.keys().filter_map(id => @record(key, id))
}

// The keeper can stop a reading from counting, as when it's of the wrong stone, but can't edit it.
// `reader` is copied from the record and never typed, so it's compared exactly. If another tab has
// changed it since, even just its capitals, nothing happens.
pub fn Board.set_aside(edit self, _key: Key, id: Int, reader: Reader, is_set_aside: Bool) {
  claim every other, stone in old @stones {
    @stones.get(other) is some(now) and has_same_words(now.readings, stone.readings)
  }

  claim every other, stone in old @stones { @stones.get(other)?.closures == stone.closures }

  // It changes whether that one reading counts, and no other.
  claim every other, stone in old @stones {
    every i, reading in stone.readings {
      @stones[other].readings[i].is_set_aside
        == if other == id and reading.reader == reader {
          is_set_aside
        } else {
          reading.is_set_aside
        }
    }
  }

  stone = @stones.get(id) else return
  index = stone.readings.find_where(reading => reading.reader == reader) else return
  @stones[id].readings[index].is_set_aside = is_set_aside
}

spec fn has_same_words(a: [Reading], b: [Reading]) -> Bool {
  a.size == b.size and every i in 0..a.size {
    a[i].reader == b[i].reader
      and a[i].handed_in_under() == b[i].handed_in_under()
      and a[i].typed == b[i].typed
  }
}
