// Taking a visitor's reading, or refusing it.
part of board

pub fn Board.submit(edit self, id: Int, reader: Reader, typed: Str) -> Receipt {
  claim fails == ((old self).refusal(id, reader, typed) is not none)
  claim if fails { identical(self, old self) }

  // No stone takes two readings that were handed in under one name, whatever has changed since.
  claim if succeeds {
    every earlier in (old @stones)[id].readings {
      not same_reader(earlier.handed_in_under(), reader)
    }
  }

  // The reading is kept exactly as it was typed, and no other reading is touched.
  claim if succeeds {
    result.id == id
      and result.reader == reader
      and @stones[id].readings == (old @stones)[id].readings + [Reading { reader, typed }]
  }

  claim every other, stone in old @stones { other == id or @stones.get(other) == stone }
  claim every other, stone in old @stones { @stones.get(other)?.closures == stone.closures }

  if @refusal(id, reader, typed) is some(refusal) { fail refusal }
  @stones[id].readings.push(Reading { reader, typed })
  Receipt { id, reader }
}

pub fn Board.refusal(self, id: Int, reader: Reader, typed: Str) -> VisitorRefusal? {
  // Any new reader's reading is taken, if it has a mark in it and isn't too long.
  claim (result is none)
    == (@stones.get(id) is some(stone)
      and not reader.identity().is_empty()
      and reader.name.char_count() <= 40
      and stone.readings.all(reading => not same_reader(reading.reader, reader))
      and stone.readings.all(reading => not same_reader(reading.handed_in_under(), reader))
      and typed.char_count() <= 1000
      and not marks.parse(typed).is_empty())

  if not @stones.has(id) { return :stone_is_gone }
  if not reader.has_name() { return :no_name }
  if reader.name.char_count() > longest_name { return :long_name }
  if @has_read_under_either_name(id, reader) { return :already_read }
  if typed.char_count() > longest_reading { return :long_reading }
  if marks.parse(typed).is_empty() { :nothing_typed } else { none }
}

// The name that a reading was handed in under still counts once the keeper has changed it, since
// its reader may well give it again.
pub fn Board.has_read_under_either_name(self, id: Int, reader: Reader) -> Bool {
  stone = @stones.get(id) else return false
  @has_read_under_current_name(id, reader)
    or stone.readings.any(reading => reading.handed_in_under().is_same_as(reader))
}

fn Board.has_read_under_current_name(self, id: Int, reader: Reader) -> Bool {
  stone = @stones.get(id) else return false
  stone.readings.any(reading => reading.reader.is_same_as(reader))
}
