// What a visitor may see once they have handed in a reading.
part of board

// Only `Board.submit` can make a receipt.
pub type Receipt { pub readonly id: Int, pub readonly reader: Reader }

// The difference that one person's reading makes. It can lose letters as well as gain them.
pub data Contribution { stage_without: Stage, letters_gained: Int }

// The name that's now on a receipt's reading, since the keeper may have changed it in another tab.
// An old board may have two that were handed in under one name, and then it's the later.
pub fn Board.current_name(self, receipt: Receipt) -> Reader? {
  claim (result is not none) == @was_handed_in(receipt)

  stone = try @stones.get(receipt.id)
  stone.readings.last_where(reading => reading.handed_in_under().is_same_as(receipt.reader))?.reader
}

spec fn Board.was_handed_in(self, receipt: Receipt) -> Bool {
  @stones.get(receipt.id) is some(stone)
    and stone.readings.any(reading => same_reader(reading.handed_in_under(), receipt.reader))
}

pub fn Board.readings(self, receipt: Receipt) -> List<Reading>? {
  // A visitor gets a stone's readings only once their own is among them.
  claim if result is some(readings) {
    readings == @stones[receipt.id].readings
      and readings.any(reading => same_reader(reading.handed_in_under(), receipt.reader))
  }

  claim (result is not none) == @was_handed_in(receipt)

  if @current_name(receipt) is not none { @stones[receipt.id].readings } else { none }
}

pub fn Board.contribution(self, receipt: Receipt) -> Contribution? {
  claim (result is not none) == @was_handed_in(receipt)

  // The name comes from their reading, so it finds that one exactly, with no need for `is_same_as`.
  (theirs, readings) = (try @current_name(receipt), try @readings(receipt))
  without = study.of(readings.filter(reading => reading.reader != theirs))
  Contribution {
    stage_without: closures.stage_of(without, @stones[receipt.id].closures),
    letters_gained: study.of(readings).agreed_letters() - without.agreed_letters(),
  }
}
