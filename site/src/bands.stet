// Cuts the alignment into bands that fit on a screen, with one for each line of the stone.
import ./study { Study }

// A long line goes on in a second band.
const widest_band = 26

pub data Slot { key column: Int, begins_word: Bool }
pub data Band { line: Int, slots: List<Slot> }

// The columns that were dropped as slips are here too, so that every mark can be accounted for.
pub fn of(study: Study) -> List<Band> {
  gaps = Map.of(study.spots, spot => (spot.column, spot.gap))
  var bands = List<Band>(), line = 0
  for column in 0..study.collation.verdicts.size {
    gap = gaps.get(column) else :joined
    if gap == :new_line { line += 1 }
    is_continued =
      bands.last() is some(last) and last.line == max(line, 1) and last.slots.size < widest_band
    if not is_continued { bands.push(Band { line: max(line, 1), slots: [] }) }
    bands[bands.size - 1].slots.push(Slot { column, begins_word: gap == :space })
  }

  bands
}
