// What a visitor may see before handing in a reading.
part of board

// All that a visitor may know of a stone before reading it.
pub data Card {
  key id: Int,
  label: Label,
  stage: Stage,
  readers: Int,
  agreed_percent: Int,
  lines: Int,
  places: List<Place>,
}

pub fn Board.cards(self) -> List<Card> {
  claim result.size == @stones.size
  claim every id, stone in @stones { result.has(card_for(id, stone)) }
  claim every card in result {
    @stones.get(card.id) is some(stone) and card == card_for(card.id, stone)
  }

  @stones.map((id, stone) => card_for(id, stone))
}

fn card_for(id: Int, stone: Stone) -> Card {
  spec studied = study.of(stone.readings)
  spec outline = doubts.outline_of(studied.spots)

  // This is all that a card holds, and none of it is a letter, a name or a note. A new field has to
  // be accounted for here.
  claim result == Card {
    id,
    label: stone.label,
    stage: closures.stage_of(studied, stone.closures),
    readers: stone.readings.count(reading => not reading.is_set_aside),
    agreed_percent: result.agreed_percent,
    lines: outline.count(tile => tile.gap == :new_line),
    places: studied.doubts
      .filter(
        doubt => doubt.kind != :lost and not closures.is_closed(:letters(doubt), stone.closures)
      )
      .map(doubt => doubt.place),
  }

  claim result.agreed_percent
    == if outline.is_empty() {
      0
    } else {
      outline.count(tile => tile.is_agreed) * 100 / outline.size
    }

  claim result.stage != :closed_with_gaps or result.places.is_empty()
  claim every place in result.places {
    any site in places.find(outline) { site.place == place }
  }

  // The next visitor is sent to each doubtful letter of a disputed stone, unless it's lost or
  // the keeper has closed its place.
  claim every at, spot in studied.spots {
    if studied.stage == :disputed
        and spot.status is not :agreed(_)
        and not doubts.is_lost(studied.collation, spot) {
      (any place in result.places { places.points_to(place, outline, at) })
        or any doubt in studied.doubts {
          places.points_to(doubt.place, outline, at)
            and closures.is_closed(:letters(doubt), stone.closures)
        }
    }
  }

  found = study.of(stone.readings)
  Card {
    id,
    label: stone.label,
    stage: closures.stage_of(found, stone.closures),
    readers: found.collation.rows.size,
    agreed_percent: found.agreed_percent(),
    lines: found.spots.count(spot => spot.gap == :new_line),
    places: places_to_visit(found.doubts, stone.closures),
  }
}

fn places_to_visit(found: [Doubt], closed: [Closure]) -> List<Place> {
  claim every doubt in found {
    doubt.kind == :lost or closures.is_closed(:letters(doubt), closed) or result.has(doubt.place)
  }

  found
    .filter(doubt => doubt.kind != :lost and not closures.is_closed(:letters(doubt), closed))
    .map(doubt => doubt.place)
}
