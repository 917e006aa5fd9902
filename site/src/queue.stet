// Chooses the stone that a visitor is sent to.
import ./board { Card }

// A stone that this many people haven't settled shouldn't hold up the rest.
const readers_to_move_on = 6

// A dispute comes first, then a stone that's waiting for its second reader, then an unread one.
pub fn next(cards: [Card]) -> Card? {
  claim (result is none) == cards.all(card => card.stage is :agreed | :closed_with_gaps)
  claim if result is some(card) {
    card.stage is :unread | :read_once | :disputed and cards.has(card)
  }

  cards
    .filter(card => card.stage is not :agreed | :closed_with_gaps)
    .min_by(card => (urgency(card), card.readers))
}

fn urgency(card: Card) -> Int {
  match card.stage {
    :disputed if not card.places.is_empty() and card.readers < readers_to_move_on => 0
    :read_once => 1
    :unread => 2
    else => 3
  }
}
