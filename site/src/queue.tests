import ./invented

// Takes cards until there are none to take, and returns their plots.
fn order(take cards: List<Card>) -> List<Text> {
  var plots = List<Text>()
  loop {
    card = next(cards) else return plots
    plots.push(card.label.plot)
    cards.retain(other => other.id != card.id)
  }
}

test "disputes come first, those with the fewest readers before the others" {
  expect order(invented.first_board().cards()) == ["A3", "D2", "C1", "B2", "C8", "A7", "C4"]
}

test "a dispute that more readers are unlikely to settle goes to the back" {
  var cards = invented.first_board().cards()
  cards[0].readers = 6
  cards[8].places = []
  expect order(cards) == ["C1", "B2", "C8", "A7", "C4", "D2", "A3"]
}

test "a stone that's closed with gaps is never offered" {
  var cards = invented.first_board().cards()
  cards[0].stage = :closed_with_gaps
  expect order(cards) == ["D2", "C1", "B2", "C8", "A7", "C4"]
}
