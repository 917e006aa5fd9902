import ./invented

test "every invented stone has a carving that fits inside its border" {
  for card in invented.first_board().cards() {
    carving = carving_at(card.label.plot) else panic("{card.label.plot} has no carving")
    expect carving.set_out().all(line => line.left >= 57.0 and line.baseline < 470.0)
    expect card.stage == :unread or card.lines == carving.lines.size
  }
}
