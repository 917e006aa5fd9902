import ../helpers { keepers_key }

test "a note of 200 characters is taken, and one of 201 closes nothing" {
  var board = two_flagged_stones()
  expect board.close(
    keepers_key(),
    1,
    no_such_day,
    helpers.day,
    "é".repeat(201),
  ) fails KeeperRefusal.long_note
  expect board == two_flagged_stones()
  board.close(keepers_key(), 1, no_such_day, helpers.day, "é".repeat(200))
  expect notes_on(board, 1) == ["é".repeat(200)] and notes_on(board, 2) == []
}

test "only what's open on a stone now can be closed" {
  key = keepers_key()
  var board = two_flagged_stones()
  board.close(key, 1, no_such_day, helpers.day, "First")
  expect board.close(key, 1, no_such_day, helpers.day, "Second") fails KeeperRefusal.already_closed
  _ = board.submit(2, ben, "died 30 Feb 1839")
  expect board.close(key, 2, no_such_day, helpers.day, "") fails KeeperRefusal.has_changed
  expect board.close(key, 3, no_such_day, helpers.day, "") fails KeeperRefusal.stone_is_gone
  expect notes_on(board, 1) == ["First"] and notes_on(board, 2) == []
}

test "reopening leaves the board as it was before, and other stones' closures alone" {
  key = keepers_key()
  var board = two_flagged_stones()
  for id in [1, 2] { board.close(key, id, no_such_day, helpers.day, "So carved.") }
  board.reopen(key, 1, no_such_day)
  expect notes_on(board, 1) == [] and notes_on(board, 2) == ["So carved."]
  for id in [2, 3] { board.reopen(key, id, no_such_day) }
  expect board == two_flagged_stones()
}

test "closures outlast an edit of the card and a save, and go with their stone" {
  key = keepers_key()
  var board = two_flagged_stones()
  board.close(key, 2, no_such_day, helpers.day, "So carved.")
  label = Label { plot: "E1", whereabouts: "By the gate", shape: :square }
  board.save_label(key, 2, label)
  expect notes_on(board, 2) == ["So carved."]
  expect json.try_decode<Board>(json.encode(board)) == board
  expect json.try_decode<Board>(json.encode(board).replace("So carved.", "x".repeat(201))) is none

  board.remove(key, [2])
  board.save_label(key, none, label)
  expect not json.encode(board).contains("So carved.")
}
