import ../helpers { keepers_key }

test "a name changes on every stone, however it was spelled and even if it's set aside" {
  var board = two_stones()
  for (id, name) in [(1, "Ben"), (1, "Ada"), (2, "ada."), (2, "Adam")] {
    _ = board.submit(id, Reader { name }, "Ann")
  }

  board.set_aside(keepers_key(), 2, Reader { name: "ada." }, true)
  expect rename(edit board, "Ada", "Ada Vane") == 2
  expect names_on(board, 1) == ["Ben", "Ada Vane"] and names_on(board, 2) == ["Ada Vane", "Adam"]
  expect board.stones[2].readings.map(reading => reading.is_set_aside) == [true, false]
  expect json.try_decode<Board>(json.encode(board)) == board
}

test "a name that can't be used changes nothing" {
  var board = two_flagged_stones()
  for name in ["", " ", "?!", "__"] {
    expect rename(edit board, "Ada", name) fails KeeperRefusal.no_name
  }

  expect rename(edit board, "Ada", "é".repeat(41)) fails KeeperRefusal.long_name
  expect rename(edit board, "Ben", "Cy") fails KeeperRefusal.name_is_gone
  expect board == two_flagged_stones()
  expect rename(edit board, "Ada", "é".repeat(40)) == 2
}

test "two names that have read one stone can't become one, even if a reading is set aside" {
  var board = two_flagged_stones()
  _ = board.submit(2, ben, "Ann")
  if each(false, true) { board.set_aside(keepers_key(), 2, each(ada, ben), true) }
  before = copy board
  expect rename(edit board, "Ada", "BEN.") fails KeeperRefusal.read_by_both("A2")
  expect rename(edit board, "Ben", "Ada") fails KeeperRefusal.read_by_both("A2")
  expect board == before
  expect rename(edit board, "Ada", "ADA") == 2
}

test "a closure that no longer applies takes the new name, and applies again under it" {
  key = keepers_key()
  var board = two_flagged_stones()
  board.close(key, 1, no_such_day, helpers.day, "Ask Ada.")
  board.set_aside(key, 1, ada, true)
  _ = rename(edit board, "Ada", "Ben")
  board.set_aside(key, 1, ben, false)
  expect board.records(key).map(it => closures.still_open(it.study, it.closures).size) == [0, 1]
  expect notes_on(board, 1) == ["Ask Ada."]
}
