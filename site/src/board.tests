import ./helpers { keepers_key }

const ada = Reader { name: "Ada" }
const ben = Reader { name: "Ben" }

// Returns a board with stones 1 and 2 on it.
fn two_stones() -> Board {
  var board = Board()
  for plot in ["A1", "A2"] {
    _ = board.add(Label { plot, whereabouts: "", shape: :round })
  }

  board
}

test "a receipt opens its own stone, and no other" {
  var board = two_stones()
  _ = board.submit(2, ben, "Mary")
  _ = board.submit(2, ada, "Mary")
  _ = board.submit(1, ben, " Ann,  1843 ")
  receipt = board.submit(1, ada, "ann")
  expect board.readings(receipt)?.map(reading => reading.typed) == [" Ann,  1843 ", "ann"]
  expect two_stones().readings(receipt) is none
}

test "a reading needs a new name and something typed" {
  var board = two_stones()
  _ = board.submit(1, ada, "…")
  expect board.submit(1, Reader { name: " ADA." }, "Ann") fails VisitorRefusal.already_read
  expect board.submit(1, Reader { name: " - " }, "Ann") fails VisitorRefusal.no_name
  expect board.submit(1, Reader { name: "é".repeat(41) }, "Ann") fails VisitorRefusal.long_name
  expect board.submit(1, ben, " , \n") fails VisitorRefusal.nothing_typed
  expect board.submit(1, ben, "é".repeat(1001)) fails VisitorRefusal.long_reading
  expect board.submit(3, ben, "Ann") fails VisitorRefusal.stone_is_gone
  expect board.refusal(1, Reader { name: "é".repeat(40) }, "é".repeat(1000)) is none
}

fn card_after(readings: [Reading]) -> Card {
  card_for(1, Stone { label: Label { plot: "A1", whereabouts: "", shape: :round }, readings })
}

test "a card points to the doubtful places, but not to those that are lost" {
  expect card_after(helpers.readings(["A?N"])).places.is_empty()
  card = card_after(helpers.readings(["A?N OF ?", "ANN OF ?", "A?N OF ?"]))
  expect card.places.map(place => place.description()) == ["Line 1, word 1, letter 2"]
  expect (card.stage, card.readers, card.agreed_percent) == (:disputed, 3, 66)
}

test "a card is the same whichever letters the readers typed" (picks: List<List<u8>>) {
  readings = helpers.generated_readings(picks)
  disguised = readings.map(it => Reading {
    ..it,
    typed: it.typed.replace("A", "Z").replace("B", "3").replace("8", "C"),
  })

  expect card_after(readings) == card_after(disguised)
}

test "a saved board in which someone read a stone twice isn't loaded" {
  var board = two_stones()
  _ = board.submit(1, ada, "Ann")
  _ = board.submit(1, ben, "Ann")
  expect json.try_decode<Board>(json.encode(board)) == board
  expect json.try_decode<Board>(json.encode(board).replace("Ben", "ADA")) is none
}

const no_such_day =
  Subject.flag(study.Flag { reader: "Ada", text: "There was no 30 February 1839." })

// Ada's reading of each stone has a day that never was.
fn two_flagged_stones() -> Board {
  var board = two_stones()
  for id in [1, 2] { _ = board.submit(id, ada, "died 30 Feb 1839") }
  board
}

fn notes_on(board: Board, id: Int) -> List<Text> {
  board.stones[id].closures.map(closure => "{closure.note}")
}

test "a note of 200 characters is taken, and one of 201 closes nothing" {
  var board = two_flagged_stones()
  expect board.close(
    keepers_key(),
    1,
    no_such_day,
    helpers.day,
    "é".repeat(201),
  ) fails KeeperRefusal.long_note
  expect board == two_flagged_stones()
  board.close(keepers_key(), 1, no_such_day, helpers.day, "é".repeat(200))
  expect notes_on(board, 1) == ["é".repeat(200)] and notes_on(board, 2) == []
}

test "only what's open on a stone now can be closed" {
  key = keepers_key()
  var board = two_flagged_stones()
  board.close(key, 1, no_such_day, helpers.day, "First")
  expect board.close(key, 1, no_such_day, helpers.day, "Second") fails KeeperRefusal.already_closed
  _ = board.submit(2, ben, "died 30 Feb 1839")
  expect board.close(key, 2, no_such_day, helpers.day, "") fails KeeperRefusal.has_changed
  expect board.close(key, 3, no_such_day, helpers.day, "") fails KeeperRefusal.stone_is_gone
  expect notes_on(board, 1) == ["First"] and notes_on(board, 2) == []
}

test "reopening leaves the board as it was before, and other stones' closures alone" {
  key = keepers_key()
  var board = two_flagged_stones()
  for id in [1, 2] { board.close(key, id, no_such_day, helpers.day, "So carved.") }
  board.reopen(key, 1, no_such_day)
  expect notes_on(board, 1) == [] and notes_on(board, 2) == ["So carved."]
  for id in [2, 3] { board.reopen(key, id, no_such_day) }
  expect board == two_flagged_stones()
}

test "closures outlast an edit of the card and a save, and go with their stone" {
  key = keepers_key()
  var board = two_flagged_stones()
  board.close(key, 2, no_such_day, helpers.day, "So carved.")
  label = Label { plot: "E1", whereabouts: "By the gate", shape: :square }
  board.save_label(key, 2, label)
  expect notes_on(board, 2) == ["So carved."]
  expect json.try_decode<Board>(json.encode(board)) == board
  expect json.try_decode<Board>(json.encode(board).replace("So carved.", "x".repeat(201))) is none

  board.remove(key, [2])
  board.save_label(key, none, label)
  expect not json.encode(board).contains("So carved.")
}

test "a board that was saved before there were closures opens as it was, with none" {
  saved = `{"stones":[[2,{"label":{"plot":"A2","whereabouts":"","shape":"round","is_invented":false},"readings":[{"reader":{"name":"Ada"},"typed":"died 30 Feb 1839","is_set_aside":false}]}]],"next_id":3}`
  var board = two_flagged_stones()
  board.remove(keepers_key(), [1])
  expect json.try_decode<Board>(saved) == board
  expect json.try_decode<Board>(saved.replace(`"next_id":3`, `"next_id":2`)) is none
}

fn rename(edit board: Board, from: Str, to: Str) -> Int {
  board.rename(keepers_key(), Renaming { from: Reader { name: from }, to: Reader { name: to } })
}

fn names_on(board: Board, id: Int) -> List<Text> {
  board.stones[id].readings.map(reading => reading.reader.name)
}

test "a name changes on every stone, however it was spelled and even if it's set aside" {
  var board = two_stones()
  for (id, name) in [(1, "Ben"), (1, "Ada"), (2, "ada."), (2, "Adam")] {
    _ = board.submit(id, Reader { name }, "Ann")
  }

  board.set_aside(keepers_key(), 2, Reader { name: "ada." }, true)
  expect rename(edit board, "Ada", "Ada Vane") == 2
  expect names_on(board, 1) == ["Ben", "Ada Vane"] and names_on(board, 2) == ["Ada Vane", "Adam"]
  expect board.stones[2].readings.map(reading => reading.is_set_aside) == [true, false]
  expect json.try_decode<Board>(json.encode(board)) == board
}

test "a name that can't be used changes nothing" {
  var board = two_flagged_stones()
  for name in ["", " ", "?!", "__"] {
    expect rename(edit board, "Ada", name) fails KeeperRefusal.no_name
  }

  expect rename(edit board, "Ada", "é".repeat(41)) fails KeeperRefusal.long_name
  expect rename(edit board, "Ben", "Cy") fails KeeperRefusal.name_is_gone
  expect board == two_flagged_stones()
  expect rename(edit board, "Ada", "é".repeat(40)) == 2
}

test "two names that have read one stone can't become one, even if a reading is set aside" {
  var board = two_flagged_stones()
  _ = board.submit(2, ben, "Ann")
  if each(false, true) { board.set_aside(keepers_key(), 2, each(ada, ben), true) }
  before = copy board
  expect rename(edit board, "Ada", "BEN.") fails KeeperRefusal.read_by_both("A2")
  expect rename(edit board, "Ben", "Ada") fails KeeperRefusal.read_by_both("A2")
  expect board == before
  expect rename(edit board, "Ada", "ADA") == 2
}

test "a closure that no longer applies takes the new name, and applies again under it" {
  key = keepers_key()
  var board = two_flagged_stones()
  board.close(key, 1, no_such_day, helpers.day, "Ask Ada.")
  board.set_aside(key, 1, ada, true)
  _ = rename(edit board, "Ada", "Ben")
  board.set_aside(key, 1, ben, false)
  expect board.records(key).map(it => closures.still_open(it.study, it.closures).size) == [0, 1]
  expect notes_on(board, 1) == ["Ask Ada."]
}

test "a board that was saved before names could change opens as it was, and one can be changed" {
  saved = `{"stones":[[2,{"label":{"plot":"A2","whereabouts":"","shape":"round","is_invented":false},"readings":[{"reader":{"name":"Ada"},"typed":"died 30 Feb 1839","is_set_aside":false}],"closures":[{"subject":{"flag":{"reader":"Ada","text":"There was no 30 February 1839."}},"date":"2027-01-09","note":"So carved."}]}]],"next_id":3}`
  var board = two_flagged_stones()
  board.remove(keepers_key(), [1])
  board.close(keepers_key(), 2, no_such_day, helpers.day, "So carved.")
  var opened = json.try_decode<Board>(saved) else panic("it's a board")
  expect opened == board
  expect rename(edit opened, "Ada", "Ben") == 1
}

test "a board that already has two readings handed in under one name opens as it was" {
  saved = `{"stones":[[1,{"label":{"plot":"A7","whereabouts":"","shape":"round","is_invented":false},"readings":[{"reader":{"name":"Ben Okri"},"typed":"Samuel","is_set_aside":false,"first_reader":{"name":"Ben"}},{"reader":{"name":"Ben"},"typed":"Samuel","is_set_aside":false}],"closures":[]}]],"next_id":2}`
  var board = json.try_decode<Board>(saved) else panic("it's a board")
  expect names_on(board, 1) == ["Ben Okri", "Ben"] and board.cards()[0].stage == :agreed
  expect rename(edit board, "Ben", "Ben Lee") == 1
  expect board.submit(1, ben, "Samuel") fails VisitorRefusal.already_read
  expect rename(edit board, "Ben", "Cy") fails KeeperRefusal.name_is_gone
}
