// The tests of saved boards, after the helpers that the tests in board/ share.
import ./helpers { keepers_key }

const ada = Reader { name: "Ada" }
const ben = Reader { name: "Ben" }

// Returns a board with stones 1 and 2 on it.
fn two_stones() -> Board {
  var board = Board()
  for plot in ["A1", "A2"] {
    _ = board.add(Label { plot, whereabouts: "", shape: :round })
  }

  board
}

const no_such_day =
  Subject.flag(study.Flag { reader: "Ada", text: "There was no 30 February 1839." })

// Ada's reading of each stone has a day that never was.
fn two_flagged_stones() -> Board {
  var board = two_stones()
  for id in [1, 2] { _ = board.submit(id, ada, "died 30 Feb 1839") }
  board
}

fn notes_on(board: Board, id: Int) -> List<Text> {
  board.stones[id].closures.map(closure => "{closure.note}")
}

fn rename(edit board: Board, from: Str, to: Str) -> Int {
  board.rename(keepers_key(), Renaming { from: Reader { name: from }, to: Reader { name: to } })
}

fn names_on(board: Board, id: Int) -> List<Text> {
  board.stones[id].readings.map(reading => reading.reader.name)
}

test "a saved board in which someone read a stone twice isn't loaded" {
  var board = two_stones()
  _ = board.submit(1, ada, "Ann")
  _ = board.submit(1, ben, "Ann")
  expect json.try_decode<Board>(json.encode(board)) == board
  expect json.try_decode<Board>(json.encode(board).replace("Ben", "ADA")) is none
}

test "a board that was saved before there were closures opens as it was, with none" {
  saved = `{"stones":[[2,{"label":{"plot":"A2","whereabouts":"","shape":"round","is_invented":false},"readings":[{"reader":{"name":"Ada"},"typed":"died 30 Feb 1839","is_set_aside":false}]}]],"next_id":3}`
  var board = two_flagged_stones()
  board.remove(keepers_key(), [1])
  expect json.try_decode<Board>(saved) == board
  expect json.try_decode<Board>(saved.replace(`"next_id":3`, `"next_id":2`)) is none
}

test "a board that was saved before names could change opens as it was, and one can be changed" {
  saved = `{"stones":[[2,{"label":{"plot":"A2","whereabouts":"","shape":"round","is_invented":false},"readings":[{"reader":{"name":"Ada"},"typed":"died 30 Feb 1839","is_set_aside":false}],"closures":[{"subject":{"flag":{"reader":"Ada","text":"There was no 30 February 1839."}},"date":"2027-01-09","note":"So carved."}]}]],"next_id":3}`
  var board = two_flagged_stones()
  board.remove(keepers_key(), [1])
  board.close(keepers_key(), 2, no_such_day, helpers.day, "So carved.")
  var opened = json.try_decode<Board>(saved) else panic("it's a board")
  expect opened == board
  expect rename(edit opened, "Ada", "Ben") == 1
}

test "a board that already has two readings handed in under one name opens as it was" {
  saved = `{"stones":[[1,{"label":{"plot":"A7","whereabouts":"","shape":"round","is_invented":false},"readings":[{"reader":{"name":"Ben Okri"},"typed":"Samuel","is_set_aside":false,"first_reader":{"name":"Ben"}},{"reader":{"name":"Ben"},"typed":"Samuel","is_set_aside":false}],"closures":[]}]],"next_id":2}`
  var board = json.try_decode<Board>(saved) else panic("it's a board")
  expect names_on(board, 1) == ["Ben Okri", "Ben"] and board.cards()[0].stage == :agreed
  expect rename(edit board, "Ben", "Ben Lee") == 1
  expect board.submit(1, ben, "Samuel") fails VisitorRefusal.already_read
  expect rename(edit board, "Ben", "Cy") fails KeeperRefusal.name_is_gone
}
