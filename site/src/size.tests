// The page at the size of a real cemetery.
import json
import test_tabs { css, open_tab }
import ./board { Board, Label }
import ./closures
import ./helpers { keepers_key }
import ./reading { Reader }
import ./steps { close, eliza, hand_in, open_desk, open_record, read_stone, rename, take_card }

with test_tabs

fn cemetery(stones: Int) -> Board {
  var board = Board()
  for number in 1..=stones {
    id = board.add(Label { plot: "P{number}", whereabouts: "", shape: :round })
    text = "{eliza}\nAlso {number} of her children, who died in infancy. Not lost but gone before."
    _ = board.submit(id, Reader { name: "Ada" }, text)
    _ = board.submit(id, Reader { name: "Ben" }, text.replace("Josiah", "Jo…"))
    _ = board.submit(id, Reader { name: "Cy" }, text.replace("Josiah", "Joshua"))
  }

  board
}

test "a reading can be handed in on a board of 300 stones" {
  set_time_limit(120s)
  tab = open_tab("/")
  tab.store(:unsent, "board", json.encode(cemetery(300)))
  take_card(tab, "P150")
  hand_in(tab, "Di", eliza)
  tab.click("Finish and hand over")
  open_desk(tab)
  expect tab.texts(css(".summary")) == ["1 of 300 stones agreed, from 901 readings"]
}

test "the longest readings are aligned" {
  set_time_limit(120s)
  tab = open_tab("/")
  for name in ["Ada", "Ben", "Cy"] {
    take_card(tab, "A7")
    hand_in(tab, name, "ABCDEFGHIJ".repeat(100))
    expect tab.count(css(".yours td")) == 1000
    tab.click("Finish and hand over")
  }
}

test "the longest run of one letter is judged" {
  set_time_limit(120s)
  tab = open_tab("/")
  half = "A".repeat(500)
  read_stone(tab, "A7", "Ada", half + half)
  read_stone(tab, "A7", "Ben", half + "...")
  take_card(tab, "A7")
  hand_in(tab, "Cy", "..." + half)
  expect tab.count(css(".lines mark")) == 500
}

// Closes all that can be closed but the very first, with the longest notes.
fn nearly_closed(take board: Board) -> Board {
  key = keepers_key()
  for number, record in board.records(key) {
    for subject in closures.subjects_in(record.study)[if number == 0 { 1 } else { 0 }..] {
      board.close(key, record.id, subject, helpers.day, "é".repeat(200))
    }
  }

  board
}

test "a survey of 300 stones can be finished" {
  set_time_limit(120s)
  tab = open_tab("/")
  tab.store(:unsent, "board", json.encode(nearly_closed(cemetery(300))))
  open_record(tab, "P1")
  close(tab, "Line 3, word 3, letters 4–7")
  tab.click("Back to the desk")
  expect tab.texts(css(".summary"))
    == ["0 of 300 stones agreed, 300 closed with gaps, from 900 readings"]
  expect tab.is_visible("Nothing needs another look.")
}

test "a name can be changed on 300 stones, which stay closed" {
  set_time_limit(120s)
  tab = open_tab("/")
  tab.store(:unsent, "board", json.encode(nearly_closed(cemetery(300))))
  open_record(tab, "P1")
  rename(tab, "Ada", "Z".repeat(40))
  expect tab.is_visible("300 readings were changed.")
  tab.click("Back to the desk")
  expect tab.texts(css(".summary"))
    == ["0 of 300 stones agreed, 299 closed with gaps, from 900 readings"]
}
