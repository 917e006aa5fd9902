// Stones whose places the keeper has closed, as visitors and the desk then find them.
import test_tabs { BrowserTab, css, open_tab, wait }
import ../steps {
  close, close_c1, closed_rows, hand_in, open_desk, open_record, plots_in, read_a7, read_stone,
  take_card, transcriptions,
}

with test_tabs

const tobias = "Here lies\nTobias Wren\nof ...\ndied 4 June 1779\nin the 4?th year\nof his age"

// Goes from the desk or a record to a stone's card, and lists the places that it names.
fn places_on_card(tab: BrowserTab, plot: Str) -> List<Text> {
  tab.click("Lock the desk")
  take_card(tab, plot)
  named = tab.texts(css(".places li"))
  expect tab.count(css(".chalk")) == named.size
  tab.click("Put the card back")
  named
}

test "a stone is closed with gaps once its last place is closed, and its letters stay in doubt" {
  tab = open_tab("/")
  open_record(tab, "C1")
  close(tab, "Line 5, word 3, letter 2")
  expect places_on_card(tab, "C1") == [] and plots_in(tab, "disputed") == ["A3", "C1", "D2"]
  expect tab.count(css(".stage")) == 4 and tab.count(css(".sketch .doubt")) == 5

  open_record(tab, "C1")
  close(tab, "Line 3, word 2")
  expect tab.is_visible("Closed with gaps · Leaning, at the top of the bank")
  tab.click("Back to the desk")
  expect tab.is_visible("Show all 8")
  expect tab.texts(css(".summary"))
    == ["2 of 9 stones agreed, 1 closed with gaps, from 14 readings"]
  expect transcriptions(tab).contains("""
    Closed with gaps, by Idris, Maud, Priya

        HERE LIES
        TOBIAS WREN
        OF […]
        DIED 4 JUNE 1779
        IN THE 4[8/3]TH YEAR
    """)
  tab.type("Search the stones", "closed with gaps")
  wait(1s)
  expect tab.texts(css(".register tbody td"))[3..6] == ["Closed with gaps", "3", "96%"]

  tab.click("Lock the desk")
  expect tab.texts(css(".stage h2"))
    == ["Unread 2", "Read once 2", "Disputed 2", "Agreed 2", "Closed with gaps 1"]
  expect tab.texts(css(".stage-closed_with_gaps .progress")) == ["3 readers · 96% agreed"]
}

test "a reading can leave a stone closed or open it again, and setting that aside closes it" {
  tab = open_tab("/")
  close_c1(tab)
  at_first = tab.texts(css(".remark"))
  tab.click("Lock the desk")
  take_card(tab, "C1")
  expect tab.is_visible("This stone is closed with gaps, but another reading still counts.")
  hand_in(tab, "Ada", tobias)
  expect tab.texts(css(".news")) == ["Stone C1 stays in Closed with gaps."]
  tab.click("Finish and hand over")
  take_card(tab, "C1")
  hand_in(tab, "Ben", tobias.replace("...", "Ely"))
  expect tab.texts(css(".news")) == ["Stone C1 moves from Closed with gaps to Disputed."]
  tab.click("Finish and hand over")
  expect tab.count(css(".stage")) == 4

  open_desk(tab)
  expect places_on_card(tab, "C1") == ["Line 3, word 2"]
  open_record(tab, "C1")
  expect closed_rows(tab)[1..]
    == ["No longer applies | Line 3, word 2 | […] | Closed on 1 March 2027: Flaked off."]
  tab.click("Count the reading by Ben")
  expect tab.is_visible("Closed with gaps · Leaning, at the top of the bank")
  expect tab.texts(css(".remark")).sorted() == at_first.sorted()
  expect not tab.is_visible("No longer applies")
}

fn close_d2(tab: BrowserTab) {
  tab.click("Open D2")
  for place in ["Line 1, word 1, letter 4", "Line 4, word 1, letter 1"] { close(tab, place) }
  tab.click("Back to the desk")
}

test "a reading can take a stone from closed with gaps to agreed" {
  tab = open_tab("/")
  open_desk(tab)
  close_d2(tab)
  tab.click("Lock the desk")
  take_card(tab, "D2")
  hand_in(tab, "Ada", steps.ann_pardoe)
  expect tab.texts(css(".news"))
    == ["Stone D2 moves from Closed with gaps to Agreed. You helped to agree 1 letter."]
}

test "a closed copy no longer applies once someone has seen them all" {
  tab = open_tab("/")
  read_a7(tab, ["Wil?iam", "Wil?iam", "Wi?liam", "Wi?liam"])
  open_record(tab, "A7")
  close(tab, "Line 1, word 1, letter 4", note: "Two Ls.")
  tab.click("Lock the desk")
  take_card(tab, "A7")
  hand_in(tab, "Eve", "William")
  expect tab.texts(css(".news"))
    == ["Stone A7 moves from Closed with gaps to Agreed. You helped to agree 1 letter."]

  tab.click("Finish and hand over")
  open_record(tab, "A7")
  expect closed_rows(tab) == [
    "No longer applies | Line 1, word 1, letter 4 | WIL[L]IAM | Closed on 1 March 2027: Two Ls.",
  ]
  expect not transcriptions(tab).contains("Two Ls.")
}

test "a card names only the places that are open, and no visitor is sent to a closed stone" {
  tab = open_tab("/")
  open_record(tab, "A3")
  close(tab, "Line 2, word 2, letter 6", note: "Thackray in the burial book.")
  others: List<Text> = ["Line 3, word 3, letters 3–4", "Line 5, word 4, letter 4"]
  expect places_on_card(tab, "A3") == others

  close_c1(tab)
  tab.click("Back to the desk")
  close_d2(tab)
  tab.click("Open A3")
  for place in others { close(tab, place) }
  tab.click("Back to the desk")
  expect tab.texts(css(".errand .plot")) == ["B5", "A3", "C8"]
  tab.click("Lock the desk")
  expect plots_in(tab, "closed_with_gaps") == ["A3", "C1", "D2"]

  var offered = List<Text>()
  tab.click("Take the next card")
  loop {
    offered += tab.texts(css("h1"))
    hand_in(tab, "Ada", "Samuel")
    if not tab.is_visible("Read another stone") { break }
    tab.click("Read another stone")
  }

  expect offered == ["Stone B2", "Stone C8", "Stone A7", "Stone C4"]
}

test "the board says that nothing is waiting when only closed and agreed stones remain" {
  tab = open_tab("/")
  close_c1(tab)
  tab.click("Back to the desk")
  for plot in ["A3", "A7", "B2", "C4", "C8", "D2"] {
    for target in ["Open {plot}", "Remove", "Remove it"] { tab.click(target) }
  }

  tab.click("Lock the desk")
  expect not tab.is_visible("Take the next card")
  expect tab.texts(css(".idle")) == [
    "Nothing is waiting: every stone is agreed or closed with gaps. You can still take any card.",
  ]
}

test "the fifth column follows the others on a laptop and on a phone, and nothing is cut off" {
  set_time_limit(120s)
  tab = open_tab("/")
  tab.resize(1280, 800)
  close_c1(tab)
  tab.click("Back to the desk")
  (table, register) = (tab.bounding_box(css("table")), tab.bounding_box(css(".register")))
  expect table.x + table.width < register.x + register.width - 10.0
  tab.click("Lock the desk")

  for width in [1280, 980, 390] {
    tab.resize(width, 800)
    lists = tab.bounding_boxes(css(".stage ul"))
    (agreed, closed) = (lists[3], lists[4])
    if width == 390 {
      expect closed.x == agreed.x and closed.y > agreed.y + agreed.height
    } else {
      expect closed.x > agreed.x + agreed.width and lists.all(list => list.y == closed.y)
    }

    expect tab.bounding_boxes(css(".plot strong")).all(plot => plot.height < 30.0)
    expect not tab.overflows_horizontally(css("html"))
  }

  open_record(tab, "A3")
  close(tab, "Line 2, word 2, letter 6", note: "W".repeat(200))
  expect not tab.overflows_horizontally(css("html"))
}
