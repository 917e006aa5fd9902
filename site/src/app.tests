import test_tabs { css, open_tab, wait }
import ./steps { eliza, hand_in, open_desk, plots_in, read_stone, take_card, transcriptions }

with test_tabs

test "the board has each invented stone in the column for its stage" {
  tab = open_tab("/")
  expect tab.texts(css(".stage h2")) == ["Unread 2", "Read once 2", "Disputed 3", "Agreed 2"]
  expect tab.texts(css(".stage strong")) == ["A7", "C4", "B2", "C8", "A3", "C1", "D2", "B5", "B9"]

  // A3 has 70 letters, and four are in doubt.
  expect tab.texts(css(".stage-disputed .progress"))[0] == "2 readers · 94% agreed"
}

test "a card goes from unread to agreed, and stays there after a reload" {
  tab = open_tab("/")
  read_stone(tab, "A7", "Ada", "Samuel Orme 1766")
  expect plots_in(tab, "read_once") == ["A7", "B2", "C8"]
  read_stone(tab, "A7", "Ben", "Samuel Orme 1760")
  expect plots_in(tab, "disputed") == ["A3", "A7", "C1", "D2"]
  read_stone(tab, "A7", "Cy", "samuel orme, 1766")
  tab.reload()
  expect plots_in(tab, "agreed") == ["A7", "B5", "B9"]
}

test "the walk-through in README.md runs as it says" {
  carved = "Here lyes\nSamuel Orme\nmariner\nborn 1702\ndied 14 Jan 1766\naged 63"
  tab = open_tab("/")
  take_card(tab, "A7")
  hand_in(tab, "Ada", carved.replace("Orme", "Or?e"))
  expect tab.texts(css(".news")) == ["Stone A7 moves from Unread to Read once."]
  tab.click("Finish and hand over")

  take_card(tab, "A7")
  hand_in(tab, "Ben", carved.replace("1766", "1765"))
  expect tab.texts(css(".news"))
    == ["Stone A7 moves from Read once to Disputed. You helped to agree 50 letters."]
  tab.click("Finish and hand over")

  take_card(tab, "A7")
  expect tab.texts(css(".places li")) == ["Line 2, word 2, letter 3", "Line 5, word 4, letter 4"]
  hand_in(tab, "Cy", carved)
  expect tab.texts(css(".news"))
    == ["Stone A7 moves from Disputed to Agreed. You helped to agree 2 letters."]
  expect tab.texts(css(".dates li")) == ["Born 1702 and died 14 January 1766 fits “AGED 63”."]
  tab.click("Finish and hand over")

  open_desk(tab)
  expect transcriptions(tab).contains("""
    Stone A7 (invented): Against the north wall
    Agreed, by Ada, Ben, Cy

        HERE LYES
        SAMUEL ORME
        MARINER
        BORN 1702
        DIED 14 JAN 1766
        AGED 63

    """)
}

test "the next visitor is sent to the doubtful letters" {
  tab = open_tab("/")
  tab.click("Take the next card")
  expect tab.texts(css("h1")) == ["Stone A3"]
  expect tab.texts(css(".places li"))
    == ["Line 2, word 2, letter 6", "Line 3, word 3, letters 3–4", "Line 5, word 4, letter 4"]
}

test "a card begins at the name, and the reading can't be typed until there is one" {
  tab = open_tab("/")
  take_card(tab, "A7")
  expect tab.is_focused("Your name") and tab.is_disabled("What you can see")
  expect tab.texts(css("#lock")) == ["Give your name first. You can't type here until you have."]
  tab.type("Your name", " - ")
  expect tab.is_disabled("What you can see")
  tab.type("Your name", "Ada")
  expect tab.count(css("#lock")) == 0
  tab.type("What you can see", "Samuel")
  wait(3m)
  expect tab.is_visible("That's me, carry on") and tab.value(css("textarea")) == ""
  tab.type("If that was you, the name you gave", "Ada")
  tab.click("That's me, carry on")
  expect tab.value("What you can see") == "Samuel"
}

test "emptying the name locks the reading again, and warns that it may be lost" {
  tab = open_tab("/")
  tab.click("Take the next card")
  expect tab.is_focused("Your name")
  tab.type("Your name", "Ada")
  tab.type("What you can see", "Eliza")
  tab.type("Your name", "")
  expect tab.is_disabled("What you can see") and tab.value("What you can see") == "Eliza"
  expect tab.texts(css("#lock"))
    == ["Give your name to carry on. If this reading is left without one, it will be discarded."]
  tab.type("Your name", "Ben")
  tab.type("What you can see", "Eliza Thackray")
  expect tab.count(css("#lock")) == 0
}

test "a half-filled form says what's missing, and keeps what's there" {
  tab = open_tab("/")
  take_card(tab, "A7")
  tab.type("Your name", "Ada")
  tab.type("What you can see", "Sam?el ...")
  tab.type("Your name", " ")
  tab.click("Hand in my reading")
  expect tab.has_text(css(".problem"), "Give your name") and tab.is_focused("Your name")
  expect tab.value("What you can see") == "Sam?el ..."
  expect tab.texts(css(".tally")) == ["5 read, 2 marked illegible"]
  hand_in(tab, "Ada", " . ")
  expect tab.has_text(css(".problem"), "Type what you can see")
    and tab.is_focused("What you can see")
}

test "nobody can be their own second reader" {
  tab = open_tab("/")
  take_card(tab, "B2")
  tab.type("Your name", "priya ")
  expect tab.has_text(css(".problem"), "Someone of that name has read this stone")
  hand_in(tab, "PRIYA", "Sacred to")
  expect tab.texts(css("h1")) == ["Stone B2"]
}

test "someone whose name is taken for another's can carry on with a fuller one" {
  tab = open_tab("/")
  read_stone(tab, "A7", "Paula", "Samuel")
  take_card(tab, "A7")
  hand_in(tab, "Paul A.", "Samuel")
  expect tab.has_text(css(".problem"), "Someone of that name has read this stone")
  tab.type("Your name", "Paul Adams")
  tab.click("Hand in my reading")
  expect tab.texts(css(".news"))
    == ["Stone A7 moves from Read once to Agreed. You helped to agree 6 letters."]
}

test "putting a card back asks first, and leaves nothing for the next visitor" {
  tab = open_tab("/")
  take_card(tab, "A7")
  tab.type("Your name", "Ada")
  tab.type("What you can see", "Samuel")
  tab.click("Put the card back")
  tab.click("Keep reading")
  expect tab.value("What you can see") == "Samuel"
  tab.click("Put the card back")
  tab.click("Put it back")
  take_card(tab, "A7")
  expect tab.value("Your name") == "" and tab.value("What you can see") == ""
}

test "two tabs that read one stone at the same time both count" {
  (first, second) = (open_tab("/"), open_tab("/"))
  take_card(first, "A7")
  take_card(second, "A7")
  second.type("Your name", "Ben")
  second.type("What you can see", "Samuel")
  hand_in(first, "Ada", "Samuel")
  expect second.value("What you can see") == "Samuel"
  hand_in(second, "Ben", "Samuel")
  first.click("Finish and hand over")
  expect plots_in(first, "agreed") == ["A7", "B5", "B9"]
}

test "the chalk marks are under the doubtful letters" {
  tab = open_tab("/")
  tab.resize(1280, 800)
  take_card(tab, "A3")
  expect tab.texts(css(".chalk text")) == ["1", "2", "3"]

  // The letter with a worn foot is the R of THACKRAY, and the one with a worn side is the last 8.
  marks = tab.bounding_boxes(css(".chalk circle"))
  for (mark, letter) in [
    (marks[0], tab.bounding_box(css(".wear-foot"))),
    (marks[2], tab.bounding_box(css(".wear-left"))),
  ] {
    expect letter.x < mark.x + mark.width / 2.0 < letter.x + letter.width
    expect letter.y < mark.y < letter.y + letter.height * 1.5
  }
}

test "there's no chalk if the readers' lines aren't the stone's" {
  tab = open_tab("/")
  read_stone(tab, "A7", "Ada", "Here lyes Samuel Orme")
  read_stone(tab, "A7", "Ben", "Here lyes Samuel Opme")
  take_card(tab, "A7")
  expect tab.texts(css(".places li")) == ["Line 1, word 4, letter 2"]
  expect tab.count(css(".chalk")) == 0
}

test "the torch follows the slider and the pointer" {
  tab = open_tab("/")
  take_card(tab, "A7")
  tab.type("Move the torch", "90")
  expect tab.attribute(css("feDistantLight"), "azimuth") == "90"
  tab.point_at(css(".ground"), 20.0, tab.bounding_box(css(".ground")).height / 2.0)
  expect tab.value("Move the torch") == "180"
}

test "the board says when there's nothing left to read" {
  tab = open_tab("/")
  open_desk(tab)
  tab.click("Clear away the invented stones")
  tab.click("Clear them away")
  tab.click("Lock the desk")
  expect tab.is_visible("The keeper hasn't put any stones on the board yet.")
  expect tab.count(css(".vacant")) == 4

  open_desk(tab)
  tab.click("Add a stone")
  tab.type("Plot", "E1")
  tab.click("Save")
  tab.click("Lock the desk")
  for name in ["Ada", "Ben"] { read_stone(tab, "E1", name, "Ann") }
  expect tab.is_visible("Every stone is agreed. You can still take any card and check it.")
}

test "each screen fits a phone, and opens at its top" {
  tab = open_tab("/")
  tab.resize(390, 800)
  for step in 0..5 {
    match step {
      0 => take_card(tab, "A3")
      1 => hand_in(tab, "Wilhelmina Featherstonehaugh", eliza)
      2 => tab.click("Finish and hand over")
      3 => open_desk(tab)
      else => tab.click("Open A3")
    }

    expect not tab.overflows_horizontally(css("html"))
    expect tab.bounding_box(css(".masthead")).y == 0.0
  }
}
