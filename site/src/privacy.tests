// Every way that we could think of for one person's reading to reach the next visitor.
import json
import test_tabs { BrowserTab, css, open_tab, role, wait }
import ./board { Board, Label }
import ./steps { close, eliza, hand_in, open_desk, open_record, read_stone, take_card }

with test_tabs

// No stone has this carved on it, so it can only come from a reading.
const secret = "ZQXJ"

fn shows_secret(tab: BrowserTab) -> Bool { tab.screen().replace(" ", "").contains(secret) }

fn tab_showing_a_comparison() -> BrowserTab {
  tab = open_tab("/")
  take_card(tab, "A7")
  hand_in(tab, "Ada", "{secret} 1801-1860 aged 3")
  expect shows_secret(tab)
  tab
}

test "a visitor sees no earlier reading until their own is in" {
  tab = open_tab("/")
  read_stone(tab, "A7", "Ada", "{secret} 1801-1860 aged 3")
  read_stone(tab, "A7", "Ben", "{secret} 1801-1860 aged 8")
  always(
    () => not shows_secret(tab) and not tab.screen().contains("1801"),
    () => {
      take_card(tab, "A7")
      hand_in(tab, "Ada", "Samuel")
      hand_in(tab, "Cy", "")
    },
  )

  hand_in(tab, "Cy", "Samuel")
  expect shows_secret(tab)
}

test "a reload, or another tab, doesn't show the last comparison" {
  tab = tab_showing_a_comparison()
  expect not shows_secret(open_tab("/"))
  tab.reload()
  expect not shows_secret(tab)
}

test "a comparison clears itself a minute after it was last touched" {
  tab = tab_showing_a_comparison()
  wait(50s)
  tab.click(css("h1"))
  wait(58s)
  expect shows_secret(tab)
  wait(3s)
  expect not shows_secret(tab) and tab.is_visible("Take the next card")
}

test "the desk locks itself, and takes an open question with it" {
  tab = open_tab("/")
  open_desk(tab)
  tab.click("Open A3")
  tab.click("Remove")
  wait(178s)
  expect tab.is_visible("Remove it")
  wait(3s)
  expect tab.is_visible("Take the next card") and not tab.is_visible("Remove it")
}

test "a passphrase that's typed and left doesn't let the next visitor into the desk" {
  tab = open_tab("/")
  open_desk(tab)
  tab.click("Lock the desk")
  tab.click("Keeper's desk")
  tab.type("Passphrase", "lychgate")
  wait(118s)
  expect tab.is_visible("Open the desk")
  wait(3s)
  expect not tab.is_visible("Open the desk")
  tab.click("Keeper's desk")
  expect tab.value("Passphrase") == ""
}

fn tab_left_half_typed(name: Str) -> BrowserTab {
  tab = open_tab("/")
  take_card(tab, "A7")
  tab.type("Your name", "Ada")
  tab.type("What you can see", secret)
  tab.type("Your name", name)
  wait(118s)
  expect shows_secret(tab)
  wait(3s)
  tab
}

fn carry_on_as(tab: BrowserTab, name: Str) {
  tab.type("If that was you, the name you gave", name)
  tab.click("That's me, carry on")
}

test "a reading that's left half typed is covered, and its reader can carry on" {
  tab = tab_left_half_typed("Ada Vane")
  expect not shows_secret(tab) and tab.has_text(css(".cover"), "Someone took this card")
  expect not tab.screen().contains("Ada") and tab.value(css("textarea")) == ""
  for name in ["", "Ben", " ", "Ada"] { carry_on_as(tab, name) }
  expect tab.has_text(role(:alert), "after 1 more wrong try.")
  carry_on_as(tab, "ada vane")
  expect tab.value("What you can see") == secret and tab.is_focused("What you can see")
  expect tab.value("Your name") == "Ada Vane"

  wait(121s)
  tab.click("I'm someone else, discard it")
  take_card(tab, "A7")
  expect tab.value("What you can see") == ""
}

test "someone else can't uncover it, and gets no more guesses by waiting" {
  tab = tab_left_half_typed("Ada")
  always(
    () => not shows_secret(tab),
    () => {
      tab.click("That's me, carry on")
      for name in ["Ben", "Cy", "Di"] {
        carry_on_as(tab, name)
        wait(121s)
      }

      expect tab.is_visible("That isn't the name, so the reading has been discarded.")
      tab.click("Back to the board")
      take_card(tab, "A7")
    },
  )
}

// Chromium, unlike the simulated browser, can quote the text of a form that has gone in a notice.
test "no notice quotes a covered reading" {
  set_time_limit(120s)
  tab = tab_left_half_typed("Ada")
  expect tab.bounding_box(css(".cover")).height > 0.0
  for name in ["Ben", "Cy", "Di"] {
    carry_on_as(tab, name)
    expect not shows_secret(tab)
  }

  tab.click("Back to the board")
  take_card(tab, "A7")
  tab.type("Your name", "Ben")
  expect not shows_secret(tab)
}

// There's only a notice if the form goes just after the last key, by the real clock. So the stone
// has no picture, which is slow to draw, and the other tab's work is a single write.
test "no notice quotes a reading whose stone was removed in another tab" {
  set_time_limit(120s)
  var board = Board()
  _ = board.add(Label { plot: "E1", whereabouts: "", shape: :round })
  tab = open_tab("/")
  tab.store(:unsent, "board", json.encode(board))
  take_card(tab, "E1")
  tab.type("Your name", "Ada")
  tab.type("What you can see", secret)
  tab.store(:unsent, "board", json.encode(Board()))
  wait(200s)
  expect tab.bounding_box(css(".empty")).height > 0.0
  tab.press("a")
  expect not shows_secret(tab) and tab.screen().contains("What was being typed hasn't been kept.")
}

test "a half-typed reading with no name on it is discarded" {
  tab = tab_left_half_typed(" - ")
  expect not shows_secret(tab) and tab.has_text(css(".cover"), "with no name on it")
  expect not tab.is_visible("That's me, carry on")
}

test "the cover takes an open question with it" {
  tab = open_tab("/")
  take_card(tab, "A7")
  tab.type("Your name", "Ada")
  tab.type("What you can see", secret)
  tab.click("Put the card back")
  expect tab.is_visible("Keep reading")
  wait(121s)
  expect not tab.is_visible("Keep reading") and not shows_secret(tab)
}

test "a blank form waits for a reader who has gone to look at the stone" {
  tab = open_tab("/")
  take_card(tab, "A7")
  wait(10m)
  hand_in(tab, "Ada", secret)
  expect tab.texts(css("h1")) == ["Thank you, Ada"]
}

test "typing in the middle of a reading leaves the caret where it is" {
  tab = open_tab("/")
  take_card(tab, "A7")
  tab.type("Your name", "Ada")
  tab.focus("What you can see")
  for key in ["a", "d", "left", "b", "c"] { tab.press(key) }
  expect tab.value("What you can see") == "abcd"
}

// Someone uses every field of the page in turn, and walks away after any one step.
test "whenever someone walks away, nothing that they typed is left in a field" {
  set_time_limit(120s)
  steps = [
    ("Keeper's desk", ""),
    ("Passphrase", secret),
    ("Passphrase again", secret),
    ("Open the desk", ""),
    ("Search the stones", secret),
    ("Add a stone", ""),
    ("Plot", "E1"),
    ("Where it is", secret),
    ("Cancel", ""),
    ("Lock the desk", ""),
    ("Keeper's desk", ""),
    ("Passphrase", secret),
    ("Cancel", ""),
    ("Take the next card", ""),
    ("Your name", secret),
    ("What you can see", secret),
    ("", ""),
    ("If that was you, the name you gave", secret),
    ("That's me, carry on", ""),
    ("Hand in my reading", ""),
    ("Read another stone", ""),
  ]
  tab = open_tab("/")
  for (target, text) in steps[..each(1..=steps.size)] {
    if target.is_empty() {
      wait(121s)
    } else if text.is_empty() {
      tab.click(target)
    } else {
      tab.type(target, text)
    }
  }

  wait(181s)
  expect not shows_secret(tab) and tab.count(css("input[type=password]")) == 0
}

test "a reload doesn't bring back a half-typed reading" {
  tab = open_tab("/")
  take_card(tab, "A7")
  tab.type("Your name", "Ada")
  tab.type("What you can see", secret)
  tab.reload()
  take_card(tab, "A7")
  expect not shows_secret(tab)
}

test "clicking about at random shows no reading without the passphrase or a reading of one's own" {
  set_time_limit(120s)
  tab = open_tab("/")
  open_desk(tab)
  tab.click("Lock the desk")
  read_stone(tab, "A3", "Ada", secret)
  always(
    () => not shows_secret(tab) or tab.has_text(css("h1"), "Thank you"),
    () => tab.run_random_steps(60),
  )
}

// Goes everywhere that a visitor can without a reading of their own, and notes all that shows.
fn tour(tab: BrowserTab) -> List<Text> {
  var seen = [tab.screen()].list()
  take_card(tab, "A7")
  seen.push(tab.screen())
  for (name, typed) in [("", "Ann"), ("Cy", "")] {
    tab.type("Your name", "Cy")
    tab.type("What you can see", typed)
    tab.type("Your name", name)
    tab.click("Hand in my reading")
    seen.push(tab.screen())
  }

  tab.reload()
  tab.click("Keeper's desk")
  seen + [tab.screen(), tab.title(), tab.address()]
}

// A search for one secret would miss a flag, a date or a single letter.
test "two boards whose readings differ only in their letters look the same to a visitor" {
  set_time_limit(120s)
  (first, second) = (open_tab("/"), open_tab("/", browser: "other"))
  read_stone(first, "A7", "Ada", "Ann Lee\n1801 1860 aged 59")
  read_stone(second, "A7", "Flo", "Bob Fox\n1722 1799 aged 31")
  expect tour(first) == tour(second)

  for tab in [first, second] { tab.reload() }
  read_stone(first, "A7", "Ben", "Ann Lea\n1801 1860 aged 59")
  read_stone(second, "A7", "Gus", "Bob Foy\n1722 1799 aged 31")
  seen = tour(first)
  expect seen == tour(second)
  expect seen[1].contains("Line 1, word 2, letter 3")
}

const a3_flag = "In the reading by Tomasz: Born 3 May 1791 and died 9 October 1843 makes 52 years, which doesn't fit “AGED 57 YEARS”."

test "no visitor sees a keeper's note, whether or not it still applies" {
  tab = open_tab("/")
  open_record(tab, "A3")
  for name in [a3_flag, "Line 2, word 2, letter 6"] { close(tab, name, note: secret) }
  expect shows_secret(tab)
  tab.click("Lock the desk")
  always(
    () => not shows_secret(tab),
    () => {
      read_stone(tab, "A3", "Ada", eliza.replace("Thackray", "Thack?ay").replace("1848", "184?"))
      read_stone(tab, "A3", "Ben", eliza)
      tab.reload()
      take_card(tab, "A3")
    },
  )
}

// In Chromium, Stet can quote a form that has gone in a notice, or put its text back later.
test "a half-typed note goes when the desk locks itself" {
  set_time_limit(120s)
  tab = open_tab("/")
  open_record(tab, "C1")
  tab.click("Close Line 3, word 2")
  tab.type("Note (optional)", secret)
  expect shows_secret(tab) and tab.bounding_box(css("dialog")).height > 0.0
  wait(181s)
  expect tab.is_visible("Take the next card") and not shows_secret(tab)

  open_record(tab, "C1")
  expect not tab.is_visible("Closed by the keeper") and not tab.is_visible("Close it")
  tab.click("Close Line 3, word 2")
  expect tab.value("Note (optional)") == ""
  tab.type("Note (optional)", secret)
  tab.reload()
  open_record(tab, "C1")
  tab.click("Close Line 3, word 2")
  expect not shows_secret(tab)
}

test "a half-typed name goes when the desk locks itself" {
  set_time_limit(120s)
  tab = open_tab("/")
  open_record(tab, "B5")
  tab.click("Change the name Maud")
  tab.type("Name", "Maud E")
  expect tab.screen().contains("Maud E") and tab.bounding_box(css("dialog")).height > 0.0
  wait(181s)
  expect tab.is_visible("Take the next card") and not tab.screen().contains("Maud")

  open_record(tab, "B5")
  expect tab.count(css("form")) == 0 and tab.texts(css(".readings strong")) == ["Maud", "Idris"]
  tab.click("Change the name Maud")
  expect tab.value("Name") == "Maud"
}
