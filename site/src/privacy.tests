// Every way that we could think of for one person's reading to reach the next visitor.
import test_tabs { BrowserTab, css, open_tab, wait }
import ./steps { hand_in, open_desk, read_stone, take_card }

with test_tabs

// No stone has this carved on it, so it can only come from a reading.
const secret = "ZQXJ"

fn shows_secret(tab: BrowserTab) -> Bool { tab.screen().replace(" ", "").contains(secret) }

fn tab_showing_a_comparison() -> BrowserTab {
  tab = open_tab("/")
  take_card(tab, "A7")
  hand_in(tab, "Ada", "{secret} 1801-1860 aged 3")
  expect shows_secret(tab)
  tab
}

test "a visitor sees no earlier reading until their own is in" {
  tab = open_tab("/")
  read_stone(tab, "A7", "Ada", "{secret} 1801-1860 aged 3")
  read_stone(tab, "A7", "Ben", "{secret} 1801-1860 aged 8")
  always(
    () => not shows_secret(tab) and not tab.screen().contains("1801"),
    () => {
      take_card(tab, "A7")
      hand_in(tab, "Ada", "Samuel")
      hand_in(tab, "Cy", "")
    },
  )

  hand_in(tab, "Cy", "Samuel")
  expect shows_secret(tab)
}

test "a reload, or another tab, doesn't show the last comparison" {
  tab = tab_showing_a_comparison()
  expect not shows_secret(open_tab("/"))
  tab.reload()
  expect not shows_secret(tab)
}

test "a comparison clears itself a minute after it was last touched" {
  tab = tab_showing_a_comparison()
  wait(50s)
  tab.click(css("h1"))
  wait(58s)
  expect shows_secret(tab)
  wait(3s)
  expect not shows_secret(tab) and tab.is_visible("Take the next card")
}

test "the desk locks itself, and takes an open question with it" {
  tab = open_tab("/")
  open_desk(tab)
  tab.click("Open A3")
  tab.click("Remove")
  wait(178s)
  expect tab.is_visible("Remove it")
  wait(3s)
  expect tab.is_visible("Take the next card") and not tab.is_visible("Remove it")
}

test "a reading that's left half typed is covered, and its reader can carry on" {
  tab = open_tab("/")
  take_card(tab, "A7")
  tab.type("Your name", "Ada")
  tab.type("What you can see", secret)
  expect shows_secret(tab)
  wait(121s)
  expect not shows_secret(tab) and tab.has_text(css(".cover"), "Ada took this card")
  tab.click("That's me, carry on")
  expect tab.value("What you can see") == secret

  wait(121s)
  tab.click("I'm someone else, discard it")
  take_card(tab, "A7")
  expect tab.value("What you can see") == ""
}

test "a reload doesn't bring back a half-typed reading" {
  tab = open_tab("/")
  take_card(tab, "A7")
  tab.type("What you can see", secret)
  tab.reload()
  take_card(tab, "A7")
  expect not shows_secret(tab)
}

test "clicking about at random shows no reading without the passphrase or a reading of one's own" {
  set_time_limit(120s)
  tab = open_tab("/")
  open_desk(tab)
  tab.click("Lock the desk")
  read_stone(tab, "A3", "Ada", secret)
  always(
    () => not shows_secret(tab) or tab.has_text(css("h1"), "Thank you"),
    () => tab.run_random_steps(60),
  )
}

// Goes everywhere that a visitor can without a reading of their own, and notes all that shows.
fn tour(tab: BrowserTab) -> List<Text> {
  var seen = [tab.screen()].list()
  take_card(tab, "A7")
  seen.push(tab.screen())
  for (name, typed) in [("", "Ann"), ("Cy", ""), ("Cy", "A".repeat(1001))] {
    hand_in(tab, name, typed)
    seen.push(tab.screen())
  }

  tab.reload()
  tab.click("Keeper's desk")
  seen + [tab.screen(), tab.title(), tab.address()]
}

// A search for one secret would miss a flag, a date or a single letter.
test "two boards whose readings differ only in their letters look the same to a visitor" {
  (first, second) = (open_tab("/"), open_tab("/", browser: "other"))
  read_stone(first, "A7", "Ada", "Ann Lee\n1801 1860 aged 59")
  read_stone(second, "A7", "Flo", "Bob Fox\n1722 1799 aged 31")
  expect tour(first) == tour(second)

  for tab in [first, second] { tab.reload() }
  read_stone(first, "A7", "Ben", "Ann Lea\n1801 1860 aged 59")
  read_stone(second, "A7", "Gus", "Bob Foy\n1722 1799 aged 31")
  seen = tour(first)
  expect seen == tour(second)
  expect seen[1].contains("Line 1, word 2, letter 3")
}
