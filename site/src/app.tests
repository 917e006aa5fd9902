import test_tabs { css, open_tab }

with test_tabs

test "the board has each invented stone in the column for its stage" {
  tab = open_tab("/")
  expect tab.texts(css(".stage h2")) == ["Unread 2", "Read once 2", "Disputed 3", "Agreed 2"]
  expect tab.texts(css(".stage strong")) == ["A7", "C4", "B2", "C8", "A3", "C1", "D2", "B5", "B9"]

  // A3 has 70 letters, and four are in doubt.
  expect tab.texts(css(".stage-disputed .progress"))[0] == "2 readers · 94% agreed"
}
