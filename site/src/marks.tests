fn tidied(typed: Str) -> Text { spell(parse(typed)) }

test "capitals, punctuation and spare spacing are left out" {
  expect tidied("  In memory   of\r\n\n John,  God's servant. ")
    == "IN MEMORY OF\nJOHN GODS SERVANT"
  expect tidied("1801-1860") == "1801 1860"
  expect tidied("Ann & Zoe\u{308}") == "ANN & ZOË"
  expect parse(" .,-\n").is_empty()
}

test "an illegible mark is never a letter" {
  expect parse("a?…").map(mark => mark.sign)
    == [:letter('A'), :illegible_letter, :illegible_stretch]
  expect parse("??").size == 2
}

test "every way of typing a stretch gives one stretch" {
  for typed in ["JO…N", "JO...N", "JO.....N", "JO[...]N", "JO[Illegible]N", "JO… …N"] {
    expect tidied(typed) == "JO…N"
  }
}

test "two illegible lines stay two lines" { expect tidied("...\n...") == "…\n…" }

test "spelling marks out and parsing them again changes nothing" (picks: List<u8>) {
  pieces = ["a", "B", "7", "?", "…", ".", " ", "\n", "'", "é"]
  marks = parse(picks.map(pick => "{pieces[Int(pick) % pieces.size]}").join(""))
  expect parse(spell(marks)) == marks
}

test "punctuation beside a stretch, or on another line, isn't part of it" {
  for typed in ["Oct. ...", "Oct. ..", "Oct. …", "Oct. . . .", "Oct. ---", "Oct.(illegible)"] {
    expect tidied(typed) == "OCT …"
  }

  expect tidied("18...-1860") == "18… 1860"
  expect tidied("Ann.\n.Lee--\n-RIP - - - 1860") == "ANN\nLEE\nRIP 1860"
}
