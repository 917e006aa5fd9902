import ./marks

// Draws each row with a dash for a blank cell.
fn aligned(typed: [Str]) -> List<Text> {
  rows = align(typed.map(text => marks.parse(text)))
  rows.map(row => row.map(cell => "{cell?.sign.symbol() else '-'}").join(""))
}

test "a missed letter doesn't shift the letters after it" {
  expect aligned(["ELIZABETH", "ELIZBETH"]) == ["ELIZABETH", "ELIZ-BETH"]
  expect aligned(["ELIZBETH", "ELIZABETH"]) == ["ELIZ-BETH", "ELIZABETH"]
}

test "swapped figures are set against each other, and not slid into a match" {
  expect aligned(["DIED 1834", "DIED 1843"]) == ["DIED1834", "DIED1843"]
}

test "a stretch takes up as many letters as it needs, whoever came first" {
  expect aligned(["MARY ANN HOLT", "MA… HOLT"]) == ["MARYANNHOLT", "MA…----HOLT"]
  expect aligned(["MA… HOLT", "MARY ANN HOLT"]) == ["MA…----HOLT", "MARYANNHOLT"]
  expect aligned(["JOHN S…", "…N SMITH"]) == ["JOHNS…---", "…--NSMITH"]
}

test "a reading of one line stays in one piece" {
  whole = "DIED MAY 1850\nALSO ANN\nDIED MAY 1861"
  expect aligned([whole, "died may 1861"])[1] == "------------------DIEDMAY1861"
}

test "line breaks and spaces needn't agree" {
  expect aligned(["IN MEMORY\nOF JO", "INMEMORY OF\nJO"]) == ["INMEMORYOFJO", "INMEMORYOFJO"]
}

test "a third reading joins the column that most readers used" {
  rows = aligned(["JOHNN HALE", "JOHN HALE", "JOHN HALE"])
  expect rows[1] == rows[2]
}

test "no readings, and empty ones, are aligned too" {
  expect aligned([]).is_empty()
  expect aligned(["", "AB", ""]) == ["--", "AB", "--"]
}

test "the search always finds a whole path, with a mark in every column" (
  readings: List<List<Mark>>,
) {
  rows = align(readings.first_items(5))
  expect columns_of(rows).all(column => not column.is_empty())
}

test "a legible reading lines up exactly with itself" (typed: Text) {
  letters = marks.parse(typed).filter(mark => mark.sign is :letter(_))
  expect align([letters, letters]).all(row => row.size == letters.size)
}

test "those who typed fewer copies of a letter or a word share their columns" {
  expect aligned(["OF\nABBOTT", "OF\nABBOT", "ABBOT"]) == ["OFABBOTT", "OFABBO-T", "--ABBO-T"]
  expect aligned(["JO\n46\nRIP RIP", "JO\n46\nRIP", "JO\nRIP"])
    == ["JO46RIPRIP", "JO46RIP---", "JO--RIP---"]
  expect aligned(["ON 11 MAY", "ON ?1 MAY", "ON 1 MAY"]) == ["ON11MAY", "ON?1MAY", "ON-1MAY"]
}

test "a stretch on the next line is kept out of a double letter" {
  expect aligned(["MOSS\nRIP", "MOS\n…"]) == ["MOSSRIP", "MOS-…--"]
}
