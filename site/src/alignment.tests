import ./helpers { study_of }
import ./marks
import ./transcript

// Draws each row with a dash for a blank cell.
fn aligned(typed: [Str]) -> List<Text> {
  rows = align(typed.map(text => marks.parse(text)))
  rows.map(row => row.map(cell => "{cell?.sign.symbol() else '-'}").join(""))
}

test "a missed letter doesn't shift the letters after it" {
  expect aligned(["ELIZABETH", "ELIZBETH"]) == ["ELIZABETH", "ELIZ-BETH"]
  expect aligned(["ELIZBETH", "ELIZABETH"]) == ["ELIZ-BETH", "ELIZABETH"]
}

test "swapped figures are set against each other, and not slid into a match" {
  expect aligned(["DIED 1834", "DIED 1843"]) == ["DIED1834", "DIED1843"]
}

test "a stretch takes up as many letters as it needs, whoever came first" {
  expect aligned(["MARY ANN HOLT", "MA… HOLT"]) == ["MARYANNHOLT", "MA…----HOLT"]
  expect aligned(["MA… HOLT", "MARY ANN HOLT"]) == ["MA…----HOLT", "MARYANNHOLT"]
  expect aligned(["JOHN S…", "…N SMITH"]) == ["JOHNS…---", "…--NSMITH"]
}

test "a reading of one line stays in one piece" {
  whole = "DIED MAY 1850\nALSO ANN\nDIED MAY 1861"
  expect aligned([whole, "died may 1861"])[1] == "------------------DIEDMAY1861"
}

test "line breaks and spaces needn't agree" {
  expect aligned(["IN MEMORY\nOF JO", "INMEMORY OF\nJO"]) == ["INMEMORYOFJO", "INMEMORYOFJO"]
}

test "a third reading joins the column that most readers used" {
  rows = aligned(["JOHNN HALE", "JOHN HALE", "JOHN HALE"])
  expect rows[1] == rows[2]
}

test "no readings, and empty ones, are aligned too" {
  expect aligned([]).is_empty()
  expect aligned(["", "AB", ""]) == ["--", "AB", "--"]
}

test "the search always finds a whole path, with a mark in every column" (
  readings: List<List<Mark>>,
) {
  rows = align(readings.first_items(5))
  expect columns_of(rows).all(column => not column.is_empty())
}

test "a legible reading lines up exactly with itself" (typed: Text) {
  letters = marks.parse(typed).filter(mark => mark.sign is :letter(_))
  expect align([letters, letters]).all(row => row.size == letters.size)
}

test "those who typed fewer copies of a letter or a word share their columns" {
  expect aligned(["OF\nABBOTT", "OF\nABBOT", "ABBOT"]) == ["OFABBOTT", "OFABBO-T", "--ABBO-T"]
  expect aligned(["JO\n46\nRIP RIP", "JO\n46\nRIP", "JO\nRIP"])
    == ["JO46RIPRIP", "JO46RIP---", "JO--RIP---"]
  expect aligned(["ON 11 MAY", "ON ?1 MAY", "ON 1 MAY"]) == ["ON11MAY", "ON?1MAY", "ON-1MAY"]
}

test "a stretch on the next line is kept out of a double letter" {
  expect aligned(["MOSS\nRIP", "MOS\n…"]) == ["MOSSRIP", "MOS-…--"]
}

test "two slips side by side don't lose a figure that two readers saw" {
  found = study_of(["MARCH 181 AGED 9 YEARS", "MARCH 1811 AED 9 YEARS", "MRCH 1811 AGED 9 YARS"])
  expect transcript.bracketed(found.spots) == "MARCH 1811 AGED 9 YEARS"
}

test "a figure isn't mistaken for the end of the word before it" {
  found = study_of(["AGD 111 YEARS OLD", "AGED 11 YEARS OLD", "AGED 111 YARS OD"])
  expect transcript.bracketed(found.spots) == "AGED 111 YEARS OLD"
}

test "a stretch doesn't pull the word after it onto someone's stray letter" {
  found = study_of(["W… DIED A… 11", "WHO DZIED AGED 111", "WHO DIED AGED 111"])
  expect transcript.bracketed(found.spots) == "WHO DIED AGED 111"
}

type Slip = question_mark | stretch | wrong_letter | missed_letter | extra_letter
data Damage { slip: Slip, at: u8, length: u8 }

// Spoils one of the letters inside a word, or with a stretch, several.
fn damaged(word: Str, damage: Damage) -> Text {
  at = 1 + Int(damage.at) % (word.size - 2)
  (before, after) = (word[..at], word[at + 1..])
  match damage.slip {
    :question_mark => "{before}?{after}"
    :stretch => "{before}…{after[Int(damage.length) % (after.size + 1)..]}"
    :wrong_letter => "{before}Z{after}"
    :missed_letter => "{before}{after}"
    :extra_letter => "{before}Z{word[at..]}"
  }
}

test "three readers who slip in different words recover the whole stone" (
  damages: List<(u8, Damage)>,
) {
  words: [Str] = [
    "HERE", "LIETH", "HANNAH", "BELL", "WHO", "DIED", "MARCH", "1811", "AGED", "111", "YEARS",
  ]
  texts = List.filled_by(3, reader => {
    var typed = words.map(word => "{word}")
    for index, (who, damage) in damages.first_items(words.size) {
      if Int(who) % 3 == reader { typed[index] = damaged(words[index], damage) }
    }

    typed.join(" ")
  })

  // Each Z loses by two to one, and stays in doubt if its reader typed three or more.
  found = study_of(texts)
  strays = texts.map(text => text.bytes.count(byte => byte == 'Z'))
  expect found.spots.count(spot => not spot.is_agreed()) == strays.filter(count => count >= 3).sum()
  expect transcript.bracketed(found.spots).replace("[-/Z]", "").replace("/Z]", "").replace("[", "")
    == words.map(word => "{word}").join(" ")
}
