// Readings that have different words in one place, and how much two readers may outvote.
import ../helpers { outcome, readings, study_of }
import ../study
import ../transcript

const born = "Ann Lee\nborn 1801"
const died = "Ann Lee\ndied 1860"

test "two readers of one line don't vote away another" {
  expect outcome([born, died, died]) == "Disputed: ANN LEE\n[D/B][I/O][E/R][D/N] 18[6/0][0/1]"
  expect study_of([born, died, died]).doubts.map(doubt => doubt.heading())
    == ["Line 2, words 1–2: readers differ"]
  expect outcome(["Ann Lee\nRIP", "Ann Lee\naged 57", "Ann Lee\naged 57"]).starts_with("Disputed")
}

test "a reading of both lines settles it, and so does setting the lone one aside" {
  expect outcome([born, died, died, "Ann Lee\nborn 1801\ndied 1860"])
    == "Agreed: ANN LEE\nBORN 1801\nDIED 1860"

  var all = readings([born, died, died])
  all[0].is_set_aside = true
  found = study.of(all)
  expect found.stage == :agreed and transcript.bracketed(found.spots) == "ANN LEE\nDIED 1860"
}

test "it takes three readers to outvote a word of three letters or more" {
  texts: [Text] = ["Ann Mary Lee", "Ann Lee", "Ann Lee", "Ann Lee"]
  expect outcome(texts[..3]) == "Disputed: ANN [-/M][-/A][-/R][-/Y] LEE"
  expect outcome(texts) == "Agreed: ANN LEE"
}

test "two readers still outvote a smaller slip" {
  expect outcome(["Ann Lee\ndied 1366", died, died]) == "Agreed: ANN LEE\nDIED 1860"
  expect outcome(["Ann M Lee", "Ann Lee", "Ann Lee"]) == "Agreed: ANN LEE"
}

test "two readers outvote a third of a line, and no more" {
  expect outcome(["Ann\nRIB", "Ann\nRIP", "Ann\nRIP"]) == "Agreed: ANN\nRIP"
  expect outcome(["Ann\n51", "Ann\n57", "Ann\n57"]) == "Disputed: ANN\n5[7/1]"
}

test "illegible marks aren't letters of the line, or readers against it" {
  expect outcome(["Ann\n??51", "Ann\n1857", "Ann\n1857"]) == "Disputed: ANN\n185[7/1]"
  expect outcome(["Ann ???? Lee", "Ann Lee", "Ann Lee"]) == "Agreed: ANN LEE"
  expect outcome(["Ann\n51", "Ann\n57", "Ann\n57", "Ann\n5?"]) == "Disputed: ANN\n5[7/1]"
}

test "the lines are those of the reader who is outvoted" {
  right = "Ann Lee\ndied 1860"
  expect outcome(["Ann Lea\ndied 1366", right, right]) == "Agreed: ANN LEE\nDIED 1860"
  expect outcome(["Ann Lea died 1366", right, right]) == "Disputed: ANN LE[E/A]\nDIED 1[8/3]6[0/6]"
}

test "the letters that three readers outvote aren't held against two" {
  expect outcome(["Ann Mary Lee 1866", "Ann Lee 1860", "Ann Lee 1860", "Ann Lee"])
    == "Agreed: ANN LEE 1860"
}

const stone: [Str] = [
  "IN MEMORY OF", "ANN LEE", "WIFE OF JOHN", "BORN 1801", "DIED 1860", "AGED 59", "RIP",
]

type Skipper = nobody | first | second | third | first_two | last_two | first_and_last
type Skippers = List<Skipper> where it.size <= 7

table skips(skipper: Skipper, reader: Int) -> Bool {
  :first or :first_two or :first_and_last | 0 => true
  :second or :first_two or :last_two      | 1 => true
  :third or :last_two or :first_and_last  | 2 => true
  _                                       | _ => false
}

// This knows nothing of columns or votes, so it holds however the readings are lined up.
test "if readers only skip lines, a card that's agreed has every line that anyone typed" (
  skippers: Skippers,
) {
  texts = List.filled_by(3, reader => {
    var lines = List<Text>()
    for index, line in stone {
      if not skips(skippers.get(index) else :nobody, reader) { lines.push(line) }
    }

    lines.join("\n")
  })

  found = study_of(texts)
  if found.stage == :agreed { expect transcript.bracketed(found.spots) == stone.join("\n") }
}
