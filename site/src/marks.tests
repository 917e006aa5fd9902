import ./helpers { outcome, study_of, transcribed }
import ./transcript

fn tidied(typed: Str) -> Text { spell(parse(typed)) }

test "capitals, punctuation and spare spacing are left out" {
  expect tidied("  In memory   of\r\n\n John,  God's servant. ")
    == "IN MEMORY OF\nJOHN GODS SERVANT"
  expect tidied("1801-1860") == "1801 1860"
  expect tidied("Ann & Zoe\u{308}") == "ANN & ZOË"
  expect parse(" .,-\n").is_empty()
}

test "an illegible mark is never a letter" {
  expect parse("a?…").map(mark => mark.sign)
    == [:letter('A'), :illegible_letter, :illegible_stretch]
  expect parse("??").size == 2
}

test "the invisible half of an emoji isn't a letter, or a space" {
  expect parse("JO*\u{fe0f}N") == parse("JO?N")
  expect tidied("\u{271d}\u{fe0f} JO\u{ad}HN") == "JOHN"
}

type Piece =
  | letter
  | figure
  | question_mark
  | asterisk
  | hash
  | dot
  | hyphen
  | space
  | new_line
  | square
  | round
  | emoji

test "no mixture of marks and punctuation makes a letter, or loses one" (pieces: List<Piece>) {
  typings = ["l", "8", "?", "*", "#", ".", "-", " ", "\n", "[Illegible]", "(illegible)", "\u{fe0f}"]
  found = parse(pieces.map(piece => "{typings[Int(piece)]}").join(""))
  expect found.filter_map(mark => mark.sign.as_letter())
    == pieces
      .filter(piece => piece is :letter | :figure)
      .map(piece => if piece == :letter { 'L' } else { '8' })
  if pieces.any(piece => piece is :square | :round) {
    expect found.any(mark => mark.sign == :illegible_stretch)
  }
}

test "every way of typing a stretch gives one stretch" {
  for typed in ["JO…N", "JO...N", "JO.....N", "JO[...]N", "JO[Illegible]N", "JO… …N"] {
    expect tidied(typed) == "JO…N"
  }
}

test "two illegible lines stay two lines" { expect tidied("...\n...") == "…\n…" }

test "spelling marks out and parsing them again changes nothing" (picks: List<u8>) {
  pieces = ["a", "B", "7", "?", "…", ".", " ", "\n", "'", "é"]
  marks = parse(picks.map(pick => "{pieces[Int(pick) % pieces.size]}").join(""))
  expect parse(spell(marks)) == marks
}

test "punctuation beside a stretch, or on another line, isn't part of it" {
  for typed in ["Oct. ...", "Oct. ..", "Oct. …", "Oct. . . .", "Oct. ---", "Oct.(illegible)"] {
    expect tidied(typed) == "OCT …"
  }

  expect tidied("18...-1860") == "18… 1860"
  expect tidied("Ann.\n.Lee --\n-RIP - - - 1860") == "ANN\nLEE\nRIP 1860"
  expect tidied("Ann.\n.Lee--\n-RIP") == "ANN\nLEE…\nRIP"
}

test "illegible or unreadable is one stretch, whatever punctuation is round it" (
  before: u8,
  after: u8,
) {
  edges = ["", " ", "[", "]", "(", ")", "[ ", " ]", "<", ">", "\{", "\"", "/", "-", ":"]
  for word in ["illegible", "Illegible", "ILLEGIBLE", "unreadable", "Unreadable", "UNREADABLE"] {
    typed = "18{edges[Int(before) % edges.size]}{word}{edges[Int(after) % edges.size]}0"
    expect parse(typed).map(mark => mark.sign)
      == [:letter('1'), :letter('8'), :illegible_stretch, :letter('0')]
  }
}

test "an accent only counts when it's on a letter" (picks: List<u8>) {
  all = ["\u{301}", "\u{308}", "\u{5b4}", "\u{93f}", "\u{20e3}", "\u{fe0f}", "\u{200d}"]
  accents = picks.map(pick => "{all[Int(pick) % all.size]}").join("")
  for base in [
    "", "?", "*", "_", "#", "…", "...", "---", "[illegible]", "(illegible)", "A ", "A\n", "A.",
  ] {
    expect parse("{base}{accents}B") == parse("{base}B")
  }

  // Q has no accented forms, so each accent that can be seen is a mark of its own.
  expect parse("Q{accents}").size
    == 1 + accents.chars.list().count(accent => not unicode.is_default_ignorable(accent))
}

test "unreadable is read just as illegible is, wherever it comes" (picks: List<u8>) {
  pieces = ["illegible", "(", ")", "[", "]", "a", "8", "?", ".", "-", " ", "\n"]
  typed = picks.map(pick => "{pieces[Int(pick) % pieces.size]}").join("")
  expect parse(typed.replace("illegible", "unreadable")) == parse(typed)
}

test "two hyphens are a stretch just if a letter or a figure touches one side, and one never is" {
  touching: [Str] = ["a", "8", "é", "Q\u{301}", "\u{ad}8\u{ad}"]
  apart: [Str] = ["", " ", "\n", ".", ",", "[", "'", "?", "_", "#", "\u{ad}"]
  for before in touching + apart {
    for after in touching + apart {
      meant = if touching.has(before) != touching.has(after) { "---" } else { "," }
      expect parse("{before}--{after}") == parse("{before}{meant}{after}")
      expect parse("{before}-{after}") == parse("{before},{after}")
    }
  }
}

test "a place that both readers marked illegible isn't agreed, however they marked it" {
  expect transcribed(["died 18**", "died 18__"]) == "DIED 18[??]"

  ways: [Str] = ["Ann . . . Lee", "Ann .. Lee", "Ann --- Lee", "Ann (Illegible) Lee"]
  for first in ways {
    for second in ways { expect transcribed([first, second]) == "ANN […] LEE" }
  }

  expect transcribed(["R.I.P. 1799--1862", "R.I.P. 1799--1862"]) == "R I P 1799 1862"
}

test "the word illegible, however it's set off, isn't agreed as part of the inscription" {
  for typed in ["Ann illegible Lee", "Ann [ illegible ] Lee", "Ann <Illegible> Lee"] {
    expect transcribed([typed, typed]) == "ANN […] LEE"
  }
}

test "an accent on an illegible mark isn't agreed as a letter" {
  expect transcribed(["Zo?\u{308}", "Zo?\u{308}"]) == "ZO[?]"
}

test "a year that ends in two hyphens is worn, and no vote against its figures" {
  texts: [Text] = ["died 18--", "died 18--", "died 1860", "died 1860"]
  expect outcome(texts[..2]) == "Disputed: DIED 18[…]"
  expect outcome(texts[..3]) == "Disputed: DIED 18[60]"
  expect outcome(texts) == "Agreed: DIED 1860"
}

test "two hyphens between words, or apart from them, are still punctuation" {
  expect outcome(["R.I.P. 1799--1862", "R.I.P. 1799--1862"]) == "Agreed: R I P 1799 1862"
  expect outcome(["Ann Lee -- died 1860", "Ann Lee -- died 1860"]) == "Agreed: ANN LEE DIED 1860"
}

test "a hash, and the word unreadable, aren't agreed as part of the inscription" {
  expect outcome(["died 18##", "died 18##"]) == "Disputed: DIED 18[??]"
  expect outcome(["Ann [unreadable] Lee", "Ann Unreadable Lee"]) == "Disputed: ANN […] LEE"
}

type Blot = question_mark | asterisk | underscore | hash

type Worn =
  | letters(first: Blot, more: List<Blot>)
  | dots(spaces: u8, more_spaces: List<u8>)
  | hyphens(extra: u8)
  | word(is_unreadable: Bool, is_round: Bool, capitals: u8)
  | ellipsis

fn Worn.typed(self) -> Text {
  match self {
    :letters(first, more) => ([first] + more).map(it => "{["?", "*", "_", "#"][Int(it)]}").join("")
    :dots(first, more) => "." + ([first] + more).map(it => "{" ".repeat(it % 3)}.").join("")
    :hyphens(extra) => "-".repeat(3 + Int(extra))
    :word(is_unreadable, is_round, capitals) => {
      bare = if is_unreadable { "unreadable" } else { "illegible" }
      word = if is_round { "({bare})" } else { "[{bare}]" }
      word[..capitals % 11].upper_ascii() + word[capitals % 11..]
    }
    :ellipsis => "…"
  }
}

test "any illegible mark, anywhere, stays in the transcription and holds the card back" (
  worn: Worn,
) {
  shown = if worn is :letters(_, more) { "?".repeat(1 + more.size) } else { "…" }
  for frame in ["%", "% LEE", "ANN % LEE", "ANN\n%\nLEE", "ANN %EE", "ANN %"] {
    typed = frame.replace("%", worn.typed())
    found = study_of([typed, typed])
    expect found.stage == :disputed
    expect transcript.bracketed(found.spots) == frame.replace("%", "[{shown}]")
  }

  // After a letter, a first dot may be a full stop, which only adds a space.
  typed = "18{worn.typed()}"
  expect transcript.bracketed(study_of([typed, typed]).spots).replace(" ", "") == "18[{shown}]"
}
