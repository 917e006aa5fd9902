// Turns what a visitor typed into the marks that readings are compared by.
//
// Capitals, punctuation and spacing are too unreliable on a worn stone to argue over, so only the
// letters and figures become marks. Each mark remembers the gap before it, for laying it out again.
import unicode

pub type Sign =
  | letter(Char)
  | illegible_letter   // Typed as "?".
  | illegible_stretch  // Typed as "…" or "...". It stands for any number of letters.

// What comes before a mark, from the narrowest gap to the widest.
pub type Gap = joined | space | new_line

pub data Mark { sign: Sign, gap: Gap }

pub fn Sign.as_letter(self) -> Char? {
  if self is :letter(letter) { letter } else { none }
}

pub fn Sign.symbol(self) -> Char {
  match self {
    :letter(letter) => letter
    :illegible_letter => '?'
    :illegible_stretch => '…'
  }
}

pub fn wider(a: Gap, b: Gap) -> Gap {
  if Int(a) >= Int(b) { a } else { b }
}

pub fn parse(typed: Str) -> List<Mark> {
  var marks = List<Mark>(), gap = Gap.new_line
  for symbol in standardized(typed).chars {
    if sign_for(symbol) is some(sign) {
      is_same_stretch = sign == :illegible_stretch and marks.last()?.sign == sign
      if not (is_same_stretch and gap != :new_line) { marks.push(Mark { sign, gap }) }
      gap = :joined
    } else {
      gap = wider(gap, gap_for(symbol))
    }
  }

  marks
}

// Writes marks out again, with a space or a new line for each gap.
pub fn spell(marks: [Mark]) -> Text {
  var text = ""
  for index, mark in marks {
    if index > 0 { text.add(separator(mark.gap)) }
    text.push_char(mark.sign.symbol())
  }

  text
}

pub table separator(gap: Gap) -> Str {
  :joined   => ""
  :space    => " "
  :new_line => "\n"
}

fn standardized(typed: Str) -> Text {
  var text = unicode.nfc(unicode.upper(typed)).replace("[ILLEGIBLE]", "…").replace("...", "…")

  // A row of dots is one stretch, however many are left over from the threes.
  while text.contains("….") { text = text.replace("….", "…") }
  text
}

fn sign_for(symbol: Char) -> Sign? {
  if symbol == '?' { return :illegible_letter }
  if symbol == '…' { return :illegible_stretch }
  if symbol == '&' or unicode.is_word_char(symbol) { :letter(symbol) } else { none }
}

// Apostrophes and brackets come inside words, as in "GOD'S" and "JO[?]N". Other punctuation
// separates them, as in "1801-1860".
fn gap_for(symbol: Char) -> Gap {
  match symbol {
    '\n' => :new_line
    '\'' | '’' | '[' | ']' => :joined
    else => :space
  }
}
