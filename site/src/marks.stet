// Turns what a visitor typed into the marks that readings are compared by.
//
// Capitals, punctuation and spacing are too unreliable on a worn stone to argue over, so only the
// letters and figures become marks. Each mark remembers the gap before it, for laying it out again.
import unicode

pub type Sign =
  | letter(Char)
  | illegible_letter   // Typed as "?", "*" or "_".
  | illegible_stretch  // Typed as "...", "---" or the like. It stands for any number of letters.

// What comes before a mark, from the narrowest gap to the widest.
pub type Gap = joined | space | new_line

pub data Mark { sign: Sign, gap: Gap }

pub fn Sign.as_letter(self) -> Char? {
  if self is :letter(letter) { letter } else { none }
}

pub fn Sign.symbol(self) -> Char {
  match self {
    :letter(letter) => letter
    :illegible_letter => '?'
    :illegible_stretch => '…'
  }
}

pub fn wider(a: Gap, b: Gap) -> Gap {
  if Int(a) >= Int(b) { a } else { b }
}

pub fn parse(typed: Str) -> List<Mark> {
  var marks = List<Mark>(), gap = Gap.new_line
  for symbol in standardized(typed) {
    if sign_for(symbol) is some(sign) {
      is_same_stretch = sign == :illegible_stretch and marks.last()?.sign == sign
      if not (is_same_stretch and gap != :new_line) { marks.push(Mark { sign, gap }) }
      gap = :joined
    } else {
      gap = wider(gap, gap_for(symbol))
    }
  }

  marks
}

// Writes marks out again, with a space or a new line for each gap.
pub fn spell(marks: [Mark]) -> Text {
  var text = ""
  for index, mark in marks {
    if index > 0 { text.add(separator(mark.gap)) }
    text.push_char(mark.sign.symbol())
  }

  text
}

pub table separator(gap: Gap) -> Str {
  :joined   => ""
  :space    => " "
  :new_line => "\n"
}

// Puts the text in capitals, with "…" for each way of typing a stretch.
fn standardized(typed: Str) -> List<Char> {
  text = unicode.nfc(unicode.upper(typed)).replace("[ILLEGIBLE]", "…").replace("(ILLEGIBLE)", "…")
  symbols = text.chars.list()
  var standard = List<Char>(), at = 0
  while at < symbols.size {
    length = stretch_length(symbols[at..])
    standard.push(if length is none { symbols[at] } else { '…' })
    at += length else 1
  }

  standard
}

// If the symbols begin with a stretch, says how many of them it takes.
fn stretch_length(symbols: [Char]) -> Int? {
  match symbols {
    ['…', ..] => dot_row(symbols).size
    ['-', '-', '-', ..] => symbols.find_where(symbol => symbol != '-') else symbols.size
    ['.', ..] => {
      row = dot_row(symbols)
      if begins_with_full_stop(row) { none } else { row.size }
    }
    else => none
  }
}

// The first symbol, and the dots that follow it on its line with only spaces between.
fn dot_row(symbols: [Char]) -> [Char] {
  var length = 1
  for at in 1..symbols.size {
    symbol = symbols[at]
    if symbol == '.' {
      length = at + 1
    } else if symbol == '\n' or not unicode.trim("{symbol}").is_empty() {
      break
    }
  }

  symbols[..length]
}

// A dot is a full stop if it's alone, or stands apart from a whole stretch, as in "Oct. ...".
fn begins_with_full_stop(row: [Char]) -> Bool {
  spaces = row[1..].find('.') else return true
  rest = row[1 + spaces..]
  spaces > 0 and (rest is ['.', '.', ..] or rest.count(symbol => symbol == '.') >= 3)
}

fn sign_for(symbol: Char) -> Sign? {
  if symbol is '?' | '*' | '_' { return :illegible_letter }
  if symbol == '…' { return :illegible_stretch }
  if symbol == '&' or unicode.is_word_char(symbol) { :letter(symbol) } else { none }
}

// Apostrophes and brackets come inside words, as in "GOD'S" and "JO[?]N". Other punctuation
// separates them, as in "1801-1860".
fn gap_for(symbol: Char) -> Gap {
  match symbol {
    '\n' => :new_line
    '\'' | '’' | '[' | ']' => :joined
    else => :space
  }
}
