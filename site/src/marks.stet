// Turns what a visitor typed into the marks that readings are compared by.
//
// Capitals, punctuation and spacing are too unreliable on a worn stone to argue over, so only the
// letters and figures become marks. Each mark remembers the gap before it, for laying it out again.
import unicode

pub type Sign =
  | letter(Char)
  | illegible_letter   // Typed as "?", "*", "_" or "#".
  | illegible_stretch  // Typed as "...", "---" or the like. It stands for any number of letters.

// What comes before a mark, from the narrowest gap to the widest.
pub type Gap = joined | space | new_line

pub data Mark { sign: Sign, gap: Gap }

pub fn Sign.as_letter(self) -> Char? {
  if self is :letter(letter) { letter } else { none }
}

pub fn Sign.symbol(self) -> Char {
  match self {
    :letter(letter) => letter
    :illegible_letter => '?'
    :illegible_stretch => '…'
  }
}

pub fn wider(a: Gap, b: Gap) -> Gap {
  if Int(a) >= Int(b) { a } else { b }
}

pub fn parse(typed: Str) -> List<Mark> {
  spec symbols = in_capitals(typed)

  // An illegible mark never becomes a letter, and nor does any part of one.
  claim every mark in result {
    if mark.sign is :letter(letter) { is_typed_letter(typed, letter) }
  }

  // Stretches aside, there's one mark for each letter, "?", "*", "_" or "#", in the order typed.
  claim result.map(mark => mark.sign).filter(sign => sign != :illegible_stretch)
    == single_signs(symbols)

  // A stretch isn't taken for punctuation.
  claim if has_stretch(symbols) { result.any(mark => mark.sign == :illegible_stretch) }

  standard = standardized(in_capitals(typed))
  var marks = List<Mark>(), gap = Gap.new_line
  for at, symbol in standard {
    invariant marks.map(mark => mark.sign).filter(sign => sign != :illegible_stretch)
      == single_signs(standard[..at])
    invariant if standard[..at].has('…') { marks.any(mark => mark.sign == :illegible_stretch) }

    if sign_for(symbol) is some(sign) {
      is_same_stretch = sign == :illegible_stretch and marks.last()?.sign == sign
      if not (is_same_stretch and gap != :new_line) { marks.push(Mark { sign, gap }) }
      gap = :joined
    } else {
      gap = wider(gap, gap_for(symbol))
    }
  }

  marks
}

pub spec fn is_typed_letter(typed: Str, letter: Char) -> Bool {
  in_capitals(typed).has(letter)
    and letter is not '?' | '*' | '_' | '#' | '…' | '.' | '-'
    and not unicode.is_default_ignorable(letter)
}

pub spec fn single_signs(symbols: [Char]) -> [Sign] {
  symbols.filter(symbol => is_single(symbol)).map(symbol => if symbol is '?' | '*' | '_' | '#' {
    Sign.illegible_letter
  } else {
    :letter(symbol)
  })
}

spec fn is_single(symbol: Char) -> Bool {
  symbol is '?' | '*' | '_' | '#' | '&'
    or (symbol is not '…' | '.' | '-'
      and unicode.is_word_char(symbol)
      and not unicode.is_default_ignorable(symbol))
}

pub spec fn has_stretch(symbols: [Char]) -> Bool {
  any at in 0..symbols.size { begins_stretch(symbols, at) }
}

spec fn begins_stretch(symbols: [Char], at: Int) -> Bool {
  symbols.get(at) == '…'
    or (symbols.get(at) == '.' and symbols.get(at + 1) == '.')
    or (symbols.get(at) == '-' and symbols.get(at + 1) == '-' and symbols.get(at + 2) == '-')
    or (0 <= at
      and symbols.get(at) == '-'
      and symbols.get(at + 1) == '-'
      and is_legible(symbols[..at].last_where(is_visible))
        != is_legible(symbols[at + 2..].first_where(is_visible)))
}

spec fn is_legible(symbol: Char?) -> Bool {
  symbol is some(found) and is_single(found) and found is not '?' | '*' | '_' | '#'
}

// Writes marks out again, with a space or a new line for each gap.
pub fn spell(marks: [Mark]) -> Text {
  var text = ""
  for index, mark in marks {
    if index > 0 { text.add(separator(mark.gap)) }
    text.push_char(mark.sign.symbol())
  }

  text
}

pub table separator(gap: Gap) -> Str {
  :joined   => ""
  :space    => " "
  :new_line => "\n"
}

// The word "illegible" or "unreadable" becomes "…", so that its letters aren't taken for the
// stone's. Its round brackets go with it, since they would split the word that it's in.
pub fn in_capitals(typed: Str) -> List<Char> {
  var text = unicode.nfc(unicode.upper(typed))
  for word in ["ILLEGIBLE", "UNREADABLE"] {
    text = text.replace("({word})", "…").replace(word, "…")
  }

  without_stray_accents(text)
}

// Unicode counts an accent as part of a word even if it's on nothing, or on a "?".
fn without_stray_accents(text: Str) -> List<Char> {
  var symbols = List<Char>(), is_after_letter = false
  for symbol in text.chars {
    if unicode.is_default_ignorable(symbol) {
      symbols.push(symbol)
    } else if is_after_letter or unicode.mark_category(symbol) is none {
      symbols.push(symbol)
      is_after_letter = unicode.is_word_char(symbol)
    }
  }

  symbols
}

// Puts "…" for each way of typing a stretch.
fn standardized(symbols: [Char]) -> List<Char> {
  claim result.filter(symbol => is_single(symbol)) == symbols.filter(symbol => is_single(symbol))
  claim if has_stretch(symbols) { result.has('…') }

  var standard = List<Char>(), at = 0
  while at < symbols.size {
    invariant standard.filter(symbol => is_single(symbol))
      == symbols[..at].filter(symbol => is_single(symbol))
    invariant standard.has('…') or every earlier in 0..at { not begins_stretch(symbols, earlier) }

    length = stretch_length(symbols, at)
    standard.push(if length is none { symbols[at] } else { '…' })
    at += length else 1
  }

  standard
}

// If a stretch begins at `at`, says how many of the symbols it takes.
fn stretch_length(symbols: [Char], at: Int) -> Int? {
  require 0 <= at < symbols.size
  claim if result is some(length) {
    0 < length <= symbols.size - at
      and every symbol in symbols[at..at + length] { not is_single(symbol) }
  }

  claim if begins_stretch(symbols, at) { result is not none }

  rest = symbols[at..]
  match rest {
    ['…', ..] => dot_row(rest).size
    ['-', '-', '-', ..] => rest.find_where(symbol => symbol != '-') else rest.size
    ['-', '-', ..] => if touches_one_letter(symbols[..at], symbols[at + 2..]) { 2 } else { none }
    ['.', ..] => {
      row = dot_row(rest)
      if begins_with_full_stop(row) { none } else { row.size }
    }
    else => none
  }
}

// Two hyphens are the worn end of a word in "18--", but a dash in "1799--1862" or "Lee -- died".
fn touches_one_letter(before: [Char], after: [Char]) -> Bool {
  is_letter(before.last_where(is_visible)) != is_letter(after.first_where(is_visible))
}

fn is_letter(symbol: Char?) -> Bool {
  symbol is some(found) and sign_for(found) is some(:letter(_))
}

fn is_visible(symbol: Char) -> Bool { not unicode.is_default_ignorable(symbol) }

// The first symbol, and the dots that follow it on its line with only spaces between.
fn dot_row(symbols: [Char]) -> [Char] {
  require symbols.size > 0
  claim 0 < result.size <= symbols.size and result == symbols[..result.size]
  claim every at in 1..result.size { not is_single(symbols[at]) }
  claim if symbols.get(1) == '.' { result.size > 1 }

  var length = 1
  for at in 1..symbols.size {
    symbol = symbols[at]
    if symbol == '.' { length = at + 1 } else if not is_space_on_line(symbol) { break }
  }

  symbols[..length]
}

fn is_space_on_line(symbol: Char) -> Bool {
  symbol != '\n' and sign_for(symbol) is none and unicode.trim("{symbol}").is_empty()
}

// A dot is a full stop if it's alone, or stands apart from a whole stretch, as in "Oct. ...".
fn begins_with_full_stop(row: [Char]) -> Bool {
  spaces = row[1..].find('.') else return true
  rest = row[1 + spaces..]
  spaces > 0 and (rest is ['.', '.', ..] or rest.count(symbol => symbol == '.') >= 3)
}

fn sign_for(symbol: Char) -> Sign? {
  if symbol is '?' | '*' | '_' | '#' { return :illegible_letter }
  if symbol == '…' { return :illegible_stretch }

  // Unicode counts some invisible characters as parts of words, such as the one in an emoji "*".
  if unicode.is_default_ignorable(symbol) { return none }
  if symbol == '&' or unicode.is_word_char(symbol) { :letter(symbol) } else { none }
}

// Apostrophes and brackets come inside words, as in "GOD'S" and "JO[?]N". Other punctuation
// separates them, as in "1801-1860".
fn gap_for(symbol: Char) -> Gap {
  match symbol {
    '\n' => :new_line
    '\'' | '’' | '[' | ']' => :joined
    else => if unicode.is_default_ignorable(symbol) { :joined } else { :space }
  }
}
