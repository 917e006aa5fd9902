// Sets out the carving on an invented stone, letter by letter, so that each can be worn by itself.

// Each motif is a path, drawn around the origin.
pub table Motif | path: Str {
  urn           | "M-15 40H15M-9 40Q0 30-4 24Q-27 12-24-14H24Q27 12 4 24Q0 30 9 40M-24-14Q-12-20-9-29H9Q12-20 24-14M0-29V-39M-24-8Q-42-14-36 2Q-32 10-20 8M24-8Q42-14 36 2Q32 10 20 8M-17-5Q0 12 17-5"
  anchor        | "M0-26V40M-17-15H17M-33 14Q-26 37 0 40Q26 37 33 14M-38 23L-33 12L-23 19M38 23L33 12L23 19M0-26A7 7 0 1 1 0.1-26"
  cross         | "M-6-38H6V-14H30V-2H6V42H-6V-2H-30V-14H-6ZM-21-14A22 22 0 0 1-6-29M6-29A22 22 0 0 1 21-14M21-2A22 22 0 0 1 6 13M-6 13A22 22 0 0 1-21-2"
  hourglass     | "M-20-26H20M-20 36H20M-15-26Q-15-4 0 5Q-15 14-15 36M15-26Q15-4 0 5Q15 14 15 36M-22-4Q-50-26-88-20Q-86-8-75-6Q-73 4-60 4Q-56 13-42 11Q-34 19-22 14M22-4Q50-26 88-20Q86-8 75-6Q73 4 60 4Q56 13 42 11Q34 19 22 14"
  willow        | "M-22 42H22M0 42V-14M0-14Q-8-44-26-26Q-40-10-40 24M0-14Q8-44 26-26Q40-10 40 24M0-8Q-12-26-21-10Q-27 2-27 30M0-8Q12-26 21-10Q27 2 27 30M0 2Q-13-6-14 26M0 2Q13-6 14 26"
  rose          | "M0-8A8 8 0 1 0 0.1-8M-11-15A15 15 0 1 1 11-15A15 15 0 1 1 18 6A15 15 0 1 1 0 19A15 15 0 1 1-18 6A15 15 0 1 1-11-15"
}

// The names are those of the gradients that fade part of a letter.
pub type Wear = sound | faint | left | right | foot | flaked

// `wear` has a character for each letter: "." for a faint one, "<" or ">" for
// one that has lost that side, "_" for one that has lost its foot, and "#" where the face has
// flaked off.
pub data Line { text: Text, wear: Text = "", size: F64 = 23.0 }

pub data Carving { motif: Motif, color: Literal, lines: List<Line> }

pub data Glyph { letter: Char, x: F64, wear: Wear }

// A line that's been set out, centered on a stone that's 400 wide.
pub data SetLine { glyphs: List<Glyph>, left: F64, width: F64, baseline: F64, size: F64 }

const widest_line = 284.0

pub fn Carving.set_out(self) -> List<SetLine> {
  pitch = 290.0 / F64(@lines.size)
  List.filled_by(@lines.size, i => set_line(@lines[i], 172.0 + (F64(i) + 0.6) * pitch))
}

fn set_line(line: Line, baseline: F64) -> SetLine {
  var ems = 0.0
  for letter in line.text.chars { ems += advance(letter) }
  size = min(line.size, widest_line / ems)
  left = 200.0 - ems * size / 2.0

  var glyphs = List<Glyph>(), x = left
  for letter in line.text.chars {
    wear = wear_for(line.wear.bytes.get(glyphs.size) else ' ')
    glyphs.push(Glyph { letter, x: x + advance(letter) * size / 2.0, wear })
    x += advance(letter) * size
  }

  SetLine { glyphs, left, width: ems * size, baseline, size }
}

// The room that a letter takes, as a share of its size.
fn advance(letter: Char) -> F64 {
  match letter {
    ' ' | 'I' => 0.44
    'J' | '–' | '0'..='9' => 0.58
    'S' | 'P' | 'F' => 0.66
    'M' | 'W' => 1.02
    else => 0.79
  }
}

fn wear_for(code: u8) -> Wear {
  match code {
    '.' => :faint
    '<' => :left
    '>' => :right
    '_' => :foot
    '#' => :flaked
    else => :sound
  }
}
