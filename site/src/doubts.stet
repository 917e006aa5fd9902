// Finds the places on a stone that someone should look at again.
import ./alignment
import ./collation { Collation, Row }
import ./marks
import ./transcript { Spot }
import ./verdict

// When this many readers all find a place illegible, another is unlikely to do better.
const readers_to_give_up = 3

// Both ends are included.
pub data Span { first: Int, last: Int }

// Where to look. It has only numbers, so that it can be shown to someone who hasn't read the stone.
// Lines, words and letters count from 1. `letters` is there if the doubt is in part of one word,
// and `percent` is how far along the line it lies.
pub data Place { line: Int, words: Span, letters: Span?, percent: Span }

// The most pressing kind comes first.
pub table Kind | label: Str {
  disputed     | "readers differ"
  unconfirmed  | "only one reader made it out"
  illegible    | "nobody has made it out"
  lost         | "probably lost"
}

// One thing that was typed for a place, and who typed it.
pub data Variant { key text: Text, readers: List<Text> }

// `spots` are the whole words that the doubt is in.
pub data Doubt { key place: Place, kind: Kind, spots: List<Spot>, variants: List<Variant> }

// Neighboring words that are both in doubt make one place, which keeps the list short.
pub fn find(collation: Collation, spots: [Spot]) -> List<Doubt> {
  var doubts = List<Doubt>()
  for index, line in transcript.split(spots, :new_line) {
    var words_before = 0
    for words in transcript.split(line, :space).chunks_by(word => has_doubt(word)) {
      if has_doubt(words[0]) {
        run = words.flatten()
        numbers = Span { first: words_before + 1, last: words_before + words.size }
        doubts.push(Doubt {
          place: place_of(run, line, index + 1, numbers),
          kind: kind_of(collation, run.filter(spot => not spot.is_agreed())),
          spots: run,
          variants: variants_of(collation.rows, run),
        })
      }

      words_before += words.size
    }
  }

  doubts
}

pub fn Doubt.heading(self) -> Text { "{@place.description()}: {@kind.label}" }

pub fn Doubt.detail(self) -> Text {
  @variants.map(variant => "{variant.text} ({variant.readers.join(", ")})").join(" · ")
}

pub fn Place.description(self) -> Text {
  words = "Line {@line}, {@words.named("word")}"
  if @letters is some(letters) { "{words}, {letters.named("letter")}" } else { words }
}

fn Span.named(self, noun: Str) -> Text {
  if @first == @last { "{noun} {@first}" } else { "{noun}s {@first}–{@last}" }
}

fn has_doubt(word: [Spot]) -> Bool { word.any(spot => not spot.is_agreed()) }

fn place_of(run: [Spot], line: [Spot], number: Int, words: Span) -> Place {
  first = run.find_where(spot => not spot.is_agreed()) else panic("a run has a doubt in it")
  last = run.find_last_where(spot => not spot.is_agreed()) else first
  is_part_of_word = words.first == words.last and last - first + 1 < run.size

  // The spaces take up room on the stone too.
  length = line.size + line.count(spot => spot.gap == :space)
  from = offset_in(line, run[first]) * 100 / length
  to = (offset_in(line, run[last]) + 1) * 100 / length

  Place {
    line: number,
    words,
    letters: if is_part_of_word { Span { first: first + 1, last: last + 1 } } else { none },
    percent: Span { first: from, last: to },
  }
}

fn offset_in(line: [Spot], spot: Spot) -> Int {
  letters = line.count(other => other.column < spot.column)
  letters + line.count(other => other.column <= spot.column and other.gap == :space)
}

fn kind_of(collation: Collation, doubtful: [Spot]) -> Kind {
  if doubtful.any(spot => spot.status is :disputed(_)) { return :disputed }
  if doubtful.any(spot => spot.status is :unconfirmed(_)) { return :unconfirmed }
  is_lost = doubtful.all(
    spot => verdict.tally(collation.voices(spot.column), :illegible) >= readers_to_give_up
  )
  if is_lost { :lost } else { :illegible }
}

fn variants_of(rows: [Row], run: [Spot]) -> List<Variant> {
  (first, last) = (run[0].column, run[run.size - 1].column)
  var readers = Map<Text, List<Text>>()
  for row in rows {
    readers.get_or_insert(typed_between(row, first, last, rows), []).push(row.reading.reader.name)
  }

  readers.map((text, names) => Variant { text, readers: names }).sorted_by(it => -it.readers.size)
}

fn typed_between(row: Row, first: Int, last: Int, rows: [Row]) -> Text {
  typed = marks.spell(alignment.marks_in(row.cells[first..last + 1])).replace("\n", " ")
  if not typed.is_empty() { return typed }

  // A stretch that began earlier may run over the whole place.
  if row.sight_at(first, rows) == :illegible { "…" } else { "left out" }
}
