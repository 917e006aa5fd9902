// Says where a transcription's doubts are. Visitors see that before they read the stone, so this
// file is only given an outline, which has no letters.
import json { Json }
import ./marks { Gap }

// The room that one letter takes up.
pub data Tile { gap: Gap, is_agreed: Bool }

// Both ends are included.
pub data Span is Json { first: Int, last: Int }

// Where to look. It has only numbers, so that it can be shown to someone who hasn't read the stone.
// Lines, words and letters count from 1. `letters` is there if the doubt is in part of one word,
// and `percent` is how far along the line it lies.
pub data Place { line: Int, words: Span, letters: Span?, percent: Span }

// A place, with the tiles `start..end` of the whole words that it's in.
pub data Site { place: Place, start: Int, end: Int }

data Position { line: Int, word: Int, letter: Int }

// Neighboring words that are both in doubt make one place, which keeps the list short.
pub fn find(outline: [Tile]) -> List<Site> {
  claim every at, tile in outline {
    tile.is_agreed or any site in result {
      site.start <= at < site.end and points_to(site.place, outline, at)
    }
  }

  // Nobody is sent to a place with no doubt in it.
  claim every site in result {
    0 <= site.start < site.end <= outline.size and any at in site.start..site.end {
      not outline[at].is_agreed and points_to(site.place, outline, at)
    }
  }

  positions = positions_in(outline)
  spans = doubtful_spans(outline, positions)
  sites = spans.map(span => site_of(span, positions))
  prove every i, span in spans {
    sites[i].start <= span.first and points_to(sites[i].place, outline, span.first)
  }

  sites
}

// The place takes in the line, the word and the letter of the tile `at`.
pub spec fn points_to(place: Place, outline: [Tile], at: Int) -> Bool {
  0 <= at < outline.size
    and takes_in(place, line_at(outline, at), word_at(outline, at), letter_at(outline, at))
}

spec fn takes_in(place: Place, line: Int, word: Int, letter: Int) -> Bool {
  place.line == line
    and place.words.first <= word <= place.words.last
    and (if place.letters is some(letters) { letters.first <= letter <= letters.last })
}

spec fn line_at(outline: [Tile], at: Int) -> Int {
  require 0 <= at < outline.size

  1 + outline[1..at + 1].count(tile => tile.gap == :new_line)
}

spec fn word_at(outline: [Tile], at: Int) -> Int {
  require 0 <= at < outline.size

  if at == 0 or outline[at].gap == :new_line { return 1 }
  word_at(outline, at - 1) + if outline[at].gap == :space { 1 } else { 0 }
}

spec fn letter_at(outline: [Tile], at: Int) -> Int {
  require 0 <= at < outline.size

  if at == 0 or outline[at].gap != :joined { 1 } else { letter_at(outline, at - 1) + 1 }
}

pub fn Place.description(self) -> Text { describe(@line, @words, @letters) }

pub fn describe(line: Int, words: Span, letters: Span?) -> Text {
  text = "Line {line}, {words.named("word")}"
  if letters is some(span) { "{text}, {span.named("letter")}" } else { text }
}

fn Span.named(self, noun: Str) -> Text {
  if @first == @last { "{noun} {@first}" } else { "{noun}s {@first}–{@last}" }
}

fn positions_in(outline: [Tile]) -> List<Position> {
  claim result.size == outline.size and are_positions(result, outline) and are_in_order(result)

  var positions = List<Position>()
  for tile in outline {
    positions.push(
      if positions.last() is some(last) {
        last.next(tile.gap)
      } else {
        Position { line: 1, word: 1, letter: 1 }
      }
    )
  }

  positions
}

fn Position.next(self, gap: Gap) -> Position {
  match gap {
    :joined => Position { ..self, letter: @letter + 1 }
    :space => Position { line: @line, word: @word + 1, letter: 1 }
    :new_line => Position { line: @line + 1, word: 1, letter: 1 }
  }
}

// Gives the first and the last doubtful tile of each place.
fn doubtful_spans(outline: [Tile], positions: [Position]) -> List<Span> {
  proved require positions.size == outline.size
  claim every span in result {
    is_on_one_line(span, positions) and not outline[span.first].is_agreed
  }

  claim every at, tile in outline {
    tile.is_agreed or any span in result { span.first <= at <= span.last }
  }

  var spans = List<Span>()
  for at, tile in outline {
    if tile.is_agreed { continue }
    if spans.last() is some(span) and are_near(positions[span.last], positions[at]) {
      spans[spans.size - 1].last = at
    } else {
      spans.push(Span { first: at, last: at })
    }
  }

  spans
}

fn are_near(a: Position, b: Position) -> Bool { a.line == b.line and b.word <= a.word + 1 }

fn site_of(span: Span, positions: [Position]) -> Site {
  proved require is_on_one_line(span, positions) and are_in_order(positions)
  claim 0 <= result.start <= span.first and span.last < result.end <= positions.size
  claim every at in span.first..=span.last {
    takes_in(result.place, positions[at].line, positions[at].word, positions[at].letter)
  }

  (first, last) = (positions[span.first], positions[span.last])
  rest = positions[span.last + 1..]
  start = span.first + 1 - first.letter
  end = span.last + 1 + (rest.find_where(next => next.letter == 1) else rest.size)
  is_part_of_word = first.word == last.word and (start < span.first or span.last + 1 < end)
  place = Place {
    line: first.line,
    words: Span { first: first.word, last: last.word },
    letters: if is_part_of_word { Span { first: first.letter, last: last.letter } } else { none },
    percent: percent_along(span, positions),
  }

  Site { place, start, end }
}

// The spaces take up room on the stone too.
fn percent_along(span: Span, positions: [Position]) -> Span {
  line = positions[span.first].line
  start = positions.partition_point(position => position.line < line)
  last = positions.partition_point(position => position.line <= line) - 1
  offsets = [span.first, span.last, last].map(at => at - start + positions[at].word - 1)
  length = offsets[2] + 1
  Span { first: offsets[0] * 100 / length, last: (offsets[1] + 1) * 100 / length }
}

spec fn are_positions(positions: [Position], outline: [Tile]) -> Bool {
  positions.size <= outline.size and every at, position in positions {
    position.line == line_at(outline, at)
      and position.word == word_at(outline, at)
      and position.letter == letter_at(outline, at)
  }
}

spec fn are_in_order(positions: [Position]) -> Bool {
  every later, b in positions {
    1 <= b.letter <= later + 1 and every a in positions[..later] {
      a.line < b.line
        or (a.line == b.line and (a.word < b.word or (a.word == b.word and a.letter < b.letter)))
    }
  }
}

spec fn is_on_one_line(span: Span, positions: [Position]) -> Bool {
  0 <= span.first <= span.last < positions.size
    and positions[span.first].line == positions[span.last].line
}
