// Finds the places on a stone that someone should look at again.
import ./alignment
import ./collation { Collation, Row }
import ./marks
import ./places { Place, Tile }
import ./transcript { Spot }
import ./verdict

// When this many readers all find a place illegible, another is unlikely to do better.
const readers_to_give_up = 3

// The most pressing kind comes first.
pub table Kind | label: Str {
  disputed     | "readers differ"
  unseen       | "no one reader saw all the copies"
  unconfirmed  | "only one reader made it out"
  illegible    | "nobody has made it out"
  lost         | "probably lost"
}

// One thing that was typed for a place, and who typed it.
pub data Variant { key text: Text, readers: List<Text> }

// `spots` are the whole words that the doubt is in.
pub data Doubt { key place: Place, kind: Kind, spots: List<Spot>, variants: List<Variant> }

pub fn find(collation: Collation, spots: [Spot]) -> List<Doubt> {
  // Each doubtful letter is in a doubt, whose place names its line, its word and its letter.
  claim has_each_doubt(result, spots)

  // The places are worked out with the letters blanked out.
  claim result.map(doubt => doubt.place) == places.find(outline_of(spots)).map(site => site.place)
  claim are_sound(result, collation, spots)

  places.find(outline_of(spots))
    .map(site => doubt_at(collation, site.place, spots[site.start..site.end]))
}

pub fn outline_of(spots: [Spot]) -> List<Tile> {
  claim result.size == spots.size
  claim every at, spot in spots {
    result[at] == Tile { gap: spot.gap, is_agreed: spot.status is :agreed(_) }
  }

  spots.map(spot => Tile { gap: spot.gap, is_agreed: spot.is_agreed() })
}

pub spec fn has_each_doubt(doubts: [Doubt], spots: [Spot]) -> Bool {
  every at, spot in spots {
    spot.status is :agreed(_) or any doubt in doubts {
      doubt.spots.has(spot) and places.points_to(doubt.place, outline_of(spots), at)
    }
  }
}

pub spec fn are_sound(doubts: [Doubt], collation: Collation, spots: [Spot]) -> Bool {
  every doubt in doubts {
    is_kind_of(doubt.kind, collation, doubt.spots)
      and any site in places.find(outline_of(spots)) { site.place == doubt.place }
  }
}

// Visitors aren't sent to a lost place, so each of its doubts has to have beaten three readers.
pub spec fn is_kind_of(kind: Kind, collation: Collation, spots: [Spot]) -> Bool {
  (kind == :lost) == every spot in spots { spot.status is :agreed(_) or is_lost(collation, spot) }
}

pub spec fn is_lost(collation: Collation, spot: Spot) -> Bool {
  spot.status is :illegible(_) and verdict.tally(collation.voices(spot.column), :illegible) >= 3
}

fn doubt_at(collation: Collation, place: Place, words: [Spot]) -> Doubt {
  claim result.place == place
    and result.spots == words
    and is_kind_of(result.kind, collation, words)

  Doubt {
    place,
    kind: kind_of(collation, words.filter(spot => not spot.is_agreed())),
    spots: words.list(),
    variants: variants_of(collation.rows, words),
  }
}

pub fn Doubt.heading(self) -> Text { "{@place.description()}: {@kind.label}" }

pub fn Doubt.detail(self) -> Text {
  @variants.map(variant => "{variant.text} ({variant.readers.join(", ")})").join(" · ")
}

fn kind_of(collation: Collation, doubtful: [Spot]) -> Kind {
  if doubtful.any(spot => spot.status is :disputed(_)) { return :disputed }

  // A copy that was held back is drawn as one reader's letters, but at least two made it out.
  unconfirmed = doubtful.filter(spot => spot.status is :unconfirmed(_))
  if unconfirmed.any(spot => collation.held_back.unseen.has(spot.column)) { return :unseen }
  if not unconfirmed.is_empty() { return :unconfirmed }
  is_beyond_reading = doubtful.all(
    spot => verdict.tally(collation.voices(spot.column), :illegible) >= readers_to_give_up
  )
  if is_beyond_reading { :lost } else { :illegible }
}

fn variants_of(rows: [Row], run: [Spot]) -> List<Variant> {
  (first, last) = (run[0].column, run[run.size - 1].column)
  var readers = Map<Text, List<Text>>()
  for row in rows {
    readers.get_or_insert(typed_between(row, first, last, rows), []).push(row.reading.reader.name)
  }

  readers.map((text, names) => Variant { text, readers: names }).sorted_by(it => -it.readers.size)
}

fn typed_between(row: Row, first: Int, last: Int, rows: [Row]) -> Text {
  typed = marks.spell(alignment.marks_in(row.cells[first..last + 1])).replace("\n", " ")
  if not typed.is_empty() { return typed }

  // A stretch that began earlier may run over the whole place.
  if row.sight_at(first, rows) == :illegible { "…" } else { "left out" }
}
