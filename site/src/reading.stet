// A reading is what one person typed for one stone.
import json { Json }
import unicode
import ./marks { Mark }

pub data Reader is Json { name: Text }

// Two names are one reader if they have the same key, so "Ada Vane" and "ada  vane." count once.
pub fn Reader.identity(self) -> Text {
  unicode.split_where(unicode.name_key(@name), c => not unicode.is_word_char(c)).join("")
}

pub fn Reader.is_same_as(self, other: Reader) -> Bool { @identity() == other.identity() }

// The board's claims have this word of their own, so that they would catch a slip in `is_same_as`.
pub spec fn same_reader(a: Reader, b: Reader) -> Bool { a.identity() == b.identity() }

// A name needs a letter or a figure.
pub fn Reader.has_name(self) -> Bool { not @identity().is_empty() }

// `reader` is the current name, which the keeper can change. `typed` is kept exactly as it was
// typed. A reading that the keeper sets aside counts for nothing.
pub data Reading is Json {
  reader: Reader,
  typed: Text,
  is_set_aside: Bool = false,
  first_reader: Reader? = none,  // Saved boards have this key. Read it by `handed_in_under`.
}

// This name never changes, and is never shown. It's only stored once the keeper changes the other.
pub fn Reading.handed_in_under(self) -> Reader { @first_reader else @reader }

pub fn Reading.renamed_to(self, reader: Reader) -> Reading {
  Reading { ..self, reader, first_reader: @handed_in_under() }
}

pub fn Reading.marks(self) -> List<Mark> { marks.parse(@typed) }

test "case, spacing and punctuation don't make a different reader" {
  ada = Reader { name: "Ada Vane" }.identity()
  expect Reader { name: " ada  VANE." }.identity() == ada
  expect Reader { name: "Ada\u{200b} Vane" }.identity() == ada
  expect Reader { name: "Ada Vine" }.identity() != ada
  expect Reader { name: "?!" }.identity().is_empty()
}
