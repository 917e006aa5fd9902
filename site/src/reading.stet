// A reading is what one person typed for one stone.
import json { Json }
import unicode
import ./marks { Mark }

pub data Reader is Json { name: Text }

// Two names are one reader if they have the same key, so "Ada Vane" and "ada  vane." count once.
pub fn Reader.identity(self) -> Text {
  unicode.split_where(unicode.name_key(@name), c => not unicode.is_word_char(c)).join("")
}

// `typed` is kept exactly as it was typed. A reading that the keeper sets aside counts for nothing.
// `first_reader` is none until the keeper changes the name, and then has the one that was given.
pub data Reading is Json {
  reader: Reader,
  typed: Text,
  is_set_aside: Bool = false,
  first_reader: Reader? = none,
}

// The name that it was handed in under, which never changes and is never shown.
pub fn Reading.signature(self) -> Reader { @first_reader else @reader }

pub fn Reading.credited_to(self, reader: Reader) -> Reading {
  Reading { ..self, reader, first_reader: @signature() }
}

pub fn Reading.marks(self) -> List<Mark> { marks.parse(@typed) }

test "case, spacing and punctuation don't make a different reader" {
  ada = Reader { name: "Ada Vane" }.identity()
  expect Reader { name: " ada  VANE." }.identity() == ada
  expect Reader { name: "Ada\u{200b} Vane" }.identity() == ada
  expect Reader { name: "Ada Vine" }.identity() != ada
  expect Reader { name: "?!" }.identity().is_empty()
}
