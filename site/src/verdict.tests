// Each character is a different reader's sight: a letter, "?", "-" for nothing or " " for skipped.
fn voices(sights: Str) -> List<Voice> {
  var found = List<Voice>()
  for symbol in sights.chars {
    sight: Sight = match symbol {
      '?' => :illegible
      '-' => :nothing
      ' ' => :skipped
      else => :letter(symbol)
    }

    found.push(Voice { reader: Reader { name: "Reader {found.size}" }, sight })
  }

  found
}

test "a letter needs two readers" {
  expect decide(voices("")) == :doubtful
  expect decide(voices("A")) == :doubtful
  expect decide(voices("AA")) == :agreed('A')
}

test "one reader under two spellings is still one reader" {
  twice = ["Ada", "ADA "].map(name => Voice { reader: Reader { name }, sight: :letter('A') })
  expect decide(twice) == :doubtful
}

test "an illegible mark neither supports a letter nor opposes it" {
  expect decide(voices("A???")) == :doubtful
  expect decide(voices("????")) == :doubtful
  expect decide(voices("AA?? ")) == :agreed('A')
}

test "a letter needs two thirds of the clear sights" {
  expect decide(voices("38")) == :doubtful
  expect decide(voices("838")) == :agreed('8')
  expect decide(voices("3388")) == :doubtful
  expect decide(voices("33388")) == :doubtful
  expect decide(voices("AAB-")) == :doubtful
  expect decide(voices("883333")) == :agreed('3')
}

test "a stray letter is dropped once two readers have read past it" {
  expect decide(voices("A-")) == :doubtful
  expect decide(voices("A  ")) == :doubtful
  expect decide(voices("A--")) == :empty
  expect decide(voices("?--")) == :empty
  expect decide(voices("??--")) == :doubtful
}
