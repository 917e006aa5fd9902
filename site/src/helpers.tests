import time
import ./lock { Key, Lock }
import ./marks
import ./reading { Reader, Reading }
import ./study { Study }
import ./transcript

const names: [Str] = ["Ada", "Ben", "Cy", "Di", "Eve", "Flo", "Gus"]

pub const day = time.Date { year: 2027, month: 1, day: 9 }

// Gives each text to a different reader: Ada, Ben, Cy and so on.
pub fn readings(texts: [Text]) -> List<Reading> {
  List.filled_by(texts.size, i => Reading { reader: Reader { name: names[i] }, typed: texts[i] })
}

pub fn study_of(texts: [Text]) -> Study { study.of(readings(texts)) }

pub fn transcribed(texts: [Text]) -> Text { transcript.bracketed(study_of(texts).spots) }

// Builds texts from so few pieces that generated readings often overlap.
pub fn generated_readings(picks: [List<u8>]) -> List<Reading> {
  pieces = ["A", "B", "AB", "8", "?", "…", " ", "\n"]
  texts = picks.first_items(5)
    .map(list => list.first_items(30).map(pick => "{pieces[Int(pick) % pieces.size]}").join(""))
  readings(texts)
}

// Gives a card's stage and its transcription, having tried every text under every reader's name.
pub fn outcome(texts: [Text]) -> Text {
  var outcomes = List<Text>()
  for turn in 0..texts.size {
    turned = texts[turn..] + texts[..turn]
    for order in [turned, turned.reversed()] {
      found = study_of(order)
      outcomes.push_unique("{found.stage.label}: {transcript.bracketed(found.spots)}")
    }
  }

  outcomes.join(" or ")
}

pub fn keepers_key() -> Key {
  var lock = Lock()
  lock.choose("lychgate", "salt")
  lock.open("lychgate") else panic("it's the same passphrase")
}

// Has a "?" for each letter that isn't agreed.
pub fn agreed_text(found: Study) -> Text {
  var text = ""
  for spot in found.spots {
    text.add(marks.separator(spot.gap))
    text.push_char(if spot.is_agreed() { spot.symbol() } else { '?' })
  }

  text
}
