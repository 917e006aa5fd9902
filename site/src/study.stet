// A study is all that can be worked out from one stone's readings. None of it is ever saved.
import ./blanks
import ./collation { Collation }
import ./dates { Finding }
import ./doubts { Doubt }
import ./copies
import ./extras
import ./marks
import ./reading { Reader, Reading }
import ./transcript { Spot }

pub table Stage | label: Str {
  unread        | "Unread"
  read_once     | "Read once"
  disputed      | "Disputed"
  agreed        | "Agreed"
}

// Dates that don't add up, in one person's reading, or in the agreed letters if `reader` is none.
pub data Flag { reader: Text?, text: Text }

pub fn Flag.source(self) -> Text {
  if @reader is some(name) { "In the reading by {name}" } else { "In the agreed letters" }
}

pub data Study {
  collation: Collation,
  stage: Stage,
  spots: List<Spot>,
  doubts: List<Doubt>,
  findings: List<Finding>,
  flags: List<Flag>,
}

pub fn of(readings: [Reading]) -> Study {
  spec counted = readings.count(reading => not reading.is_set_aside)
  claim (result.stage == :unread) == (counted == 0)
  claim (result.stage == :read_once) == (counted == 1)

  // A card is agreed just when it has some letters, and not one of them is in doubt.
  claim (result.stage == :agreed)
    == (counted >= 2
      and not result.spots.is_empty()
      and result.spots.all(spot => spot.status is :agreed(_)))

  // The dates play no part in which letters are shown.
  claim result.collation == collation.collate(readings)
  claim result.spots == transcript.transcribe(collation.collate(readings))

  // Two different readers typed each letter that's shown as agreed, at that very place.
  claim every spot in result.spots {
    if spot.status is :agreed(letter) {
      collation.two_readers_typed(result.collation.rows, spot.column, letter)
    }
  }

  // It's a letter in what they handed in, and not an illegible mark, and neither was set aside.
  claim every spot in result.spots {
    if spot.status is :agreed(letter) { collation.two_readings_have(readings, letter) }
  }

  // Nothing that anyone typed is left out, unless two different readers read past it.
  claim every column in 0..result.collation.verdicts.size {
    result.spots.any(spot => spot.column == column)
      or blanks.two_readers_read_past(result.collation.rows, column)
  }

  // The transcription shows the collation's verdicts, column by column.
  spec shown = transcript.verdicts_shown(result.spots, result.collation.verdicts.size)
  claim shown == result.collation.verdicts

  // No more copies of a repeat are shown as agreed than two different readers each filled.
  claim every repeat in extras.repeats_in(result.collation.rows, result.collation.votes) {
    copies.two_readers_filled(result.collation.rows, repeat, shown)
  }

  // Wherever a word shows an agreed letter twice running, two different readers each typed two.
  claim every i in 1..result.spots.size {
    (before, spot) = (result.spots[i - 1], result.spots[i])
    if spot.is_agreed() and spot.status == before.status and spot.gap == :joined {
      copies.two_readers_typed_both(result.collation.rows, before.column, spot.column)
    }
  }

  collated = collation.collate(readings)
  spots = transcript.transcribe(collated)
  stage = stage_of(collated.rows.size, spots)
  findings = dates.check(agreed_text(spots))
  Study {
    collation: collated,
    stage,
    spots,
    doubts: if stage == :disputed { doubts.find(collated, spots) } else { [] },
    findings,
    flags: flags_in(collated, findings, stage),
  }
}

// It's rounded down, so that only a finished stone gets 100.
pub fn Study.agreed_percent(self) -> Int {
  if @spots.is_empty() { 0 } else { @agreed_letters() * 100 / @spots.size }
}

fn Study.agreed_letters(self) -> Int { @spots.count(spot => spot.is_agreed()) }

// The difference that one person's reading makes. It can lose letters as well as gain them.
pub data Contribution { stage_without: Stage, letters_gained: Int }

pub fn contribution(readings: [Reading], reader: Reader) -> Contribution {
  without = of(readings.filter(reading => reading.reader != reader))
  Contribution {
    stage_without: without.stage,
    letters_gained: of(readings).agreed_letters() - without.agreed_letters(),
  }
}

fn stage_of(readers: Size, spots: [Spot]) -> Stage {
  match readers {
    0 => :unread
    1 => :read_once
    else => if not spots.is_empty() and spots.all(spot => spot.is_agreed()) {
      :agreed
    } else {
      :disputed
    }
  }
}

fn agreed_text(spots: [Spot]) -> Text {
  marks.spell(spots.map(spot => marks.Mark { sign: agreed_sign(spot), gap: spot.gap }))
}

fn agreed_sign(spot: Spot) -> marks.Sign {
  match spot.status {
    :agreed(letter) => :letter(letter)
    :illegible(sign) => sign
    else => :illegible_letter
  }
}

// Until a stone is agreed, a fault in one person's dates is worth a look too.
fn flags_in(collated: Collation, findings: [Finding], stage: Stage) -> List<Flag> {
  var flags = faults(findings).map(text => Flag { reader: none, text })
  if stage == :agreed { return flags }

  for row in collated.rows {
    for text in faults(dates.check(marks.spell(row.reading.marks()))) {
      if not flags.any(flag => flag.text == text) {
        flags.push(Flag { reader: row.reading.reader.name, text })
      }
    }
  }

  flags
}

fn faults(findings: [Finding]) -> List<Text> {
  findings.filter(finding => finding.outcome == :flagged).map(finding => finding.text)
}
