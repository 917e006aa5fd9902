// A study is all that can be worked out from one stone's readings. None of it is ever saved.
import json { Json }
import ./blanks_spec
import ./collation { Collation, Row }
import ./dates { Finding }
import ./doubts { Doubt }
import ./gaps
import ./holding/doubles
import ./holding/doubles_spec
import ./holding/outvoting_spec
import ./marks
import ./reading { Reading }
import ./transcript { Spot }

pub table Stage    | label: Str {
  unread           | "Unread"
  read_once        | "Read once"
  disputed         | "Disputed"
  agreed           | "Agreed"
  closed_with_gaps | "Closed with gaps"
}

// Dates that don't add up, in one person's reading, or in the agreed letters if `reader` is none.
pub data Flag is Json { reader: Text?, text: Text }

pub fn Flag.source(self) -> Text {
  if @reader is some(name) { "In the reading by {name}" } else { "In the agreed letters" }
}

// `stage` is what the readings alone come to. The one to show is from `closures.stage_of`.
pub data Study {
  collation: Collation,
  stage: Stage,
  spots: List<Spot>,
  doubts: List<Doubt>,
  findings: List<Finding>,
  flags: List<Flag>,
}

pub fn of(readings: [Reading]) -> Study {
  spec counted = readings.count(reading => not reading.is_set_aside)
  claim (result.stage == :unread) == (counted == 0)
  claim (result.stage == :read_once) == (counted == 1)
  claim result.stage != :closed_with_gaps

  // A card is agreed just when it has some letters, and not one of them is in doubt.
  claim (result.stage == :agreed)
    == (counted >= 2
      and not result.spots.is_empty()
      and result.spots.all(spot => spot.status is :agreed(_)))

  // The dates play no part in which letters are shown.
  claim result.collation == collation.collate(readings)
  claim result.spots == transcript.transcribe(collation.collate(readings))

  // Two different readers typed each letter that's shown as agreed, at that very place.
  claim every spot in result.spots {
    if spot.status is :agreed(letter) {
      collation.two_readers_typed(result.collation.rows, spot.column, letter)
    }
  }

  // It's a letter in what they handed in, and not an illegible mark, and neither was set aside.
  claim every spot in result.spots {
    if spot.status is :agreed(letter) { collation.two_readings_have(readings, letter) }
  }

  // Nothing that anyone typed is left out, unless two different readers read past it.
  claim every column in 0..result.collation.verdicts.size {
    result.spots.any(spot => spot.column == column)
      or blanks_spec.two_readers_read_past(result.collation.rows, column)
  }

  // The transcription shows the collation's verdicts, column by column.
  spec shown = transcript.verdicts_shown(result.spots, result.collation.verdicts.size)
  claim shown == result.collation.verdicts

  // In what's shown, two readers haven't outvoted three letters or over a third of anyone's line.
  claim outvoting_spec.lines_are_kept(result.collation.rows, shown)

  // No more copies of a repeat are shown as agreed than two different readers each filled.
  claim every repeat in doubles.repeats_in(result.collation.rows, result.collation.votes) {
    doubles_spec.two_readers_filled(result.collation.rows, repeat, shown)
  }

  // Wherever a word shows an agreed letter twice running, two different readers each typed two.
  claim every i in 1..result.spots.size {
    (before, spot) = (result.spots[i - 1], result.spots[i])
    if spot.is_agreed() and spot.status == before.status and spot.gap == :joined {
      doubles_spec.two_readers_typed_both(result.collation.rows, before.column, spot.column)
    }
  }

  // Each doubtful letter of a disputed stone is in a place to look at again.
  claim if result.stage == :disputed { doubts.has_each_doubt(result.doubts, result.spots) }
  claim result.stage == :disputed or result.doubts.is_empty()
  claim doubts.are_sound(result.doubts, result.collation, result.spots)

  // Each fault in the agreed letters is flagged, even on a stone that's agreed.
  claim result.findings == dates.check(agreed_text(result.spots))
  claim result.flags.count(flag => flag.reader is none)
    == dates.fault_count(agreed_text(result.spots))

  // Until then, so is each fault in any one reading. Spacing is never agreed, so afterwards each
  // fault that shows in the agreed letters as any one reader spaced them is flagged too.
  claim has_just_the_faults(
    result.flags, result.findings, result.collation.rows, result.spots, result.stage,
  )

  collated = collation.collate(readings)
  spots = transcript.transcribe(collated)
  stage = stage_of(collated.rows.size, spots)
  findings = dates.check(agreed_text(spots))
  Study {
    collation: collated,
    stage,
    spots,
    doubts: if stage == :disputed { doubts.find(collated, spots) } else { [] },
    findings,
    flags: flags_in(collated.rows, spots, findings, stage),
  }
}

// It's rounded down, so that only a finished stone gets 100.
pub fn Study.agreed_percent(self) -> Int {
  if @spots.is_empty() { 0 } else { @agreed_letters() * 100 / @spots.size }
}

pub fn Study.agreed_letters(self) -> Int { @spots.count(spot => spot.is_agreed()) }

fn stage_of(readers: Size, spots: [Spot]) -> Stage {
  match readers {
    0 => :unread
    1 => :read_once
    else => if not spots.is_empty() and spots.all(spot => spot.is_agreed()) {
      :agreed
    } else {
      :disputed
    }
  }
}

fn agreed_text(spots: [Spot]) -> Text {
  marks.spell(spots.map(spot => marks.Mark { sign: agreed_sign(spot), gap: spot.gap }))
}

// The agreed letters, with a reader's own gap wherever they have a letter on both sides of it.
fn spaced_as(row: Row, spots: [Spot]) -> Text {
  var spaced = spots.map(spot => marks.Mark { sign: agreed_sign(spot), gap: spot.gap })
  for at in 1..spots.size {
    (left, right) = (spots[at - 1].column, spots[at].column)
    if has_letter(row, left) and has_letter(row, right) {
      spaced[at].gap = gaps.widest_gap(row, left, right)
    }
  }

  marks.spell(spaced)
}

fn has_letter(row: Row, column: Int) -> Bool { row.cells[column]?.sign is some(:letter(_)) }

fn agreed_sign(spot: Spot) -> marks.Sign {
  // The dates are checked on the agreed letters as they stand, and never on a guess.
  claim every letter: Char {
    (result == :letter(letter)) == (spot.status == :agreed(letter))
  }

  match spot.status {
    :agreed(letter) => :letter(letter)
    :illegible(:illegible_stretch) => :illegible_stretch
    else => :illegible_letter
  }
}

// Until a stone is agreed, a fault in one person's dates is worth a look too. After that, only
// their spacing is still their own.
fn flags_in(rows: [Row], spots: [Spot], findings: [Finding], stage: Stage) -> List<Flag> {
  claim has_just_the_faults(result, findings, rows, spots, stage)
  claim result.count(flag => flag.reader is none)
    == findings.count(finding => finding.outcome == :flagged)

  var flags = faults(findings).map(text => Flag { reader: none, text })
  spec agreed_flags = flags
  for done, row in rows {
    invariant agreed_flags.is_prefix_of(flags)
      and every flag in flags { is_founded(flag, findings, rows, spots, stage) }
    invariant every earlier in rows[..done] { has_faults_of(flags, earlier, spots, stage) }

    text = if stage == :agreed { spaced_as(row, spots) } else { text_of(row.reading) }
    add_flags(edit flags, row.reading.reader.name, faults(dates.check(text)))
  }

  flags
}

// A fault that has a flag already doesn't get another.
fn add_flags(edit flags: List<Flag>, name: Str, texts: [Text]) {
  claim (old flags).is_prefix_of(flags)
  claim every flag in flags[(old flags).size..] { flag.reader == name and texts.has(flag.text) }
  claim flags.count(flag => flag.reader is none) == (old flags).count(flag => flag.reader is none)
  claim every text in texts {
    any flag in flags { flag.text == text }
  }

  for text in texts {
    if not flags.any(flag => flag.text == text) { flags.push(Flag { reader: name, text }) }
  }
}

// Every flagged finding is a flag, and every flag is a flagged finding of the source that it names.
pub spec fn has_just_the_faults(
  flags: [Flag],
  findings: [Finding],
  rows: [Row],
  spots: [Spot],
  stage: Stage,
) -> Bool {
  (every finding in findings {
    finding.outcome != :flagged or flags.has(Flag { reader: none, text: finding.text })
  })
    and (every row in rows { has_faults_of(flags, row, spots, stage) })
    and every flag in flags { is_founded(flag, findings, rows, spots, stage) }
}

spec fn has_faults_of(flags: [Flag], row: Row, spots: [Spot], stage: Stage) -> Bool {
  every finding in findings_for(row, spots, stage) {
    finding.outcome != :flagged or any flag in flags { flag.text == finding.text }
  }
}

spec fn is_founded(
  flag: Flag,
  findings: [Finding],
  rows: [Row],
  spots: [Spot],
  stage: Stage,
) -> Bool {
  fault = Finding { outcome: :flagged, text: flag.text }
  if flag.reader is some(name) {
    any row in rows {
      row.reading.reader.name == name and findings_for(row, spots, stage).has(fault)
    }
  } else {
    findings.has(fault)
  }
}

spec fn findings_for(row: Row, spots: [Spot], stage: Stage) -> [Finding] {
  if stage == :agreed {
    dates.check(spaced_as(row, spots))
  } else {
    dates.check(text_of(row.reading))
  }
}

pub fn text_of(reading: Reading) -> Text { marks.spell(reading.marks()) }

fn faults(findings: [Finding]) -> List<Text> {
  claim result.size == findings.count(finding => finding.outcome == :flagged)
  claim every text in result { findings.has(Finding { outcome: :flagged, text }) }
  claim every finding in findings { finding.outcome != :flagged or result.has(finding.text) }

  findings.filter(finding => finding.outcome == :flagged).map(finding => finding.text)
}
