// The combined transcription: a collation's columns, set out again in words and lines.
import ./collation { Collation, Row }
import ./gaps
import ./holding/doubles_spec
import ./marks { Gap, Sign }
import ./verdict { Sight, Verdict }

pub type Status =
  | agreed(Char)
  | unconfirmed(Char)      // One reader saw this letter, and nobody saw anything else.
  | disputed(List<Sight>)  // The rival sights, the commonest first.
  | illegible(Sign)        // Nobody has made out a letter.

// The place of one letter in the transcription.
pub data Spot { key column: Int, gap: Gap, status: Status }

pub fn transcribe(collation: Collation) -> List<Spot> {
  // Only a column that the readers agree is empty is left out.
  claim every column, verdict in collation.verdicts {
    verdict == :empty or result.any(spot => spot.column == column)
  }

  // A letter is shown as agreed exactly where it is agreed.
  claim every spot in result {
    every letter: Char {
      (spot.status == :agreed(letter)) == (collation.verdicts.get(spot.column) == :agreed(letter))
    }
  }

  claim verdicts_shown(result, collation.verdicts.size) == collation.verdicts

  // A place is only shown as illegible if nobody made out a letter there.
  claim every spot in result {
    if spot.status is :illegible(_) {
      collation.voices(spot.column).all(voice => voice.sight is not :letter(_))
    }
  }

  // A place that's in doubt shows each letter that anyone has there.
  claim every spot in result {
    spot.is_agreed() or shows_each_letter(spot.status, collation, spot.column)
  }

  // The letters keep their order, and each gap is settled between the two that it separates.
  claim are_in_order(result, collation)

  var spots = List<Spot>()
  for column, verdict in collation.verdicts {
    invariant every spot in spots {
      0 <= spot.column < column and collation.verdicts[spot.column] != :empty
    }

    // Only empty columns lie between one spot and the next.
    invariant are_in_order(spots, collation)
    invariant every later in (spots.last()?.column else -1) + 1..column {
      collation.verdicts[later] == :empty
    }

    if verdict == :empty { continue }
    gap = if spots.last() is some(last) {
      gaps.between(collation.rows, last.column, column)
    } else {
      :new_line
    }

    status = if verdict is :agreed(letter) {
      Status.agreed(letter)
    } else {
      doubt_at(collation, column)
    }

    spots.push(Spot { column, gap, status })
  }

  spots
}

spec fn shows_each_letter(status: Status, collation: Collation, column: Int) -> Bool {
  every voice in collation.voices(column) {
    if voice.sight is :letter(letter) {
      status == :unconfirmed(letter) or (status is :disputed(rivals) and rivals.has(voice.sight))
    }
  }
}

pub spec fn are_in_order(spots: [Spot], collation: Collation) -> Bool {
  every i in 1..spots.size {
    doubles_spec.are_side_by_side(collation.verdicts, spots[i - 1].column, spots[i].column)
      and spots[i].gap == gaps.between(collation.rows, spots[i - 1].column, spots[i].column)
  }
}

// What someone who had only the transcription would take each column's verdict to be.
pub spec fn verdicts_shown(spots: [Spot], width: Size) -> [Verdict] {
  range_list(0, width)
    .map(column => match spots.first_where(spot => spot.column == column)?.status {
      none => Verdict.empty
      some(:agreed(letter)) => :agreed(letter)
      else => :doubtful
    })
}

pub fn Spot.is_agreed(self) -> Bool { @status is :agreed(_) }

// The likeliest letter, or the mark for an illegible one.
pub fn Spot.symbol(self) -> Char {
  match @status {
    :agreed(letter) | :unconfirmed(letter) => letter
    :disputed(rivals) => if rivals.first_where(sight => sight != :nothing)
        is some(:letter(letter)) {
      letter
    } else {
      '?'
    }
    :illegible(sign) => sign.symbol()
  }
}

// Splits spots into lines, or a line into words.
pub fn split(spots: [Spot], gap: Gap) -> List<List<Spot>> {
  var parts = List<List<Spot>>()
  for spot in spots {
    if parts.is_empty() or spot.gap == gap { parts.push([]) }
    parts[parts.size - 1].push(spot)
  }

  parts
}

// Writes the transcription as plain text, with all that isn't agreed in square brackets.
pub fn bracketed(spots: [Spot]) -> Text {
  var text = "", is_open = false
  for index, spot in spots {
    is_in_run = spot.status is :unconfirmed(_) | :illegible(_)
    if is_open and (not is_in_run or spot.gap != :joined) {
      text.add("]")
      is_open = false
    }

    if index > 0 { text.add(marks.separator(spot.gap)) }
    if is_in_run and not is_open {
      text.add("[")
      is_open = true
    }

    text.add(
      if spot.status is :disputed(rivals) { "[{either(rivals)}]" } else { "{spot.symbol()}" }
    )
  }

  if is_open { text + "]" } else { text }
}

// Names the rivals, as in "3/8". A dash stands for a reader who saw no letter there.
pub fn either(rivals: [Sight]) -> Text {
  rivals.map(sight => if sight is :letter(letter) { "{letter}" } else { "-" }).join("/")
}

fn doubt_at(collation: Collation, column: Int) -> Status {
  claim result is not :agreed(_) and shows_each_letter(result, collation, column)
  claim if result is :illegible(_) {
    collation.voices(column).all(voice => voice.sight is not :letter(_))
  }

  voices = collation.voices(column)
  var rivals = List<Sight>()
  for done, voice in voices {
    invariant every earlier in voices[..done] {
      not earlier.sight.is_clear() or rivals.has(earlier.sight)
    }

    if voice.sight.is_clear() { rivals.push_unique(voice.sight) }
  }

  rivals.sort_by(sight => -verdict.tally(voices, sight))
  match rivals {
    [] | [:nothing] => :illegible(worn_sign(collation.rows, column))
    [:letter(letter)] => :unconfirmed(letter)
    else => :disputed(rivals)
  }
}

fn worn_sign(rows: [Row], column: Int) -> Sign {
  is_counted = rows.any(row => row.cells[column]?.sign == :illegible_letter)
  if is_counted { :illegible_letter } else { :illegible_stretch }
}
