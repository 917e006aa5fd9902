import json
import ./board { Board, Label, Record }
import ./closures
import ./helpers { generated_readings, keepers_key, readings }
import ./report
import ./study
import ./transcript

test "rivals keep their order however often a reader's name is changed" {
  var given = readings(["48", "43"])
  for name in ["Wyn", "Zoe", "Abe"] {
    given[0] = given[0].renamed_to(Reader { name })
    expect transcript.bracketed(study.of(given).spots) == "4[8/3]"
  }
}

test "a transcription is the same when its readers swap names" (picks: List<List<u8>>) {
  given = generated_readings(picks)
  swapped = List.filled_by(given.size, i => given[i].renamed_to(given[given.size - 1 - i].reader))
  expect study.of(swapped).spots == study.of(given).spots
}

// The rest is a plain model of changing a name. It knows who is who from a table, and expects the
// download to be the old one with the name replaced.

// No spelling is part of another, or of anything else in a download.
const spellings: [(Str, Int)] = [
  ("Abi", 1), ("abi.", 1), ("Jo Kay", 2), ("JO-KAY", 2), ("Maud", 3), ("Mawd", 4), ("Wyn", 5),
]

// Most have as many letters as another, so that only the names could put them in order.
const texts: [Str] = [
  "ANN LEE\n30 FEB 1839", "ANN LEA\n30 FEB 1839", "ANN LEE\n31 FEB 1839", "ANNE LE\n30 FEB 1838",
  "A?N LEE\n30 FEB 1839", "LEE ANN\n30 FEB 1839", "ANN ...\n3? FEB 1839",
]

type Step = hand_in(u8, u8, u8) | toggle(u8, u8) | close(u8, u8) | rename(u8, u8)
type Steps = List<Step> where it.size <= 16

fn spelled(pick: u8) -> Reader { Reader { name: spellings[Int(pick) % spellings.size].0 } }

fn person(reader: Reader) -> Int {
  spellings.first_where(it => it.0 == reader.name)?.1 else panic("every name is in the table")
}

fn is_in(record: Record, reader: Reader) -> Bool {
  record.readings.any(reading => person(reading.reader) == person(reader))
}

fn rename_and_compare(edit board: Board, from: Reader, to: Reader) {
  key = keepers_key()
  (saved, before) = (json.encode(board), board.records(key))
  theirs = before.filter(record => is_in(record, from))
  count = board.rename(key, Renaming { from, to }) catch _ {
    expect theirs.is_empty() or (person(from) != person(to) and theirs.any(it => is_in(it, to)))
    expect json.encode(board) == saved
    return
  }

  expect count == theirs.size and count > 0
  var expected = report.write(before)
  for (name, who) in spellings {
    if who == person(from) { expected = expected.replace(name, to.name) }
  }

  reopened = json.try_decode<Board>(json.encode(board)) else panic("a saved board opens")
  expect report.write(reopened.records(key)) == expected
  for i, record in reopened.records(key) {
    expect record.study.spots == before[i].study.spots
    expect record.readings.map(it => (it.reader, it.typed, it.is_set_aside))
      == before[i].readings.map(
        it => (
          if person(it.reader) == person(from) { to } else { it.reader },
          it.typed,
          it.is_set_aside,
        )
      )
  }
}

test "a change of name alters only the name, or is refused and alters nothing" (steps: Steps) {
  key = keepers_key()
  var board = Board()
  for plot in ["P1", "P2", "P3"] {
    _ = board.add(Label { plot, whereabouts: "", shape: :round })
  }

  opening: [Step] = [:hand_in(0, 0, 0), :hand_in(0, 4, 1), :hand_in(1, 1, 2), :close(0, 0)]
  var handed_in = Set<(Int, Int)>()
  for step in opening + steps {
    match step {
      :hand_in(stone, name, text) => {
        (record, reader) = (board.records(key)[stone % 3], spelled(name))
        is_taken = is_in(record, reader) or handed_in.has((record.id, person(reader)))
        expect board.has_read_under_either_name(record.id, reader) == is_taken
        if is_taken { continue }
        _ = board.submit(record.id, reader, texts[Int(text) % texts.size])
        handed_in.add((record.id, person(reader)))
      }
      :toggle(stone, pick) => {
        record = board.records(key)[stone % 3]
        reading = record.readings.get(pick % 3) else continue
        board.set_aside(key, record.id, reading.reader, not reading.is_set_aside)
      }
      :close(stone, pick) => {
        record = board.records(key)[stone % 3]
        reason = closures.still_open(record.study, record.closures).get(pick % 3) else continue
        board.close(key, record.id, closures.subject_of(reason), helpers.day, "A note.")
      }
      :rename(from, to) => rename_and_compare(edit board, spelled(from), spelled(to))
    }
  }
}
