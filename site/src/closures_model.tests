// A plain model of closing. It knows a flag or a place only by its text, and takes a place's words
// from the lines of the download.
import ./board { Board, Label, Record }
import ./closures
import ./errands
import ./helpers { keepers_key }
import ./reading { Reader }
import ./reasons { Reason }
import ./renaming { Renaming }
import ./report
import ./transcript

type Step = hand_in(u8, u8) | toggle(u8) | close(u8) | close_places | reopen(u8) | rename(u8)
type Steps = List<Step> where it.size <= 14

// There are so few that a flag or a place often goes and comes back.
const names: [Str] = ["ANN LEE OF ...", "A?N LEE OF ...", "ANN LEA OF ELY", "OUR A?N LEE OF ..."]
const dates: [Str] = ["30 FEB 1839", "31 FEB 1839", "3? FEB 1839", "30 FEB 183?"]

fn seen(reason: Reason, record: Record) -> Text {
  match reason {
    :dates(flag) => "{flag.source()}: {flag.text}"
    :letters(doubt) => {
      place = doubt.place
      text = transcript.bracketed(record.study.spots)
      words = text.lines()[place.line - 1].words().list()
      "{place.description()} {words[place.words.first - 1..place.words.last].join(" ")}"
    }
  }
}

// The lines of the download that are under a heading.
fn listed(record: Record, heading: Str) -> List<Text> {
  download = report.write([record])
  (_, some(rest)) = download.cut_text("\n{heading}:\n") else return []
  rest.cut_text("\n\n").0.lines().filter(line => line.starts_with("- ")).map(line => "{line}")
}

fn expect_the_same(board: Board, model: [Text]) {
  record = board.records(keepers_key())[0]
  all = reasons.all_in(record.study)
  open = all.filter(reason => not model.has(seen(reason, record)))
  expect errands.list([record]).map(errand => seen(errand.reason, record)).sorted()
    == open.map(reason => seen(reason, record)).sorted()
  expect closures.lapsed(record.study, record.closures).size
    == model.count(text => all.all(reason => seen(reason, record) != text))

  open_places = record.study.doubts.filter(doubt => open.has(:letters(doubt)))
  card = board.cards()[0]
  expect card.places == open_places.filter(it => it.kind != :lost).map(it => it.place)
  expect record.stage() == card.stage
  if not record.study.doubts.is_empty() and open_places.is_empty() {
    expect card.stage == :closed_with_gaps
  } else {
    expect card.stage == record.study.stage
  }

  // The download has all that it would have with nothing closed.
  (again, closed) = (listed(record, "Look again"), listed(record, "Closed by the keeper"))
  expect again.size == open.size
  expect (again + closed).sorted()
    == listed(Record { ..record, closures: [] }, "Look again").sorted()
}

test "closures agree with a plain model, whatever is handed in, set aside or renamed" (
  steps: Steps,
) {
  key = keepers_key()
  var board = Board(), model = List<Text>()
  id = board.add(Label { plot: "A1", whereabouts: "", shape: :round })
  opening: [Step] = [:hand_in(0, 0), :hand_in(1, 0)]
  for number, step in opening + steps {
    record = board.records(key)[0]
    open = reasons.all_in(record.study).filter(reason => not model.has(seen(reason, record)))
    var chosen = List<Reason>()
    match step {
      :hand_in(name, date) =>
        _ = board.submit(id, Reader { name: "R{number}" }, "{names[name % 4]}\n{dates[date % 4]}")
      :toggle(pick) => {
        reading = record.readings[Int(pick) % record.readings.size]
        board.set_aside(key, id, reading.reader, not reading.is_set_aside)
      }
      :close(pick) => if not open.is_empty() { chosen = [open[Int(pick) % open.size]] }
      :close_places => chosen = open.filter(reason => reason is :letters(_))
      :reopen(pick) => if not model.is_empty() {
        at = Int(pick) % model.size
        board.reopen(key, id, record.closures[at].subject)
        _ = model.remove(at)
      }
      :rename(pick) => {
        from = record.readings[Int(pick) % record.readings.size].reader
        to = Reader { name: "{if number % 2 == 0 { "A" } else { "Z" }}{number}" }
        _ = board.rename(key, Renaming { from, to })
        model = model.map(text => text.replace("by {from.name}:", "by {to.name}:"))
      }
    }

    for reason in chosen {
      board.close(key, id, closures.subject_of(reason), helpers.day, "A note.")
      model.push(seen(reason, record))
    }

    expect_the_same(board, model)
  }
}
