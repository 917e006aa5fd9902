// Writes the transcriptions as plain text, for the keeper to file or pass on.
import ./board { Record }
import ./closures
import ./reasons { Reason }
import ./transcript

const preface = """
  GRAVESTONE TRANSCRIPTIONS

  Every letter outside square brackets was seen by at least two readers.
  [A] was seen by one reader only. [3/8] is where readers differ, and a dash there means no letter.
  [?] is an illegible letter, and […] an illegible stretch. No date has been corrected.
  """

pub fn write(records: [Record]) -> Text {
  "{preface}\n{records.map(record => "\n\n{entry(record)}").join("")}"
}

fn entry(record: Record) -> Text {
  (label, study) = (record.label, record.study)
  var text = "Stone {label.plot}"
  if label.is_invented { text += " (invented)" }
  if not label.whereabouts.is_empty() { text += ": {label.whereabouts}" }
  text += "\n{record.stage().label}"
  if study.stage == :unread { return text + "\n" }

  readers = record.readings.filter(it => not it.is_set_aside).map(it => it.reader.name)
  text += ", by {readers.join(", ")}\n\n"
  for line in transcript.bracketed(study.spots).lines() { text += "    {line}\n" }

  open = closures.still_open(study, record.closures)
  if not open.is_empty() { text += "\nLook again:\n" }
  for reason in open { text += "- {in_full(reason)}\n" }

  closed = closures.closed(study, record.closures)
  if not closed.is_empty() { text += "\nClosed by the keeper:\n" }
  for item in closed {
    text += "- {in_full(item.reason)}\n  {item.closure.remark()}\n"
  }

  text
}

fn in_full(reason: Reason) -> Text {
  if reason is :dates(_) { reason.detail() } else { "{reason.heading()}. {reason.detail()}" }
}
