// Writes the transcriptions as plain text, for the keeper to file or pass on.
import ./board { Record }
import ./transcript

const preface = """
  GRAVESTONE TRANSCRIPTIONS

  Every letter outside square brackets was seen by at least two readers.
  [A] was seen by one reader only. [3/8] is where readers differ, and a dash there means no letter.
  [?] is an illegible letter, and […] an illegible stretch. No date has been corrected.
  """

pub fn write(records: [Record]) -> Text {
  "{preface}\n{records.map(record => "\n\n{entry(record)}").join("")}"
}

fn entry(record: Record) -> Text {
  (label, study) = (record.label, record.study)
  var text = "Stone {label.plot}"
  if label.is_invented { text += " (invented)" }
  if not label.whereabouts.is_empty() { text += ": {label.whereabouts}" }
  text += "\n{study.stage.label}"
  if study.stage == :unread { return text + "\n" }

  readers = record.readings.filter(it => not it.is_set_aside).map(it => it.reader.name)
  text += ", by {readers.join(", ")}\n\n"
  for line in transcript.bracketed(study.spots).lines() { text += "    {line}\n" }

  if not study.flags.is_empty() or not study.doubts.is_empty() { text += "\nLook again:\n" }
  for flag in study.flags { text += "- {flag.source()}: {flag.text}\n" }
  for doubt in study.doubts { text += "- {doubt.heading()}. {doubt.detail()}\n" }
  text
}
