// A change of name, as the keeper makes it, and what it does to a reading and to a closure.
import ./closures { Closure, Subject }
import ./reading { Reader, Reading, same_reader }
import ./study { Flag }

pub data Renaming { from: Reader, to: Reader }

pub fn Renaming.is_for(self, reader: Reader) -> Bool { reader.is_same_as(@from) }

pub fn Renaming.reading(self, reading: Reading) -> Reading {
  if @is_for(reading.reader) { reading.renamed_to(@to) } else { reading }
}

// One that no longer applies is renamed too, since its flag may come back.
pub fn Renaming.closure(self, closure: Closure) -> Closure {
  if closure.subject is :flag(flag) and flag.reader is some(name) and @is_for(Reader { name }) {
    Closure { ..closure, subject: :flag(Flag { ..flag, reader: @to.name }) }
  } else {
    closure
  }
}

pub spec fn Renaming.is_made_in_reading(self, now: Reading, before: Reading) -> Bool {
  now.reader == @reader_after(before.reader)
    and now.typed == before.typed
    and now.is_set_aside == before.is_set_aside
    and now.handed_in_under() == before.handed_in_under()
}

pub spec fn Renaming.is_made_in_closure(self, now: Closure, before: Closure) -> Bool {
  now.date == before.date and now.note == before.note and match before.subject {
    :flag(flag) => now.subject is :flag(it) and @is_made_in_flag(it, flag)
    :place(_) => now.subject == before.subject
  }
}

pub spec fn Renaming.is_made_in_flag(self, now: Flag, before: Flag) -> Bool {
  now.text == before.text and match before.reader {
    some(name) => now.reader == @reader_after(Reader { name }).name
    none => now.reader is none
  }
}

pub spec fn Renaming.reader_after(self, reader: Reader) -> Reader {
  if same_reader(reader, @from) { @to } else { reader }
}
