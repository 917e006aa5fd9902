// The keeper's list of places to look at again, across the whole cemetery.
import ./board { Label, Record }
import ./doubts { Doubt }
import ./study { Flag }

pub type Reason = dates(Flag) | letters(Doubt)

pub data Errand { id: Int, label: Label, reason: Reason }

// The most pressing errands come first, and those that are equal keep the order of their stones.
pub fn list(records: [Record]) -> List<Errand> {
  // No flag is left off the list, even one on a stone whose letters are all agreed.
  claim every record in records {
    every flag in record.study.flags {
      result.has(Errand { id: record.id, label: record.label, reason: :dates(flag) })
    }
  }

  // Nor is any doubt, even one that's probably lost.
  claim every record in records {
    every doubt in record.study.doubts {
      result.has(Errand { id: record.id, label: record.label, reason: :letters(doubt) })
    }
  }

  records.flat_map(errands_for).sorted_by(errand => rank(errand.reason))
}

pub fn Errand.heading(self) -> Text {
  match @reason {
    :dates(_) => "Dates don't add up"
    :letters(doubt) => doubt.heading()
  }
}

pub fn Errand.detail(self) -> Text {
  match @reason {
    :dates(flag) => "{flag.source()}: {flag.text}"
    :letters(doubt) => doubt.detail()
  }
}

fn errands_for(record: Record) -> List<Errand> {
  (id, label) = (record.id, record.label)
  record.study.flags.map(flag => Errand { id, label, reason: :dates(flag) })
    + record.study.doubts.map(doubt => Errand { id, label, reason: :letters(doubt) })
}

fn rank(reason: Reason) -> Int {
  match reason {
    :dates(flag) => if flag.reader is none { 0 } else { 1 }
    :letters(doubt) => 2 + Int(doubt.kind)
  }
}
