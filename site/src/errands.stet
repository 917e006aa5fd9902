// The keeper's list of places to look at again, across the whole cemetery.
import ./board { Label, Record }
import ./closures
import ./reasons { Reason }

pub data Errand { id: Int, label: Label, reason: Reason }

// The most pressing errands come first, and those that are equal keep the order of their stones.
pub fn list(records: [Record]) -> List<Errand> {
  // No open flag is left off the list, even one on a stone whose letters are all agreed.
  claim every record in records {
    every flag in record.study.flags {
      closures.is_closed(:dates(flag), record.closures)
        or result.has(Errand { id: record.id, label: record.label, reason: :dates(flag) })
    }
  }

  // Nor is any open doubt, even one that's probably lost.
  claim every record in records {
    every doubt in record.study.doubts {
      closures.is_closed(:letters(doubt), record.closures)
        or result.has(Errand { id: record.id, label: record.label, reason: :letters(doubt) })
    }
  }

  // Nothing that's closed is on it.
  claim every errand in result {
    any record in records {
      record.id == errand.id and not closures.is_closed(errand.reason, record.closures)
    }
  }

  records.flat_map(errands_for).sorted_by(errand => rank(errand.reason))
}

fn errands_for(record: Record) -> List<Errand> {
  closures.still_open(record.study, record.closures)
    .map(reason => Errand { id: record.id, label: record.label, reason })
}

fn rank(reason: Reason) -> Int {
  match reason {
    :dates(flag) => if flag.reader is none { 0 } else { 1 }
    :letters(doubt) => 2 + Int(doubt.kind)
  }
}
