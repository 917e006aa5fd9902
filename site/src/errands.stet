// The keeper's list of places to look at again, across the whole cemetery.
import ./board { Label, Record }
import ./reasons { Reason }

pub data Errand { id: Int, label: Label, reason: Reason }

// The most pressing errands come first, and those that are equal keep the order of their stones.
pub fn list(records: [Record]) -> List<Errand> {
  // No flag is left off the list, even one on a stone whose letters are all agreed.
  claim every record in records {
    every flag in record.study.flags {
      result.has(Errand { id: record.id, label: record.label, reason: :dates(flag) })
    }
  }

  // Nor is any doubt, even one that's probably lost.
  claim every record in records {
    every doubt in record.study.doubts {
      result.has(Errand { id: record.id, label: record.label, reason: :letters(doubt) })
    }
  }

  records.flat_map(errands_for).sorted_by(errand => rank(errand.reason))
}

fn errands_for(record: Record) -> List<Errand> {
  reasons.all_in(record.study).map(reason => Errand { id: record.id, label: record.label, reason })
}

fn rank(reason: Reason) -> Int {
  match reason {
    :dates(flag) => if flag.reader is none { 0 } else { 1 }
    :letters(doubt) => 2 + Int(doubt.kind)
  }
}
