// The keeper can close a flag or a place that another look won't settle. A closure is laid over a
// study and plays no part in making one, so it can't change a letter or take a flag away.
import json { Json }
import time
import ./places { Span }
import ./reasons { Reason }
import ./study { Flag, Stage, Study }
import ./transcript

pub const longest_note = 200

pub type Note = Text where it.char_count() <= longest_note

// A place in doubt, with its words as the download has them.
pub data Passage is Json { line: Int, words: Span, letters: Span?, written: Text }

// What the keeper saw.
pub type Subject = flag(Flag) | place(Passage)
pub Subject is Json

pub data Closure is Json { subject: Subject, date: time.Date, note: Note }

pub fn subject_of(reason: Reason) -> Subject {
  claim every subject: Subject { (result == subject) == is_about(subject, reason) }

  match reason {
    :dates(flag) => :flag(flag)
    :letters(doubt) => :place(Passage {
      line: doubt.place.line,
      words: doubt.place.words,
      letters: doubt.place.letters,
      written: transcript.bracketed(doubt.spots),
    })
  }
}

// A flag has the same wording and source. A place is in the same position and is written in the
// same way, whoever typed it and whatever its kind.
pub spec fn is_about(subject: Subject, reason: Reason) -> Bool {
  match (subject, reason) {
    (:flag(seen), :dates(flag)) => seen.text == flag.text and seen.reader == flag.reader
    (:place(seen), :letters(doubt)) => seen.line == doubt.place.line
      and seen.words == doubt.place.words
      and seen.letters == doubt.place.letters
      and seen.written == transcript.bracketed(doubt.spots)
    else => false
  }
}

pub fn is_closed(reason: Reason, closures: [Closure]) -> Bool {
  // Nothing is closed unless the keeper closed exactly what it now says.
  claim result == any closure in closures { is_about(closure.subject, reason) }

  closure_of(reason, closures) is not none
}

fn closure_of(reason: Reason, closures: [Closure]) -> Closure? {
  subject = subject_of(reason)
  closures.first_where(closure => closure.subject == subject)
}

pub fn stage_of(study: Study, closures: [Closure]) -> Stage {
  // Flags play no part.
  claim result
    == if study.stage == :disputed
        and study.doubts.size >= 1
        and every doubt in study.doubts { is_closed(:letters(doubt), closures) } {
          :closed_with_gaps
        } else {
          study.stage
        }

  // Closing never agrees a stone, or takes its agreement away.
  claim (result == :agreed) == (study.stage == :agreed)

  is_finished = study.stage == :disputed
    and not study.doubts.is_empty()
    and study.doubts.all(doubt => is_closed(:letters(doubt), closures))
  if is_finished { :closed_with_gaps } else { study.stage }
}

// A closure's note and date make no difference to what's closed or to the stage, which are all that
// a visitor's card takes from it.
pub proof fn only_subjects_matter(study: Study, a: [Closure], b: [Closure]) {
  require a.map(it => it.subject) == b.map(it => it.subject)
  claim every reason: Reason { is_closed(reason, a) == is_closed(reason, b) }
  claim stage_of(study, a) == stage_of(study, b)
}

pub fn still_open(study: Study, closures: [Closure]) -> List<Reason> {
  claim every reason: Reason {
    result.has(reason) == (reasons.all_in(study).has(reason) and not is_closed(reason, closures))
  }

  reasons.all_in(study).filter(reason => not is_closed(reason, closures))
}

pub data Closed { reason: Reason, closure: Closure }

pub fn closed(study: Study, closures: [Closure]) -> List<Closed> {
  claim every item in result {
    reasons.all_in(study).has(item.reason)
      and closures.has(item.closure)
      and is_about(item.closure.subject, item.reason)
  }

  // Closing only moves a flag or a place from one list to the other.
  claim every reason in reasons.all_in(study) {
    still_open(study, closures).has(reason) != result.any(item => item.reason == reason)
  }

  reasons.all_in(study)
    .filter_map(reason => Closed { reason, closure: try closure_of(reason, closures) })
}

// The closures that no longer apply.
pub fn lapsed(study: Study, closures: [Closure]) -> List<Closure> {
  claim every closure: Closure {
    result.has(closure)
      == (closures.has(closure)
        and every reason in reasons.all_in(study) { not is_about(closure.subject, reason) })
  }

  subjects = subjects_in(study)
  closures.filter(closure => not subjects.has(closure.subject))
}

pub fn subjects_in(study: Study) -> List<Subject> { reasons.all_in(study).map(subject_of) }

pub fn Subject.heading(self) -> Text {
  match self {
    :flag(flag) => Reason.dates(flag).heading()
    :place(passage) => places.describe(passage.line, passage.words, passage.letters)
  }
}

pub fn Subject.detail(self) -> Text {
  match self {
    :flag(flag) => Reason.dates(flag).detail()
    :place(passage) => passage.written
  }
}

// Tells one of a stone's flags or places from the others.
pub fn Subject.name(self) -> Text {
  if self is :flag(_) { @detail() } else { @heading() }
}

pub fn Closure.remark(self) -> Text {
  when = "Closed on {@date.day} {time.month_names[@date.month - 1]} {@date.year}"
  if @note.is_empty() { "{when}." } else { "{when}: {@note}" }
}
