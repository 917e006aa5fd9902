// The reasons that a stone gives the keeper to look at it again.
import ./doubts { Doubt }
import ./study { Flag, Study }

pub type Reason = dates(Flag) | letters(Doubt)

pub fn all_in(study: Study) -> List<Reason> {
  study.flags.map(flag => Reason.dates(flag)) + study.doubts.map(doubt => Reason.letters(doubt))
}

pub fn Reason.heading(self) -> Text {
  match self {
    :dates(_) => "Dates don't add up"
    :letters(doubt) => doubt.heading()
  }
}

pub fn Reason.detail(self) -> Text {
  match self {
    :dates(flag) => "{flag.source()}: {flag.text}"
    :letters(doubt) => doubt.detail()
  }
}
