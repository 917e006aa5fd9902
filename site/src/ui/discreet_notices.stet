// Stet's own notices. By default, one about a form that has gone would quote what was typed in it,
// and stay on the screen for the next visitor.
import notices { Notice, Notices }

pub view DiscreetNotices() {
  <Notices show={Discreet}/>
  <Notices status show={Discreet}/>
}

view Discreet(notice: Notice) {
  <p class="alert warning">
    if notice.quote.is_empty() { {notice.text} } else { "What was being typed hasn't been kept." }
    for option in notice.choices key option.label {
      " " <notices.Button notice={notice} choice={option.choice}>{option.label}</notices.Button>
    }
  </p>
}
