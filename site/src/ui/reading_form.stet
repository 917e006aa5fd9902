// The form in which a visitor types their own reading. It's given a `Card` and their own draft.
import widgets/dialog
import ../board { Card }
import ../marks
import ../reading { Reader }
import ../refusals { VisitorRefusal }
import ../sheet { Draft }
import ./saved
import ./visit

pub view ReadingForm(card: Card, draft: Draft) {
  var has_tried = false

  live reader = Reader { name: draft.name.trim() }
  live refusal = saved.refusal(card.id, @reader, draft.typed)

  // A name that's taken is pointed out at once, before a whole reading has been typed.
  live shown_refusal = if @has_tried or @refusal == :already_read { @refusal } else { none }
  live is_name_refused = @shown_refusal is some(:no_name | :long_name | :already_read)

  fn submit() {
    @has_tried = true
    visit.submit(card.id, @reader, draft.typed) catch _ {
      Window.focus(if @is_name_refused { "name" } else { "typed" })
    }
  }

  action put_back() {
    skip if running

    if draft.typed.is_blank()
        or await dialog.confirm(
          "Put the card back?",
          detail: "What you've typed won't be kept.",
          accept: "Put it back",
          decline: "Keep reading",
        ) {
      visit.leave()
    }
  }

  task withdraw_question {
    restart on visit.sheet.is_covered

    put_back.stop()
  }

  // The browser mustn't suggest what earlier visitors typed, or correct an old spelling.
  // A covered form is emptied and hidden. If it were taken away, Stet would quote it in a notice.
  <form hidden={visit.sheet.is_covered} autocomplete="off" data-never-store="" on.submit={submit()}>
    <label class="name">
      "Your name"
      <input
        id="name"
        value={draft.name}
        on.input={visit.write_name(value)}
        aria-invalid={@is_name_refused}
      />
    </label>
    if @is_name_refused { <Problem refusal={@shown_refusal}/> }
    <small class="muted">"If you step away, it's what brings your reading back."</small>
    <div class="box">
      if not draft.has_name() { <Lock has_text={not draft.typed.is_blank()}/> }
      <label>
        "What you can see"
        <textarea
          id="typed"
          spellcheck="false"
          autocorrect="off"
          aria-describedby={if draft.has_name() { "how" } else { "lock" }}
          disabled={not draft.has_name()}
          value={draft.typed}
          on.input={visit.write_reading(value)}
        ></textarea>
      </label>
    </div>
    if not @is_name_refused { <Problem refusal={@shown_refusal}/> }
    <ul id="how" class="how">
      <li><kbd>"?"</kbd> " for a letter you can't read"</li>
      <li><kbd>"..."</kbd> " for a longer stretch"</li>
      <li>"Copy it line by line, even if it looks wrong."</li>
    </ul>
    <div class="row">
      <button class="primary">"Hand in my reading"</button>
      <button type="button" class="ghost" on.click={put_back()}>"Put the card back"</button>
      <small class="tally end muted">{tally(draft.typed)}</small>
    </div>
  </form>
}

// Says why the reading can't be typed.
view Lock(has_text: Bool) {
  if has_text {
    <p id="lock" class="alert warning" role="alert">
      "Give your name to carry on. If this reading is left without one, it will be discarded."
    </p>
  } else {
    <p id="lock" class="name-first">"Give your name first. You can't type here until you have."</p>
  }
}

view Problem(refusal: VisitorRefusal?) {
  if refusal is some(reason) {
    <p class="problem danger" role="alert">{reason.message()}</p>
  }
}

fn tally(typed: Str) -> Text {
  all = marks.parse(typed)
  letters = all.count(mark => mark.sign is :letter(_))
  if all.is_empty() { "" } else { "{letters} read, {all.size - letters} marked illegible" }
}
