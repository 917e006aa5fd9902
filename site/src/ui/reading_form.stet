// The form in which a visitor types their own reading. It's given a `Card`, and nothing else.
import widgets/dialog
import ../board { Card, Refusal }
import ../marks
import ../reading { Reader }
import ./saved
import ./visit

pub view ReadingForm(card: Card, first_name: Str) {
  var name = "{first_name}"
  var typed = ""
  var has_tried = false

  live reader = Reader { name: @name.trim() }
  live refusal = saved.refusal(card.id, @reader, @typed)

  // A name that's taken is pointed out at once, before a whole reading has been typed.
  live shown_refusal = if @has_tried or @refusal == :already_read { @refusal } else { none }
  live is_name_refused = @shown_refusal is some(:no_name | :long_name | :already_read)

  fn submit() {
    @has_tried = true
    visit.submit(card.id, @reader, @typed) catch _ {
      Window.focus(if @is_name_refused { "name" } else { "typed" })
    }
  }

  action put_back() {
    skip if running

    if @typed.is_blank()
        or await dialog.confirm(
          "Put the card back?",
          detail: "What you've typed won't be kept.",
          accept: "Put it back",
          decline: "Keep reading",
        ) {
      visit.leave()
    }
  }

  if visit.is_covered { <Cover name={@reader.name}/> }

  // The browser mustn't suggest what earlier visitors typed, or correct an old spelling.
  <form hidden={visit.is_covered} autocomplete="off" data-never-store="" on.submit={submit()}>
    <label class="name">
      "Your name"
      <input id="name" value={edit @name} aria-invalid={@is_name_refused}/>
    </label>
    if @is_name_refused { <Problem refusal={@shown_refusal}/> }
    <label>
      "What you can see"
      <textarea
        id="typed"
        spellcheck="false"
        autocorrect="off"
        aria-describedby="how"
        value={edit @typed}
      ></textarea>
    </label>
    if not @is_name_refused { <Problem refusal={@shown_refusal}/> }
    <ul id="how" class="how">
      <li><kbd>"?"</kbd> " for a letter you can't read"</li>
      <li><kbd>"..."</kbd> " for a longer stretch"</li>
      <li>"Copy it line by line, even if it looks wrong."</li>
    </ul>
    <div class="row">
      <button class="primary">"Hand in my reading"</button>
      <button type="button" class="ghost" on.click={put_back()}>"Put the card back"</button>
      <small class="tally end muted">{tally(@typed)}</small>
    </div>
  </form>
}

view Cover(name: Str) {
  <div class="cover">
    <p>
      if name.is_empty() { "Someone" } else { {name} }
      " took this card and stepped away, so their reading is covered."
    </p>
    <div class="row">
      <button class="primary" on.click={visit.uncover()}>"That's me, carry on"</button>
      <button on.click={visit.leave()}>"I'm someone else, discard it"</button>
    </div>
  </div>
}

view Problem(refusal: Refusal?) {
  if refusal is some(reason) {
    <p class="problem danger" role="alert">{reason.message}</p>
  }
}

fn tally(typed: Str) -> Text {
  all = marks.parse(typed)
  letters = all.count(mark => mark.sign is :letter(_))
  if all.is_empty() { "" } else { "{letters} read, {all.size - letters} marked illegible" }
}
