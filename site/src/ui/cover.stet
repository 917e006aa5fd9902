// What lies over a reading that was left half typed. It doesn't say whose that is.
import ./visit

pub view Cover() {
  var name = ""
  var was_wrong = false

  task forget_name {
    restart on visit.absences

    @name = ""
  }

  fn carry_on() {
    tries_before = visit.sheet.tries_left
    visit.uncover(@name)
    @was_wrong = @was_wrong or visit.sheet.tries_left < tries_before
    if visit.sheet.tries_left > 0 {
      Window.focus(if visit.sheet.is_covered { "covered-name" } else { "typed" })
    }
  }

  if visit.sheet.tries_left > 0 {
    <form class="cover" autocomplete="off" data-never-store="" on.submit={carry_on()}>
      <p>"Someone took this card and stepped away, so their reading is covered."</p>
      <label>
        "If that was you, the name you gave" <input id="covered-name" value={edit @name}/>
      </label>
      if @was_wrong {
        <p class="danger" role="alert">
          "That isn't the name. The reading will be discarded after "
          "{visit.sheet.tries_left.with_noun("more wrong try", "more wrong tries")}."
        </p>
      }
      <div class="row">
        <button class="primary">"That's me, carry on"</button>
        <button type="button" on.click={visit.leave()}>"I'm someone else, discard it"</button>
      </div>
    </form>
  } else {
    <div class="cover">
      <p role="alert">
        if @was_wrong {
          "That isn't the name, so the reading has been discarded."
        } else {
          "A reading was left here with no name on it, so it has been discarded."
        }
      </p>
      <button class="primary" on.click={visit.leave()}>"Back to the board"</button>
    </div>
  }
}
