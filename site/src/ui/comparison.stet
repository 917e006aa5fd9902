// What a visitor sees once their reading is in: what it did, and how it compares.
import icons { Icon }
import ../board { Card, Contribution, Receipt }
import ../queue
import ../study
import ./grid { Grid }
import ./inscription { DateChecks, Inscription }
import ./saved
import ./visit

pub view Comparison(card: Card, receipt: Receipt) {
  live you = saved.current_name(receipt) else receipt.reader
  live readings = saved.readings(receipt) else []
  live found = study.of(@readings)
  live next =
    queue.next(saved.cards.filter(other => not saved.has_read_under_either_name(other.id, @you)))

  <header class="screen-header">
    <hgroup>
      <h1>"Thank you, {@you.name}"</h1>
      if saved.contribution(receipt) is some(contribution) {
        <p class="news">{news(card, contribution)}</p>
      }
    </hgroup>
    <div class="row">
      if @next is some(other) {
        <button on.click={visit.take_card(other.id, name: @you.name)}>"Read another stone"</button>
      }
      <button class="primary" on.click={visit.leave()}>
        <Icon name={icons.eye_off}/>"Finish and hand over"
      </button>
    </div>
  </header>
  <div class="halves">
    <div class="stack">
      <Inscription study={@found}/>
      <DateChecks study={@found}/>
      <small class="muted">
        "This screen clears itself after a minute untouched, so that the next reader starts fresh."
      </small>
    </div>
    <Grid study={@found} you={@you}/>
  </div>
}

fn news(card: Card, contribution: Contribution) -> Text {
  stone = "Stone {card.label.plot}"
  movement = if contribution.stage_without == card.stage {
    "{stone} stays in {card.stage.label}."
  } else {
    "{stone} moves from {contribution.stage_without.label} to {card.stage.label}."
  }

  letters = contribution.letters_gained.abs().with_noun("letter", "letters")
  match contribution.letters_gained {
    0 => movement
    gained if gained > 0 => "{movement} You helped to agree {letters}."
    else => "{movement} You've put {letters} back in doubt, which is worth knowing."
  }
}
