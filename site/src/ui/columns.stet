// The board itself: a column of cards for each stage.
import ../board { Card }
import ../study { Stage }
import ./saved
import ./sketch { Sketch }
import ./visit

table meaning(stage: Stage) -> Str {
  :unread           => "Waiting for a first reader"
  :read_once        => "Waiting for a second opinion"
  :disputed         => "Some letters are still in doubt"
  :agreed           => "Two readers back every letter"
  :closed_with_gaps => "No more can be made out"
}

pub view Columns() {
  live has_closed = saved.cards.any(card => card.stage == :closed_with_gaps)

  <div class="stages" class.five={@has_closed}>
    for stage in Stage.all {
      if stage == :closed_with_gaps and not @has_closed { continue }
      cards = saved.cards.filter(card => card.stage == stage)
      <section class="stage stage-{stage.name}" aria-label={stage.label}>
        <h2>{stage.label} " " <span class="count">"{cards.size}"</span></h2>
        <p class="muted">{meaning(stage)}</p>
        <ul>
          for card in cards { <li><StoneCard card={card}/></li> }
        </ul>
        if cards.is_empty() { <p class="vacant">"No cards here"</p> }
      </section>
    }
  </div>
}

view StoneCard(card: Card) {
  <button
    class="plain stone-card"
    aria-label="Read {card.label.plot}, {card.label.whereabouts}"
    on.click={visit.take_card(card.id)}
  >
    <Sketch card={card} aria-hidden="true"/>
    <span class="words">
      <span class="plot">
        <strong>{card.label.plot}</strong>
        if card.label.is_invented { <small>"invented"</small> }
      </span>
      <span class="whereabouts">{card.label.whereabouts}</span>
      <small class="progress">{progress(card)}</small>
    </span>
  </button>
}

fn progress(card: Card) -> Text {
  readers = card.readers.with_noun("reader", "readers")
  match card.stage {
    :unread => "Be the first"
    :read_once | :agreed => readers
    :disputed | :closed_with_gaps => "{readers} · {card.agreed_percent}% agreed"
  }
}
