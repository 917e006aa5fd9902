// The screen for a visitor who has taken a card.
import ../board { Card }
import ../sheet { Draft }
import ./cover { Cover }
import ./reading_form { ReadingForm }
import ./viewer { Viewer }
import ./visit

pub view ReadingScreen(card: Card) {
  <div class="halves">
    <Viewer card={card}/>
    <div class="sheet">
      <hgroup>
        <h1>"Stone {card.label.plot}"</h1>
        <p>{card.label.whereabouts}</p>
      </hgroup>
      <Directions card={card}/>
      if visit.sheet.is_covered { <Cover/> }
      <ReadingForm card={card} draft={visit.sheet.shown() else Draft {}}/>
    </div>
  </div>
}

view Directions(card: Card) {
  <div class="directions stage-{card.stage.name}">
    <p>{request(card)}</p>
    if not card.places.is_empty() {
      <ol class="places">
        for place in card.places key place { <li>{place.description()}</li> }
      </ol>
    }
  </div>
}

fn request(card: Card) -> Text {
  match card.stage {
    :unread => "Nobody has read this stone yet. You're the first."
    :read_once => "One person has read this stone. Every letter needs a second pair of eyes."
    :disputed if card.places.is_empty() => "Part of this stone has beaten every reader so far."
    :disputed => "Read the whole stone, and look hardest here:"
    :agreed => "This stone is agreed, but another reading is a welcome check."
    :closed_with_gaps => "This stone is closed with gaps, but another reading still counts."
  }
}
