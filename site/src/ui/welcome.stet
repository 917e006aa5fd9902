// The banner above the board, which tells a newcomer what to do.
import icons { Icon }
import ../invented
import ../invented_carvings
import ../queue
import ./picture { Picture }
import ./saved
import ./visit

// This is only decoration, so it stays the same whatever is on the board. welcome.css has room for
// three stones, and stands the first in front.
const scenery_plots: [Str] = ["A3", "A7", "C4"]
const scenery = invented.first_cards().filter(card => scenery_plots.has(card.label.plot))

pub view Welcome() {
  <section class="welcome">
    <div class="pitch">
      <h1>"Read them before the weather does"</h1>
      <p>
        "Take a stone's card and type what you can see. Nobody sees anyone else's reading first, "
        "and a letter is only agreed when two people have seen it."
      </p>
      if queue.next(saved.cards) is some(card) {
        <button class="start" on.click={visit.take_card(card.id)}>
          "Take the next card" <Icon name={icons.arrow_right}/>
        </button>
      } else if saved.cards.is_empty() {
        <p class="idle">"The keeper hasn't put any stones on the board yet."</p>
      } else if saved.cards.any(card => card.stage == :closed_with_gaps) {
        <p class="idle">
          "Nothing is waiting: every stone is agreed or closed with gaps. You can still take any card."
        </p>
      } else {
        <p class="idle">"Every stone is agreed. You can still take any card and check it."</p>
      }
    </div>
    <div class="scenery" aria-hidden="true">
      for card in scenery {
        carving = invented_carvings.carving_at(card.label.plot) else continue
        <Picture class="standing" card={card} carving={carving} light={215}></Picture>
      }
    </div>
  </section>
}
