// The banner above the board, which tells a newcomer what to do.
import ../invented
import ../invented_carvings
import ./picture { Picture }

const scenery = invented.first_board().cards().filter(card => card.stage == :unread or card.id == 1)

pub view Welcome() {
  <section class="welcome">
    <div class="pitch">
      <h1>"Read them before the weather does"</h1>
      <p>
        "Take a stone's card and type what you can see. Nobody sees anyone else's reading first, "
        "and a letter is only agreed when two people have seen it."
      </p>
    </div>
    <div class="scenery" aria-hidden="true">
      for card in scenery {
        carving = invented_carvings.carving_at(card.label.plot) else continue
        <Picture class="standing" card={card} carving={carving} light={215}></Picture>
      }
    </div>
  </section>
}
