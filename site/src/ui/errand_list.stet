// The short list of places to look at again.
import icons { Icon }
import ../errands { Errand }

const short_list = 6

pub view ErrandList(errands: List<Errand>, on.open: Int) {
  var shows_all = false

  <section class="errands">
    <h2>"Look again"</h2>
    <ol>
      for i, errand in errands key i {
        if i < short_list or @shows_all {
          <li><ErrandCard errand={errand} on.open={on.open(errand.id)}/></li>
        }
      }
    </ol>
    if errands.is_empty() { <p class="muted">"Nothing needs another look."</p> }
    if errands.size > short_list {
      <button class="link" on.click={@shows_all = not @shows_all}>
        if @shows_all { "Show fewer" } else { "Show all {errands.size}" }
      </button>
    }
  </section>
}

view ErrandCard(errand: Errand, on.open) {
  <button class="plain errand" on.click={on.open()} class.flagged={errand.reason is :dates(_)}>
    <span class="plot">{errand.label.plot}</span>
    <span class="what">
      <strong>
        <Icon name={if errand.reason is :dates(_) { icons.flag } else { icons.search }}/>
        {errand.reason.heading()}
      </strong>
      <span class="detail">{errand.reason.detail()}</span>
    </span>
  </button>
}
