// The combined transcription of a stone, and what its dates come to.
import icons { Icon }
import ../dates { Outcome }
import ../study { Study }
import ../transcript { Spot }

pub view Inscription(study: Study) {
  <figure class="inscription">
    <div class="lines">
      for number, line in transcript.split(study.spots, :new_line) key number {
        <p>
          for spot in line {
            if spot.gap == :space { " " }
            <Letter spot={spot}/>
          }
        </p>
      }
      if study.spots.is_empty() { <p class="blank">"Not read yet"</p> }
    </div>
    if study.stage is :read_once | :disputed {
      <figcaption>
        <span><span class="unconfirmed">"A"</span> " one reader"</span>
        <span><span class="disputed">"3/8"</span> " readers differ"</span>
        <span><span class="illegible">"?"</span> " illegible"</span>
      </figcaption>
    }
  </figure>
}

view Letter(spot: Spot) {
  match spot.status {
    :agreed(letter) => "{letter}"
    :unconfirmed(letter) => <mark class="unconfirmed">"{letter}"</mark>
    :disputed(rivals) => <mark class="disputed">{transcript.either(rivals)}</mark>
    :illegible(sign) => <mark class="illegible">"{sign.symbol()}"</mark>
  }
}

pub view DateChecks(study: Study) {
  live others = study.findings.filter(finding => finding.outcome != :flagged)

  <section class="dates">
    <h2>"Dates"</h2>
    <ul>
      for i, flag in study.flags key i {
        <Check outcome={:flagged}>
          <strong>"{flag.source()}: "</strong>
          {flag.text}
        </Check>
      }
      for i, finding in @others key i { <Check outcome={finding.outcome}>{finding.text}</Check> }
    </ul>
    if not study.flags.is_empty() {
      <small class="muted">
        "Nothing has been corrected. Masons make mistakes, and so do readers."
      </small>
    } else if @others.is_empty() {
      <p class="muted">"The agreed letters don't give enough dates to check."</p>
    }
  </section>
}

view Check(outcome: Outcome, children: view()) {
  <li
    class={
      if outcome == :flagged {
        "flagged"
      } else if outcome == :adds_up {
        "adds-up"
      } else {
        "unchecked"
      }
    }
  >
    match outcome {
      :flagged => <Icon name={icons.flag}/>
      :adds_up => <Icon name={icons.check}/>
      :unchecked => <Icon name={icons.minus}/>
    }
    <span>children()</span>
  </li>
}
