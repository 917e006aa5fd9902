// The keeper's record of one stone.
import icons { Icon }
import ../board { Record }
import ../lock { Key }
import ../reading { Reader, Reading }
import ./closing_lists { ClosingLists }
import ./grid { Grid }
import ./inscription { DateChecks, Inscription }
import ./label_dialog { LabelDialog }
import ./name_dialog { NameDialog }
import ./removals
import ./saved
import ./viewer { Viewer }
import ./visit

pub view RecordScreen(desk_key: Key, record: Record) {
  var is_editing = false
  var renaming: Reader? = none

  if @is_editing {
    <LabelDialog
      desk_key={desk_key}
      id={record.id}
      label={record.label}
      on.close={@is_editing = false}
    />
  }
  if @renaming is some(reader) {
    <NameDialog desk_key={desk_key} reader={reader} on.close={@renaming = none}/>
  }
  <header class="screen-header">
    <hgroup>
      <h1>"Stone {record.label.plot}"</h1>
      <p>
        {record.stage().label}
        if not record.label.whereabouts.is_empty() { " · {record.label.whereabouts}" }
      </p>
    </hgroup>
    <div class="row">
      <button
        class="ghost danger"
        on.click={removals.remove_stone(desk_key, record.id, record.label.plot)}
      >
        "Remove"
      </button>
      if not record.label.is_invented {
        <button on.click={@is_editing = true}>"Edit the card"</button>
      }
      <button on.click={visit.open_desk(desk_key)}>
        <Icon name={icons.arrow_left}/>"Back to the desk"
      </button>
    </div>
  </header>
  <div class="halves">
    <div class="stack">
      <Inscription study={record.study}/>
      <ClosingLists desk_key={desk_key} record={record}/>
      <DateChecks study={record.study}/>
      if record.label.is_invented and saved.card(record.id) is some(card) { <Viewer card={card}/> }
    </div>
    if not record.readings.is_empty() {
      <div class="stack">
        if record.study.stage != :unread { <Grid study={record.study}/> }
        <section class="part">
          <h2>"As they were typed"</h2>
          <ul class="readings">
            // The key isn't the name, so that a button keeps the focus when that changes.
            for i, reading in record.readings key i {
              <Original
                reading={reading}
                on.count={saved.set_aside(desk_key, record.id, reading.reader, not value)}
                on.rename={@renaming = reading.reader}
              />
            }
          </ul>
        </section>
      </div>
    }
  </div>
}

view Original(reading: Reading, on.count: Bool, on.rename) {
  <li class.set-aside={reading.is_set_aside}>
    <strong>{reading.reader.name}</strong>
    <blockquote>{reading.typed}</blockquote>
    <label>
      <input
        type="checkbox"
        role="switch"
        aria-label="Count the reading by {reading.reader.name}"
        checked={not reading.is_set_aside}
        on.change={on.count(checked)}
      />
      if reading.is_set_aside { "Set aside" } else { "Counted" }
    </label>
    <button aria-label="Change the name {reading.reader.name}" on.click={on.rename()}>
      "Change the name"
    </button>
  </li>
}
