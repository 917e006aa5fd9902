// The keeper's desk, where all the readings can be seen.
import browser
import icons { Icon }
import ../errands
import ../lock { Key }
import ../report
import ./backup { Backup }
import ./errand_list { ErrandList }
import ./label_dialog { LabelDialog }
import ./register { Register }
import ./removals
import ./saved
import ./visit

pub view Desk(desk_key: Key) {
  var is_adding = false

  live records = saved.records(desk_key)
  live invented_ids = @records.filter(record => record.label.is_invented).map(record => record.id)
  live closed_with_gaps = @records.count(record => record.stage() == :closed_with_gaps)

  <header class="screen-header">
    <hgroup>
      <h1>"The keeper's desk"</h1>
      <p class="summary">
        "{@records.count(record => record.stage() == :agreed)} of "
        "{@records.size.with_noun("stone", "stones")} agreed, "
        if @closed_with_gaps > 0 { "{@closed_with_gaps} closed with gaps, " }
        "from "
        {@records.sum(record => record.study.collation.rows.size).with_noun("reading", "readings")}
      </p>
    </hgroup>
    <div class="row">
      <button on.click={@is_adding = true}><Icon name={icons.plus}/>"Add a stone"</button>
      <button on.click={Files.download(File([report.write(@records)], "transcriptions.txt"))}>
        <Icon name={icons.download}/>"Download the transcriptions"
      </button>
    </div>
  </header>
  <div class="stack desk">
    <ErrandList errands={errands.list(@records)} on.open={visit.open_record(desk_key, value)}/>
    <Register records={@records} on.open={visit.open_record(desk_key, value)}/>
    <footer class="row">
      <Backup desk_key={desk_key}/>
      if not @invented_ids.is_empty() {
        <button
          class="ghost danger end"
          on.click={removals.clear_invented(desk_key, @invented_ids)}
        >
          "Clear away the invented stones"
        </button>
      }
    </footer>
  </div>
  if @is_adding {
    <LabelDialog desk_key={desk_key} on.close={@is_adding = false}/>
  }
}
