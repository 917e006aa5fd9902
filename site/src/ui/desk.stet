// The keeper's desk, where all the readings can be seen.
import ../errands
import ../lock { Key }
import ./errand_list { ErrandList }
import ./register { Register }
import ./saved
import ./visit

pub view Desk(desk_key: Key) {
  live records = saved.records(desk_key)

  <header class="screen-header">
    <hgroup>
      <h1>"The keeper's desk"</h1>
      <p class="summary">
        "{@records.count(record => record.study.stage == :agreed)} of "
        "{@records.size.with_noun("stone", "stones")} agreed, from "
        {@records.sum(record => record.study.collation.rows.size).with_noun("reading", "readings")}
      </p>
    </hgroup>
  </header>
  <div class="stack desk">
    <ErrandList errands={errands.list(@records)} on.open={visit.open_record(desk_key, value)}/>
    <Register records={@records} on.open={visit.open_record(desk_key, value)}/>
  </div>
}
