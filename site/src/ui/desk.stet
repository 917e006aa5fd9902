// The keeper's desk, where all the readings can be seen.
import ../lock { Key }
import ./register { Register }
import ./saved

pub view Desk(desk_key: Key) {
  live records = saved.board.records(desk_key)

  <header class="screen-header">
    <hgroup>
      <h1>"The keeper's desk"</h1>
      <p class="summary">
        "{@records.count(record => record.study.stage == :agreed)} of "
        "{@records.size.with_noun("stone", "stones")} agreed, from "
        {@records.sum(record => record.study.collation.rows.size).with_noun("reading", "readings")}
      </p>
    </hgroup>
  </header>
  <Register records={@records}/>
}
