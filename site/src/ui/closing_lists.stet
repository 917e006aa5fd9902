// A record's flags and places: those that are open, and those that the keeper has closed.
import ../board { Record }
import ../closures { Closure }
import ../lock { Key }
import ../reasons { Reason }
import ./closing_dialog { ClosingDialog }
import ./saved

// A stone can have one flag twice, so a row's key has its position too.
pub view ClosingLists(desk_key: Key, record: Record) {
  var closing: Reason? = none

  live open = closures.still_open(record.study, record.closures)
  live closed = closures.closed(record.study, record.closures)
  live lapsed = closures.lapsed(record.study, record.closures)

  if not @open.is_empty() {
    <section>
      <h2>"Look again"</h2>
      <ol class="doubts">
        for i, reason in @open key (i, closures.subject_of(reason)) {
          <li class.flagged={reason is :dates(_)}>
            <div>
              <strong>{reason.heading()}</strong> <span class="muted">{reason.detail()}</span>
            </div>
            <button
              aria-label="Close {closures.subject_of(reason).name()}"
              on.click={@closing = reason}
            >
              "Close"
            </button>
          </li>
        }
      </ol>
    </section>
  }
  if not record.closures.is_empty() {
    <section>
      <h2>"Closed by the keeper"</h2>
      <ol class="closures">
        for i, item in @closed key (i, item.closure.subject) {
          <Row
            closure={item.closure}
            verb="Reopen"
            on.delete={saved.reopen(desk_key, record.id, item.closure.subject)}
          >
            <strong>{item.reason.heading()}</strong>
            <span class="muted">{item.reason.detail()}</span>
          </Row>
        }
        for i, closure in @lapsed key (i, closure.subject) {
          <Row
            closure={closure}
            verb="Delete"
            on.delete={saved.reopen(desk_key, record.id, closure.subject)}
          >
            <span class="badge">"No longer applies"</span>
            <strong>{closure.subject.heading()}</strong>
            <span class="muted">{closure.subject.detail()}</span>
          </Row>
        }
      </ol>
    </section>
  }
  if @closing is some(reason) {
    <ClosingDialog desk_key={desk_key} id={record.id} reason={reason} on.close={@closing = none}/>
  }
}

view Row(closure: Closure, verb: Str, children: view(), on.delete) {
  <li>
    <div>children() <span class="remark">{closure.remark()}</span></div>
    <button aria-label="{verb} {closure.subject.name()}" on.click={on.delete()}>{verb}</button>
  </li>
}
