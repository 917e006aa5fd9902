// The form in which the keeper closes a flag or a place.
import ../closures
import ../lock { Key }
import ../reasons { Reason }
import ./form_dialog { FormDialog }
import ./saved

// `reason` is as it was when the keeper chose it, so they never close something they haven't seen.
pub view ClosingDialog(desk_key: Key, id: Int, reason: Reason, on.close) {
  var note = ""
  var problem = ""

  live title = if reason is :dates(_) { "Close this flag" } else { "Close this place" }

  fn save() {
    saved.close(desk_key, id, closures.subject_of(reason), @note.trim()) catch refusal {
      @problem = refusal.message()
      return
    }

    on.close()
  }

  <FormDialog
    title={@title}
    problem={@problem}
    accept="Close it"
    data-never-store=""
    on.accept={save()}
    on.close={on.close()}
  >
    <p class="subject">
      <strong>{reason.heading()}</strong> <span class="muted">{reason.detail()}</span>
    </p>
    <label>"Note (optional)" <input autofocus value={edit @note}/></label>
    <small class="muted">
      "Up to {closures.longest_note} characters. Visitors never see it, and it changes no letter."
    </small>
  </FormDialog>
}
