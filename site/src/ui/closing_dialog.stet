// The form in which the keeper closes a flag or a place.
import widgets/dialog
import ../closures
import ../lock { Key }
import ../reasons { Reason }
import ./saved

// `reason` is as it was when the keeper chose it, so they never close something they haven't seen.
pub view ClosingDialog(desk_key: Key, id: Int, reason: Reason, on.close) {
  var note = ""
  var problem = ""

  live title = if reason is :dates(_) { "Close this flag" } else { "Close this place" }

  fn save() {
    saved.close(desk_key, id, closures.subject_of(reason), @note.trim()) catch refusal {
      @problem = refusal.message()
      return
    }

    on.close()
  }

  <dialog.Dialog aria-label={@title} on.close={on.close()}>
    <form autocomplete="off" data-never-store="" on.submit={save()}>
      <h2>{@title}</h2>
      <p class="subject">
        <strong>{reason.heading()}</strong> <span class="muted">{reason.detail()}</span>
      </p>
      <label>"Note (optional)" <input autofocus value={edit @note}/></label>
      <small class="muted">
        "Up to {closures.longest_note} characters. Visitors never see it, and it changes no letter."
      </small>
      if not @problem.is_empty() { <p class="problem danger" role="alert">{@problem}</p> }
      <footer>
        <button type="button" on.click={on.close()}>"Cancel"</button>
        <button class="primary">"Close it"</button>
      </footer>
    </form>
  </dialog.Dialog>
}
