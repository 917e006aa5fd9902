// The form in which the keeper puts a reader's name right.
import unicode
import widgets/dialog
import widgets/toasts
import ../lock { Key }
import ../reading { Reader }
import ../renaming { Renaming }
import ./saved

pub view NameDialog(desk_key: Key, reader: Reader, on.close) {
  var name = reader.name
  var problem = ""

  fn save() {
    change = Renaming { from: reader, to: Reader { name: unicode.trim(@name) } }
    count = saved.rename(desk_key, change) catch refusal {
      @problem = refusal.message()
      return
    }

    toasts.show("{count.with_noun("reading was", "readings were")} changed.", kind: :success)
    on.close()
  }

  <dialog.Dialog aria-label="Change the name" on.close={on.close()}>
    <form autocomplete="off" data-never-store="" on.submit={save()}>
      <h2>"Change the name"</h2>
      <label>"Name" <input autofocus spellcheck="false" value={edit @name}/></label>
      <small class="muted">
        "It changes on all of this reader's readings, on every stone. What they typed stays as it is."
      </small>
      if not @problem.is_empty() { <p class="problem danger" role="alert">{@problem}</p> }
      <footer>
        <button type="button" on.click={on.close()}>"Cancel"</button>
        <button class="primary">"Save"</button>
      </footer>
    </form>
  </dialog.Dialog>
}
