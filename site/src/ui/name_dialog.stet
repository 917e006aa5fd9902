// The form in which the keeper puts a reader's name right.
import unicode
import widgets/toasts
import ../lock { Key }
import ../reading { Reader }
import ../renaming { Renaming }
import ./form_dialog { FormDialog }
import ./saved

pub view NameDialog(desk_key: Key, reader: Reader, on.close) {
  var name = reader.name
  var problem = ""

  fn save() {
    change = Renaming { from: reader, to: Reader { name: unicode.trim(@name) } }
    count = saved.rename(desk_key, change) catch refusal {
      @problem = refusal.message()
      return
    }

    toasts.show("{count.with_noun("reading was", "readings were")} changed.", kind: :success)
    on.close()
  }

  <FormDialog
    title="Change the name"
    problem={@problem}
    accept="Save"
    data-never-store=""
    on.accept={save()}
    on.close={on.close()}
  >
    <label>"Name" <input autofocus spellcheck="false" value={edit @name}/></label>
    <small class="muted">
      "It changes on all of this reader's readings, on every stone. What they typed stays as it is."
    </small>
  </FormDialog>
}
