// The form in which the keeper adds a real stone, or changes how one is described.
import ../board { Label, Shape }
import ../lock { Key }
import ./form_dialog { FormDialog }
import ./saved
import ./sketch

const blank = Label { plot: "", whereabouts: "", shape: :round }

// `id` is none for a new stone.
pub view LabelDialog(desk_key: Key, id: Int? = none, label: Label = blank, on.close) {
  var plot = label.plot
  var whereabouts = label.whereabouts
  var shape = label.shape
  var problem = ""

  live title = if id is none { "Add a stone" } else { "Edit the card" }

  fn save() {
    chosen = Label { plot: @plot.trim(), whereabouts: @whereabouts.trim(), shape: @shape }
    saved.save_label(desk_key, id, chosen) catch refusal {
      @problem = refusal.message()
      return
    }

    on.close()
  }

  <FormDialog
    title={@title}
    problem={@problem}
    accept="Save"
    on.accept={save()}
    on.close={on.close()}
  >
    <label>"Plot" <input autofocus maxlength="12" placeholder="E4" value={edit @plot}/></label>
    <label>
      "Where it is"
      <input maxlength="120" placeholder="Third from the gate" value={edit @whereabouts}/>
    </label>
    <small class="muted">"Visitors see this before they read, so leave out names and dates."</small>
    <fieldset class="shapes">
      <legend>"Its top"</legend>
      for choice in Shape.all {
        <label>
          <svg viewBox="0 0 400 400" aria-hidden="true"><path d={sketch.outline(choice)}/></svg>
          <input type="radio" name="shape" checked={@shape == choice} on.change={@shape = choice}/>
          {choice.name}
        </label>
      }
    </fieldset>
  </FormDialog>
}
