// The frame of each of the keeper's forms.
import widgets/dialog

// `problem` is why the last try was refused, or is empty. Any other attribute goes on the form.
pub view FormDialog(
  title: Str,
  problem: Str,
  accept: Str,
  on.accept,
  on.close,
  children: view(),
  ...form,
) {
  <dialog.Dialog aria-label={title} on.close={on.close()}>
    <form autocomplete="off" on.submit={on.accept()} ...>
      <h2>{title}</h2>
      children()
      if not problem.is_empty() { <p class="problem danger" role="alert">{problem}</p> }
      <footer>
        <button type="button" on.click={on.close()}>"Cancel"</button>
        <button class="primary">{accept}</button>
      </footer>
    </form>
  </dialog.Dialog>
}
