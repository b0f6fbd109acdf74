import widgets/dialog
import ../rules/refusal { Refusal }

// A form in a dialog. A stray click outside doesn't close it, since that would lose what's typed.
pub view FormDialog(
  title: Str,
  refusal: Refusal?,
  can_delete: Bool = false,
  on.save,
  on.delete,
  on.close,
  children: view(),
) {
  <dialog.AlertDialog role="dialog" aria-label={title} on.close={on.close()}>
    <form on.submit={on.save()}>
      <h2>{title}</h2>
      children()
      if refusal is some(reason) { <p class="alert danger" role="alert">{reason.message}</p> }
      <footer>
        if can_delete {
          <button type="button" class="danger" on.click={on.delete()}>"Delete"</button>
        }
        <button type="button" on.click={on.close()}>"Cancel"</button>
        <button class="primary">"Save"</button>
      </footer>
    </form>
  </dialog.AlertDialog>
}
