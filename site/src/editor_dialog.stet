// A dialog for writing in. Escape is easily pressed by mistake, so it asks before anything is lost.
import form_state
import widgets/dialog

pub view EditorDialog(label: Str, form_id: Str, is_wide: Bool = false, on.close, children: view()) {
  fn close() {
    if form_state.is_dirty(form_id) {
      question = "Discard what you've typed?"
      if not await dialog.confirm(
        question,
        accept: "Discard",
        decline: "Keep writing",
        is_destructive: true,
      ) {
        return
      }
    }

    await on.close()
  }

  <dialog.AlertDialog class.wide={is_wide} aria-label={label} on.close={await close()}>
    children()
  </dialog.AlertDialog>
}
