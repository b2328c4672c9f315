// Asks a customer to confirm that they decline, and why.
import ../../src/declining { DeclineReason }
import ./editor_dialog { EditorDialog }

pub view DeclineDialog(edition: Int, on.confirm: DeclineReason, on.close) {
  // The form's field is found by this parameter's name.
  fn confirm(reason: DeclineReason) { await on.confirm(reason) }

  <EditorDialog form_id="decline" label="Decline the edition" on.close={on.close()}>
    <form id="decline" on.submit={await confirm(form)}>
      <hgroup>
        <h2>"Decline edition {edition}?"</h2>
        <p>
          "This stays in your record, where our lawyers can read it. You can still agree later."
        </p>
      </hgroup>
      <div>
        <label>"Your reason (optional)" <textarea name="reason" autofocus></textarea></label>
      </div>
      <footer>
        <button type="button" on.click={on.close()}>"Cancel"</button>
        <button class="danger">"Yes, decline"</button>
      </footer>
    </form>
  </EditorDialog>
}
