// One change in the draft, for a lawyer to mark, explain or undo.
import calls
import editing { Draft }
import locale
import widgets/dialog
import widgets/toasts
import ../../share/document { Document, Id }
import ../../src/changes { Note, Weight }
import ../../src/publishing { ListedChange }
import ./editor_dialog { EditorDialog }
import ./legal_text { ChangeBadge, LegalText, clause_list }
import ./redline { ProvisionRedline }

pub view ChangeCard(listed: ListedChange, before: Document, after: Document) {
  live change = listed.change
  live home = if @change.kind == :removed { before } else { after }
  live provision = @home.provision(@change.id)
  live decision = calls.deciding_on(@change)
  var is_explaining = false

  fn undo() {
    question = "Undo the change to “{@provision.title}”?"
    if await dialog.confirm(
      question,
      detail: "What the draft says now will be lost.",
      accept: "Undo",
      is_destructive: true,
    ) {
      titles = await Server.publishing.undo(@decision.seen)
      if titles.size > 1 {
        names = locale.list(titles.map(title => "“{title}”"))
        toasts.show("{names} have been put back, since they refer to each other.", duration: 10s)
      }
    }
  }

  <article class="card stack change">
    <div class="row">
      <h2>{@home.heading_of(@change.id)}</h2>
      <ChangeBadge change={@change.kind}/>
      if @change.weight is none { <span class="status warning end">"To be marked"</span> }
    </div>
    if @change.kind == :reworded {
      <ProvisionRedline before={before} after={after} id={@change.id}/>
    } else {
      <LegalText document={@home} body={@provision.body}/>
    }
    if @provision.kind == :definition {
      <p class="reach">"Reaches {clause_list(listed.reaches)}"</p>
    }
    if not listed.note.is_blank() { <blockquote>{listed.note}</blockquote> }
    <div class="row">
      if listed.may_be_minor {
        <div class="segmented" role="group" aria-label="Weight">
          for weight in Weight.all {
            <button
              aria-label="Mark {@provision.title} {weight.name}"
              aria-pressed={@change.weight == weight}
              on.click={await Server.publishing.mark(@decision.seen, weight)}
            >
              if weight == :minor { "Minor" } else { "Substantial" }
            </button>
          }
        </div>
      } else {
        <span class="muted">"A new clause is always substantial."</span>
      }
      <button
        class="ghost end"
        aria-label="Explain {@provision.title}"
        on.click={@is_explaining = true}
      >
        "Explain"
      </button>
      <button class="ghost" aria-label="Undo {@provision.title}" on.click={await undo()}>
        "Undo"
      </button>
    </div>
    if @is_explaining {
      <NoteDialog
        id={@change.id}
        title={@provision.title}
        note={listed.note}
        on.close={@is_explaining = false}
      />
    }
  </article>
}

view NoteDialog(id: Id, title: Str, note: Note, on.close) {
  var typed = Draft.of(note)

  <EditorDialog form_id="note" label="Explain the change" on.close={on.close()}>
    <form
      id="note"
      edits={edit @typed}
      key={id}
      on.submit={
        await Server.publishing.explain(id, form)
        on.close()
      }
    >
      <hgroup>
        <h2>"Explain the change to “{title}”"</h2>
        <p>"If it's substantial, customers read this with each clause that it reaches."</p>
      </hgroup>
      <div><label>"In plain words" <textarea value={edit @typed} autofocus></textarea></label></div>
      <footer>
        <button type="button" on.click={on.close()}>"Cancel"</button>
        <button class="primary">"Save"</button>
      </footer>
    </form>
  </EditorDialog>
}
