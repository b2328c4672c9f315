// The dialogs in which a lawyer writes a clause or a definition.
import editing { Draft }
import text_search
import widgets/combobox
import ../../share/document { Document, Id, Kind, Piece }
import ../../share/glossary { Glossary }
import ../../share/markup
import ../../src/draft { Wording }
import ../../src/drafting { Item }
import ./editor_dialog { EditorDialog }
import ./layout { Field }
import ./legal_text { LegalText }

pub view AddDialog(kind: Kind, document: Document, on.close) {
  var wording = Draft<Wording>.blank()

  <EditorDialog form_id="provision" is_wide label="New {kind.name}" on.close={on.close()}>
    <form
      id="provision"
      edits={edit @wording}
      key={kind.name}
      on.submit={
        await Server.drafting.add(kind, form)
        on.close()
      }
    >
      <h2>"New {kind.name}"</h2>
      <Fields kind={kind} document={document} wording={edit @wording} on.cancel={on.close()}/>
    </form>
  </EditorDialog>
}

pub view EditDialog(item: Item, document: Document, on.close) {
  var wording = Draft.of(item.wording)

  <EditorDialog form_id="provision" is_wide label="Edit {item.kind.name}" on.close={on.close()}>
    <form
      id="provision"
      edits={edit @wording}
      key={item.id}
      on.submit={
        await Server.drafting.reword(item.id, form)
        on.close()
      }
    >
      <h2>"Edit {item.kind.name}"</h2>
      <Fields kind={item.kind} document={document} wording={edit @wording} on.cancel={on.close()}/>
    </form>
  </EditorDialog>
}

view Fields(kind: Kind, document: Document, edit wording: Draft<Wording>, on.cancel) {
  live typed = @wording.text.text()
  var caret = 0
  live reference = combobox.word_at(@typed, @caret, "[[")
  live offered: List<Id> = if @reference is some(begun) {
    document.order.filter(id => text_search.contains(document.heading_of(id), begun.word))
  } else {
    []
  }

  live choices = combobox.choices(@offered, mode: :in_text, on.pick: refer_to(value))

  fn refer_to(id: Id) {
    begun = copy (@reference else return)
    start = "{begun.before}{markup.reference_to(document, id)}"
    @wording.text.set("{start}{markup.after_reference(begun.after)}")
    Window.place_caret("provision-text", start)
  }

  <Field
    label={if kind == :clause { "Heading" } else { "Term" }}
    value={edit @wording.title}
    required
    autofocus
  />
  <div>
    <label>
      "Text"
      <textarea
        id="provision-text"
        value={edit @wording.text}
        placeholder={if kind == :definition { "means …" }}
        required
        aria-autocomplete="list"
        aria-controls={@choices.id}
        aria-activedescendant={@choices.active_id}
        on.input={
          @caret = event.selection?.1 else 0
          @choices.start_over()
        }
        on.keydown={_ = @choices.press(event)}
        on.blur={@choices.close()}
      ></textarea>
    </label>
    <combobox.Listbox list={@choices}>
      view row(id) { {document.heading_of(id)} }
    </combobox.Listbox>
  </div>
  <small class="muted">
    "Defined terms are recognized by their capitals. Type [[ to refer to a clause."
  </small>
  if not @typed.is_blank() { <Preview document={document} typed={@typed}/> }
  <footer>
    <button type="button" on.click={on.cancel()}>"Cancel"</button>
    <button class="primary">"Save"</button>
  </footer>
}

type Reading = understood(List<Piece>) | mistaken(Text)

fn reading_of(document: Document, typed: Str) -> Reading {
  body = markup.parse(document, typed) catch mistake { return :mistaken(mistake.message()) }
  :understood(Glossary.of(document.provisions).link(body))
}

view Preview(document: Document, typed: Text) {
  <div class="preview">
    <p class="eyebrow">"How it will read"</p>
    match reading_of(document, typed) {
      :understood(body) => <LegalText document={document} body={body}/>
      :mistaken(message) => <p class="muted">{message}</p>
    }
  </div>
  if markup.typed_numbers(typed).first() is some(number) {
    <p class="alert warning">
      "“{number}” is typed by hand, so it won't follow a renumbering. If it means one of these clauses, type [[ and pick it."
    </p>
  }
}
