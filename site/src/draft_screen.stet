// Where lawyers write the next edition.
import calls
import icons { Icon }
import extra/sortable { Sortable }
import widgets/dialog
import ../../share/document { Document, Id, Kind }
import ../../src/drafting { Entry, Item }
import ./layout { Shell }
import ./legal_text { ChangeBadge, LegalText, clause_list }
import ./provision_form { AddDialog, EditDialog }

view DraftScreen() at "/draft" in Shell {
  live workspace = await Server.drafting.workspace()
  var adding: Kind? = none
  var opened: Item? = none

  <title>"Draft"</title>
  <header>
    <hgroup>
      <h1>"Draft of edition {@workspace.edition}"</h1>
      <p>"Only lawyers can see this until it's published."</p>
    </hgroup>
    <a class="button primary" href="/draft/publish">
      if @workspace.edition == 1 or @workspace.change_count == 0 {
        "Review and publish"
      } else {
        "Review {@workspace.change_count.with_noun("change", "changes")}"
      }
    </a>
  </header>
  if @workspace.document.provisions.is_empty() {
    <div class="alert row">
      "Write your first clause below, or try the app on a made-up company's terms."
      <button class="end" on.click={await Server.drafting.load_example()}>"Load an example"</button>
    </div>
  }
  <div class="workspace">
    <div class="stack clauses">
      <ListHeader kind={:clause} on.add={@adding = :clause}>"Clauses"</ListHeader>
      <Clauses
        entries={@workspace.clauses}
        document={@workspace.document}
        on.open={@opened = value}
      />
    </div>
    <div class="stack definitions">
      <ListHeader kind={:definition} on.add={@adding = :definition}>"Definitions"</ListHeader>
      if @workspace.definitions.is_empty() {
        <p class="empty">"Define a term, and it's recognized wherever it's used."</p>
      }
      for entry in @workspace.definitions key entry.item.id {
        <EntryRow entry={entry} document={@workspace.document} on.open={@opened = value}/>
      }
    </div>
  </div>
  if @adding is some(kind) {
    <AddDialog kind={kind} document={@workspace.document} on.close={@adding = none}/>
  }
  if @opened is some(opened) {
    // If a colleague removes it meanwhile, the editor stays open, so that the typing isn't lost.
    entries = @workspace.clauses + @workspace.definitions
    item = entries.first_where(it => it.item.id == opened.id)?.item else opened
    <EditDialog item={item} document={@workspace.document} on.close={@opened = none}/>
  }
}

view ListHeader(kind: Kind, on.add, children: view()) {
  <div class="row">
    <h2>children()</h2>
    <button class="end" on.click={on.add()}><Icon name={icons.plus}/>"Add a {kind.name}"</button>
  </div>
}

view Clauses(entries: List<Entry>, document: Document, on.open: Item) {
  live moves = Server.drafting.move.pending.map(call => (call.args.id, call.args.before))

  if entries.is_empty() { <p class="empty">"There are no clauses yet."</p> }
  <Sortable
    items={with_moves(entries, @moves)}
    id={entry => entry.item.id}
    name={entry => entry.item.wording.title}
    label="Clauses"
    by_handle_only
    on.move={Server.drafting.move(value.id, value.before)}
  >
    view row(entry) {
      <EntryRow entry={entry} document={document} on.open={on.open(value)}/>
    }
  </Sortable>
}

// A dragged clause stays where it was dropped while the move is being saved.
fn with_moves(take entries: List<Entry>, moves: [(Id, Id?)]) -> List<Entry> {
  for (id, before) in moves {
    moved = entries.remove(entries.find_where(it => it.item.id == id) else continue)
    entries.insert(entries.find_where(it => before == it.item.id) else entries.size, moved)
  }

  entries
}

view EntryRow(entry: Entry, document: Document, on.open: Item) {
  live item = entry.item
  live title = @item.wording.title
  live decision = calls.deciding_on(@item)
  live warning = if @item.kind == :definition and not entry.used_by.is_empty() {
    "It's used by {clause_list(entry.used_by)}, and will be left undefined there."
  } else {
    ""
  }

  <article class="entry">
    <div class="row">
      <h3>{document.heading_of(@item.id)}</h3>
      if entry.change is some(change) { <ChangeBadge change={change}/> }
      <button
        class="ghost icon small end"
        aria-label="Edit {@title}"
        data-tip="Edit"
        on.click={on.open(@item)}
      >
        <Icon name={icons.pencil}/>
      </button>
      <button
        class="ghost icon small"
        aria-label="Remove {@title}"
        data-tip="Remove"
        on.click={
          if await dialog.confirm(
            "Remove “{@title}”?",
            detail: @warning,
            accept: "Remove",
            is_destructive: true,
          ) {
            await Server.drafting.remove(@decision.seen)
          }
        }
      >
        <Icon name={icons.trash}/>
      </button>
    </div>
    <LegalText document={document} body={document.provision(@item.id).body}/>
    if @item.kind == :definition {
      <small class="muted">"Used by {clause_list(entry.used_by)}"</small>
    }
  </article>
}
