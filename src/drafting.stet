// How lawyers read and edit the draft.
import calls { Edit, Seen }
import server/backend { Staff }
import ../share/document { Document, Id, Kind }
import ./access
import ./changes { ChangeKind }
import ./draft { Draft, Wording }
import ./example
import ./reliance
import ./state { State }

// A provision as a lawyer saw it when they chose to remove it.
pub data Item { id: Id, kind: Kind, wording: Wording }

// For a definition, `used_by` has the numbers of the clauses that rely on it.
pub data Entry { item: Item, change: ChangeKind?, used_by: List<Int> }

pub data Workspace {
  edition: Int,
  document: Document,
  clauses: List<Entry>,
  definitions: List<Entry>,
  change_count: Int,
}

fn item(current: Draft, id: Id) -> Item {
  Item { id, kind: current.existing(id).kind, wording: current.wording_of(id) }
}

export query workspace(staff: Staff, db: State) -> Workspace {
  (current, published) = (access.draft(db, staff), db.latest_document())
  document = current.document
  entries = (document.order + document.definitions()).map(id => Entry {
    item: item(current, id),
    change: changes.change_of(published.provisions, document.provisions, id),
    used_by: document.numbers_of(reliance.reached(document.provisions, Set.of([id]))),
  })

  Workspace {
    edition: db.latest_number() + 1,
    document,
    clauses: entries[..document.order.size],
    definitions: entries[document.order.size..],
    change_count: changes.changed_ids(published.provisions, document.provisions).size,
  }
}

export mutation add(staff: Staff, edit db: State, kind: Kind, wording: Wording) {
  var current = access.draft(db, staff)
  _ = current.add(kind, wording)
  db.save_draft(current)
}

export mutation reword(staff: Staff, edit db: State, id: Id, change: Edit<Wording>) -> Wording {
  var current = access.draft(db, staff)
  current.reword(id, change.over(current.wording_of(id)))
  db.save_draft(current)
  current.wording_of(id)
}

export mutation remove(staff: Staff, edit db: State, seen: Seen<Item>) {
  var current = access.draft(db, staff)
  id = seen.value.id
  seen.check_unchanged(item(current, id))
  current.remove(id)
  db.save_draft(current)
}

export mutation move(staff: Staff, edit db: State, id: Id, before: Id?) {
  var current = access.draft(db, staff)
  current.move(id, before)
  db.save_draft(current)
}

export mutation load_example(staff: Staff, edit db: State) {
  var current = access.draft(db, staff)
  if not current.document.provisions.is_empty() {
    fail calls.invalid("The example can only go in an empty draft.")
  }

  example.fill(edit current)
  db.save_draft(current)
}
