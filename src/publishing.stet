// How lawyers mark the draft's changes, and publish it as an edition.
import calls { Edit, Seen }
import codec
import sha256
import server/backend { Staff, Tx }
import ../share/document { Document, Id, Provision }
import ./access
import ./changes { ChangeKind, Marks, Note, Weight }
import ./draft { Draft }
import ./reliance
import ./state { Edition, State }

pub type Summary = state.Summary

// A change as a lawyer saw it when they marked or undid it.
pub data Change { id: Id, kind: ChangeKind, before: Provision?, after: Provision?, weight: Weight? }

// `reaches` has the numbers of the draft's clauses that rely on what has changed.
pub data ListedChange { change: Change, note: Note, may_be_minor: Bool, reaches: List<Int> }

// All that a lawyer is approving when they publish.
pub data Proposal { edition: Int, document: Document, marks: Marks }

// `obstacle` says why the draft can't be published yet.
pub data Plan {
  proposal: Proposal,
  published: Document,
  changes: List<ListedChange>,
  obstacle: Text?,
}

export query plan(staff: Staff, db: State) -> Plan {
  (draft, published) = (access.draft(db, staff), db.latest_document())
  proposal = proposal_of(db, draft)
  Plan {
    proposal,
    published,
    changes: changes.in_reading_order(published, draft.document)
      .map(id => listed(draft, published, id)),
    obstacle: obstacle(published, proposal),
  }
}

export mutation mark(staff: Staff, edit db: State, seen: Seen<Change>, weight: Weight) {
  var draft = access.draft(db, staff)
  (id, published) = (seen.value.id, db.latest_document())
  seen.check_unchanged(change_to(draft, published, id))
  if weight == :minor and not draft.may_be_minor(id, published.provisions) {
    fail calls.invalid("Nobody has accepted this yet, so it can't be minor.")
  }

  draft.set_weight(id, weight)
  db.save_draft(draft)
}

export mutation explain(staff: Staff, edit db: State, id: Id, note: Edit<Note>) -> Note {
  var draft = access.draft(db, staff)
  _ = change_to(draft, db.latest_document(), id)  // Only a change can be explained.
  draft.set_note(id, note.over(draft.note_on(id)))
  db.save_draft(draft)
  draft.note_on(id)
}

export mutation undo(staff: Staff, edit db: State, seen: Seen<Change>) {
  var draft = access.draft(db, staff)
  published = db.latest_document()
  seen.check_unchanged(change_to(draft, published, seen.value.id))
  draft.restore(seen.value.id, published)
  db.save_draft(draft)
}

// Returns the new edition's number.
export mutation publish(
  staff: Staff,
  edit db: State,
  edit tx: Tx,
  seen: Seen<Proposal>,
  summary: Summary,
) -> Int {
  // What's published is what the lawyer was looking at.
  claim if succeeds {
    db.editions.row(seen.value.edition) is some(edition)
      and edition.document == seen.value.document
      and edition.marks == seen.value.marks
  }

  var draft = access.draft(db, staff)
  proposal = proposal_of(db, draft)
  if db.editions.has(seen.value.edition) {
    fail calls.invalid("Edition {seen.value.edition} has already been published.")
  }

  seen.check_unchanged(proposal, "The draft has changed since you saw it. Look it over again.")
  if obstacle(db.latest_document(), proposal) is some(reason) { fail calls.invalid(reason) }

  text = "Terms of service, edition {proposal.edition}\n\n{proposal.document.plain_text()}"
  db.editions.insert(proposal.edition, Edition {
    document: proposal.document,
    marks: proposal.marks,
    text,
    fingerprint: codec.hex(sha256.sha256(text)),
    summary,
    published_at: tx.now,
    published_by: tx.user_id,
  })

  draft.begin_next_edition()
  db.save_draft(draft)
  proposal.edition
}

fn proposal_of(db: State, draft: Draft) -> Proposal {
  Proposal {
    edition: db.latest_number() + 1,
    document: draft.document,
    marks: draft.marks(db.latest_document().provisions),
  }
}

fn obstacle(published: Document, proposal: Proposal) -> Text? {
  if proposal.document.order.is_empty() { return "An edition needs at least one clause." }
  if proposal.document == published { return "Nothing has changed since the last edition." }
  if not changes.marks_fit(published.provisions, proposal.document.provisions, proposal.marks) {
    return "Mark each change as minor or substantial first."
  }

  none
}

fn change_to(draft: Draft, published: Document, id: Id) -> Change {
  (before, after) = (published.provisions, draft.document.provisions)
  Change {
    id,
    kind: changes.change_of(before, after, id)
      else fail calls.not_found("That change has been undone or published."),
    before: before.get(id),
    after: after.get(id),
    weight: draft.weight_of(id, before),
  }
}

fn listed(draft: Draft, published: Document, id: Id) -> ListedChange {
  change = change_to(draft, published, id)
  used_in = if change.kind == :removed { published } else { draft.document }
  ListedChange {
    change,
    note: draft.note_on(id),
    may_be_minor: draft.may_be_minor(id, published.provisions),
    reaches: draft.document.numbers_of(reliance.reached(used_in.provisions, Set.of([id]))),
  }
}
