// How lawyers mark the draft's changes, and publish it as an edition.
import calls { Edit, Seen }
import codec
import json { Json }
import sha256
import server/backend { Staff, Tx }
import ../share/document { Document, Id, Provision }
import ../share/refusals
import ./access
import ./changes { ChangeKind, Marks, Note, Weight }
import ./draft { Draft }
import ./notices
import ./reliance { relies_on }
import ./reminders
import ./state { Edition, State }

pub type Summary = state.Summary
pub type NoticeDays = Int where 10 <= it <= 365, "Give 10 to 365 whole days."

// A change as a lawyer saw it when they marked or undid it.
pub data Change { id: Id, kind: ChangeKind, before: Provision?, after: Provision?, weight: Weight? }

// `reaches` has the numbers of the draft's clauses that rely on what has changed.
pub data ListedChange { change: Change, note: Note, may_be_minor: Bool, reaches: List<Int> }

// All that a lawyer is approving when they publish.
pub data Proposal { edition: Int, document: Document, marks: Marks }

pub Proposal is Json

// A definition whose substantial change reaches no clause, perhaps because no text spells its name.
pub data Unreached { key id: Id, name: Text }

// `digest` stands for the proposal, which is too long and too private for a browser to keep.
// `obstacle` says why the draft can't be published yet.
pub data Plan {
  proposal: Proposal,
  digest: Text,
  published: Document,
  changes: List<ListedChange>,
  unreached: List<Unreached>,
  obstacle: Text?,
}

export query plan(staff: Staff, db: State) -> Plan {
  (draft, published) = (access.draft(db, staff), db.latest_document())
  proposal = proposal_of(db, draft)
  Plan {
    proposal,
    digest: codec.hex(sha256.sha256(json.encode(proposal))),
    published,
    changes: changes.in_reading_order(published, draft.document)
      .map(id => listed(draft, published, id)),
    unreached: unreached(published, proposal),
    obstacle: obstacle(published, proposal),
  }
}

export mutation mark(staff: Staff, edit db: State, seen: Seen<Change>, weight: Weight) {
  var draft = access.draft(db, staff)
  (id, published) = (seen.value.id, db.latest_document())
  seen.check_unchanged(change_to(draft, published, id))
  if weight == :minor and not draft.may_be_minor(id, published.provisions) {
    fail calls.invalid("Nobody has accepted this yet, so it can't be minor.")
  }

  draft.set_weight(id, weight)
  db.save_draft(draft)
}

export mutation explain(staff: Staff, edit db: State, id: Id, note: Edit<Note>) -> Note {
  var draft = access.draft(db, staff)
  _ = change_to(draft, db.latest_document(), id)  // Only a change can be explained.
  draft.set_note(id, note.over(draft.note_on(id)))
  db.save_draft(draft)
  draft.note_on(id)
}

// Returns the titles of all that was put back.
export mutation undo(staff: Staff, edit db: State, seen: Seen<Change>) -> List<Text> {
  var draft = access.draft(db, staff)
  published = db.latest_document()
  seen.check_unchanged(change_to(draft, published, seen.value.id))
  restored = draft.restore(seen.value.id, published)
  db.save_draft(draft)
  restored.map(id => published.provision(id).title)
}

// Returns the new edition's number. `ticked` is the plan's `unreached`, if the lawyer has ticked
// the box to go ahead with that. The first edition has no use for `notice_days`.
export mutation publish(
  staff: Staff,
  edit db: State,
  edit tx: Tx,
  seen: Seen<Proposal>,
  summary: Summary,
  ticked: List<Unreached> = [],
  notice_days: NoticeDays = 30,
) -> Int {
  // What's published is what the lawyer was looking at.
  claim if succeeds {
    db.editions.row(seen.value.edition) is some(edition)
      and edition.document == seen.value.document
      and edition.marks == seen.value.marks
  }

  claim if succeeds and db.editions.row(seen.value.edition) is some(edition) {
    edition.published_at == tx.now
      and if seen.value.edition > 1 {
        edition.deadline is some(deadline) and deadline - edition.published_at == 24h * notice_days
      } else {
        edition.deadline is none
      }
  }

  claim if succeeds { notices.has_told_those_asked(old db, db) }
  claim identical(db.consents, old db.consents)

  // No substantial change to a definition asks nobody, unless the lawyer said to go ahead with it.
  claim if succeeds and db.editions.row(seen.value.edition) is some(edition) {
    every id: Id {
      if seen.value.edition > 1
          and asks_nobody((old db).latest_document(), edition.document, edition.marks, id) {
        any it in ticked { it.id == id }
      }
    }
  }

  var draft = access.draft(db, staff)
  proposal = proposal_of(db, draft)
  if db.editions.has(seen.value.edition) {
    fail calls.invalid("Edition {seen.value.edition} has already been published.")
  }

  seen.check_unchanged(proposal, refusals.draft_has_changed)
  if obstacle(db.latest_document(), proposal) is some(reason) { fail calls.invalid(reason) }
  if unreached(db.latest_document(), proposal) != ticked {
    fail calls.invalid(
      "Check which substantial changes reach no clause, and tick the box to go ahead."
    )
  }

  text = "Terms of service, edition {proposal.edition}\n\n{proposal.document.plain_text()}"
  db.editions.insert(proposal.edition, Edition {
    document: proposal.document,
    marks: proposal.marks,
    text,
    fingerprint: codec.hex(sha256.sha256(text)),
    summary,
    published_at: tx.now,
    published_by: tx.user_id,
    deadline: if proposal.edition > 1 { tx.now + 24h * notice_days } else { none },
  })

  notices.give(edit db, edit tx)
  if db.deadline_of(proposal.edition) is some(deadline) { reminders.schedule(edit db, deadline) }
  draft.begin_next_edition()
  db.save_draft(draft)
  proposal.edition
}

fn proposal_of(db: State, draft: Draft) -> Proposal {
  Proposal {
    edition: db.latest_number() + 1,
    document: draft.document,
    marks: draft.marks(db.latest_document().provisions),
  }
}

fn obstacle(published: Document, proposal: Proposal) -> Text? {
  if proposal.document.order.is_empty() { return "An edition needs at least one clause." }
  if proposal.document == published { return "Nothing has changed since the last edition." }
  if not changes.marks_fit(published.provisions, proposal.document.provisions, proposal.marks) {
    return "Mark each change as minor or substantial first."
  }

  none
}

fn unreached(published: Document, proposal: Proposal) -> List<Unreached> {
  claim every id: Id {
    (any it in result { it.id == id })
      == (proposal.edition > 1 and asks_nobody(published, proposal.document, proposal.marks, id))
  }

  if proposal.edition <= 1 { return [] }
  document = proposal.document
  ids = document.definitions()
    + published.definitions().filter(id => not document.provisions.has(id))
  ids
    .filter(
      id => proposal.marks.get(id)?.weight == :substantial
        and reach_of(published, document, id).is_empty()
    )
    .map(id => Unreached { id, name: home_of(published, document, id).provision(id).title })
}

// Whether it's a definition with a substantial change, on which no clause of `after` relies. If it
// has been removed, that goes by what the clause relied on before.
spec fn asks_nobody(before: Document, after: Document, marks: Marks, id: Id) -> Bool {
  provisions = if after.provisions.has(id) { after.provisions } else { before.provisions }
  marks.get(id)?.weight == :substantial
    and provisions.get(id)?.kind == :definition
    and every clause in after.order { not relies_on(provisions, clause, id) }
}

// The numbers of the draft's clauses that rely on it, or that did until it was removed.
fn reach_of(published: Document, draft: Document, id: Id) -> List<Int> {
  claim result.is_empty() == every clause in draft.order {
    not relies_on(home_of(published, draft, id).provisions, clause, id)
  }

  draft.numbers_of(reliance.reached(home_of(published, draft, id).provisions, Set.of([id])))
}

fn home_of(published: Document, draft: Document, id: Id) -> read Document {
  if draft.provisions.has(id) { draft } else { published }
}

fn change_to(draft: Draft, published: Document, id: Id) -> Change {
  (before, after) = (published.provisions, draft.document.provisions)
  Change {
    id,
    kind: changes.change_of(before, after, id)
      else fail calls.not_found("That change has been undone or published."),
    before: before.get(id),
    after: after.get(id),
    weight: draft.weight_of(id, before),
  }
}

fn listed(draft: Draft, published: Document, id: Id) -> ListedChange {
  ListedChange {
    change: change_to(draft, published, id),
    note: draft.note_on(id),
    may_be_minor: draft.may_be_minor(id, published.provisions),
    reaches: reach_of(published, draft.document, id),
  }
}
