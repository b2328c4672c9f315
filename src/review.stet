// What a customer is shown, which is each clause that's due, with its reasons.
import ../share/document { Document, Id }
import ./access
import ./namesakes { Namesakes }
import ./reasons { Reason }
import ./reliance { relies_on }
import ./renewal { History, Revision }
import ./state { State }

pub data DueClause { key id: Id, reasons: List<Reason> }

// `accepted` is the number of the edition in `before`, and is 0 for a new customer.
pub data Review {
  accepted: Int,
  before: Document,
  edition: Int,
  after: Document,
  clauses: List<DueClause>,
  namesakes: Namesakes,
}

pub fn history_since(db: State, accepted: Int) -> History {
  claim if succeeds { is_history_since(result, db, accepted) }

  provisions = db.document_of(accepted).provisions
  var since = List<Revision>()
  for number in accepted + 1..db.latest_number() + 1 {
    edition = db.editions.get(number) else panic("editions are numbered with no gaps")
    since.push(Revision {
      edition: number,
      provisions: edition.document.provisions,
      marks: edition.marks,
    })
  }

  History { accepted: provisions, since }
}

pub fn of_latest(db: State, accepted: Int) -> Review {
  claim if succeeds { result.accepted == accepted }
  claim if succeeds and db.is_valid() { result.is_true_to(db) }

  of_history(history_since(db, accepted), accepted, db.document_of(accepted), db.latest_document())
}

pub fn of_history(
  history: History,
  accepted: Int,
  take before: Document,
  take after: Document,
) -> Review {
  claim result.accepted == accepted and result.edition == accepted + history.since.size
  claim identical(result.before, old before) and identical(result.after, old after)
  claim if runs_between(history, old before, old after) {
    lists_what_is_due(result.clauses, history)
  }

  claim namesakes.are_right(result.namesakes, history)

  ids = due_in_order(history, before, after)
  clauses = ids.map(id => DueClause { id, reasons: reasons.for_clause(history, id) })
  Review {
    accepted,
    before,
    edition: accepted + history.since.size,
    after,
    clauses,
    namesakes: namesakes.of_history(history),
  }
}

// The clauses come in their new order, followed by any that have been removed.
pub fn due_in_order(history: History, before: Document, after: Document) -> List<Id> {
  claim if runs_between(history, before, after) {
    every id: Id { result.has(id) == history.is_due(id) }
  }

  claim result.all_distinct(id => id)

  due = history.clauses_due()

  // Whatever is due is a clause of one document or the other, so it has a number there.
  prove every id: Id {
    if runs_between(history, before, after) and due.has(id) {
      after.order.has(id) or before.order.has(id)
    }
  }

  in_order(due, before, after)
}

pub fn in_order(clauses: Set<Id>, before: Document, after: Document) -> List<Id> {
  Set.of(after.order + before.order).keys().filter(id => clauses.has(id))
}

pub fn headings(clauses: [Id], before: Document, after: Document) -> List<Text> {
  clauses.map(id => after.heading_since(before, id))
}

// This leaves out the reasons, which are most of a review's work, since other writes wait for it.
pub fn headings_due(db: State, accepted: Int) -> List<Text> {
  claim if accepted == 0 or db.editions.row(accepted) is not none { succeeds }
  claim if succeeds and db.is_valid() {
    every history: History, id: Id {
      if is_history_since(history, db, accepted) and history.is_due(id) { not result.is_empty() }
    }
  }

  (before, after) = (db.document_of(accepted), db.latest_document())
  due = due_in_order(history_since(db, accepted), before, after)
  headings(due, before, after)
}

// ## What a review has to be

// It has the saved documents of the edition that was accepted and of the latest, and lists what the
// editions in between have made due, each with a reason, and what has taken an accepted title.
pub spec fn Review.is_true_to(self, db: State) -> Bool {
  @edition == db.latest_number()
    and is_saved_as(@before, db, @accepted)
    and is_saved_as(@after, db, @edition)
    and any history: History {
      is_history_since(history, db, @accepted)
        and lists_what_is_due(@clauses, history)
        and namesakes.are_right(@namesakes, history)
    }
}

spec fn is_saved_as(document: Document, db: State, number: Int) -> Bool {
  if number == 0 {
    return document.provisions.is_empty() and document.order.is_empty()
  }

  db.editions.row(number) is some(edition) and identical(document, edition.document)
}

// Only one history fits this. It leaves out no edition, and alters none.
pub spec fn is_history_since(history: History, db: State, accepted: Int) -> Bool {
  starts_right = if accepted == 0 {
    history.accepted.is_empty()
  } else {
    db.editions.row(accepted) is some(first)
      and identical(history.accepted, first.document.provisions)
  }

  starts_right
    and history.since.size == max(db.latest_number() - accepted, 0)
    and every at, revision in history.since {
      revision.edition == accepted + 1 + at
        and db.editions.row(revision.edition) is some(edition)
        and identical(revision.provisions, edition.document.provisions)
        and identical(revision.marks, edition.marks)
    }
}

pub spec fn has_clause_due(db: State, customer_id: Text) -> Bool {
  db.is_valid() and any accepted: Int, history: History, id: Id {
    access.is_last_agreed(db, customer_id, accepted)
      and is_history_since(history, db, accepted)
      and history.is_due(id)
  }
}

spec fn lists_what_is_due(clauses: [DueClause], history: History) -> Bool {
  (every id: Id {
    (any clause in clauses { clause.id == id }) == history.is_due(id)
  }) and (every clause in clauses { not clause.reasons.is_empty() })
}

spec fn runs_between(history: History, before: Document, after: Document) -> Bool {
  identical(history.accepted, before.provisions)
    and identical(history.latest(), after.provisions)
    and before.numbers_its_clauses()
    and after.numbers_its_clauses()
}

// ## What must never happen to a customer

// They're never left unasked about a clause whose meaning any later saved edition has changed.
pub proof fn no_edition_slips_past(db: State, shown: Review, clause: Id, source: Id, number: Int) {
  require db.is_valid() and shown.is_true_to(db)
  require shown.after.order.has(clause) and relies_on(shown.after.provisions, clause, source)
  require number > shown.accepted
  require db.editions.row(number) is some(edition)
    and edition.marks.get(source)?.weight == :substantial
  claim any due in shown.clauses { due.id == clause }

  prove every history: History {
    if is_history_since(history, db, shown.accepted) { history.is_due(clause) }
  } by {
    prove history.since[history.since.size - 1].edition == shown.edition
    prove identical(history.latest(), shown.after.provisions)
    prove history.since[number - shown.accepted - 1].is_substantial(source)
  }
}

// Nor about a clause that wasn't in what they accepted.
pub proof fn no_new_clause_slips_past(db: State, shown: Review, clause: Id) {
  require db.is_valid() and shown.is_true_to(db)
  require shown.after.order.has(clause) and not shown.before.order.has(clause)
  claim any due in shown.clauses { due.id == clause }
}
