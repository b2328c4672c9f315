// What a customer is shown, which is each clause that's due, with its reasons.
import ../share/document { Document, Id }
import ./reasons { Reason }
import ./renewal { History, Revision }
import ./state { State }

pub data DueClause { key id: Id, reasons: List<Reason> }

// `accepted` is the number of the edition in `before`, and is 0 for a new customer.
pub data Review {
  accepted: Int,
  before: Document,
  edition: Int,
  after: Document,
  clauses: List<DueClause>,
}

pub fn history_since(db: State, accepted: Int) -> History {
  since = db.editions.all().after(accepted).map(row => {
    edition = row.value()
    Revision { edition: row.key(), provisions: edition.document.provisions, marks: edition.marks }
  })

  History { accepted: db.document_of(accepted).provisions, since }
}

pub fn of_latest(db: State, accepted: Int) -> Review {
  of_history(history_since(db, accepted), accepted, db.document_of(accepted), db.latest_document())
}

pub fn of_history(
  history: History,
  accepted: Int,
  take before: Document,
  take after: Document,
) -> Review {
  ids = due_in_order(history, before, after)
  clauses = ids.map(id => DueClause { id, reasons: reasons.for_clause(history, id) })
  Review { accepted, before, edition: accepted + history.since.size, after, clauses }
}

// The clauses come in their new order, followed by any that have been removed.
pub fn due_in_order(history: History, before: Document, after: Document) -> List<Id> {
  due = history.clauses_due()
  Set.of(after.order + before.order).keys().filter(id => due.has(id))
}
