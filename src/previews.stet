// What customers would be asked if the draft were published with the marks that it has now.
import calls
import server/backend { Now, Staff }
import server/http
import ./access
import ./backlog
import ./customers { Customer }
import ./draft { Draft }
import ./renewal { History, Revision }
import ./review { Review }
import ./state { State, database }

// The customers who last agreed to one edition.
pub data Audience { key accepted: Int, customer_count: Int, due_count: Int }

// Gives the latest edition's first, even if nobody has agreed to that.
export query audiences(request: http.Request, staff: Staff, now: Now) -> List<Audience> {
  accounts = database.members().list().items
  database.read(
    request,
    db => audiences_of(db, access.draft(db, staff), customers.register(db, staff, accounts, now)),
  )
}

fn audiences_of(db: State, draft: Draft, everyone: [Customer]) -> List<Audience> {
  var counts = Map<Int, Int>()
  if db.latest_number() > 0 { counts[db.latest_number()] = 0 }
  for customer in everyone {
    if customer.status != :inactive and customer.accepted is some(edition) {
      counts.get_or_insert(edition, 0) += 1
    }
  }

  oldest = counts.keys().min() else return []
  due = backlog.clauses_due(history_with(db, draft, oldest))
  found = counts.map((accepted, customer_count) => Audience {
    accepted,
    customer_count,
    due_count: due[accepted - oldest].size,
  })

  found.sorted_by(it => -it.accepted)
}

export query as_customer(staff: Staff, db: State, accepted: Int) -> Review {
  if accepted < 1 { fail calls.not_found("There's no edition {accepted}.") }
  draft = access.draft(db, staff)
  review.of_history(
    history_with(db, draft, accepted),
    accepted,
    db.document_of(accepted),
    draft.document,
  )
}

fn history_with(db: State, draft: Draft, accepted: Int) -> History {
  var history = review.history_since(db, accepted)
  marks = draft.marks(history.latest())
  history.since.push(Revision {
    edition: db.latest_number() + 1,
    provisions: draft.document.provisions,
    marks,
  })

  history
}
