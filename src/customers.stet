// What lawyers see of each customer's consent.
import calls
import fields
import server/backend { Now, Staff }
import server/http
import server/members { Member }
import ./access
import ./account
import ./backlog
import ./consenting { Receipt }
import ./deadlines { Status }
import ./declining { DeclineReceipt }
import ./notices { Letter }
import ./review
import ./state { Consent, State, database }

pub data Customer {
  key id: Text,
  name: Text,
  email: Text,
  status: Status,
  accepted: Int?,
  accepted_at: Moment?,
  due_count: Int,
  deadline: Moment?,
}

pub Customer is fields.Fields

pub data Record {
  name: Text,
  email: Text,
  receipts: List<Receipt>,
  declines: List<DeclineReceipt>,
  letters: List<Letter>,
}

export query list(request: http.Request, staff: Staff, now: Now) -> List<Customer> {
  accounts = database.members().list().items
  database.read(request, db => register(db, staff, accounts, now))
}

pub fn register(db: State, staff: Staff, accounts: [Member], now: Moment) -> List<Customer> {
  var listed = List<(Member, Consent?)>()
  for member in accounts {
    latest = copy access.consents_of(db, staff, member.id).last()
    if latest is not none or not access.is_lawyer(member.role) { listed.push((member, latest)) }
  }

  oldest = listed.map(((_, latest)) => latest?.edition else 0).min() else return []
  due = backlog.clauses_due(review.history_since(db, oldest))
  listed.map(((member, latest)) => {
    accepted = latest?.edition else 0
    due_count = due[accepted - oldest].size
    position = deadlines.position(db, member.id, accepted, due_count > 0, now)
    Customer {
      id: member.id,
      name: account.name_of(db, member.id),
      email: member.name,
      status: if access.is_active_customer(member) { position.status } else { :inactive },
      accepted: latest?.edition,
      accepted_at: latest?.at,
      due_count,
      deadline: position.deadline,
    }
  })
}

export query record(staff: Staff, id: Text) -> Record {
  db = database.state()
  member = database.members().get(id) else fail calls.not_found("There's no such customer.")
  Record {
    name: account.name_of(db, id),
    email: member.name,
    receipts: consenting.receipts(access.consents_of(db, staff, id)),
    declines: declining.receipts(access.declines_of(db, staff, id)),
    letters: notices.letters_to(db, id),
  }
}
