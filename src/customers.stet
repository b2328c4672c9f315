// What lawyers see of each customer's consent.
import calls
import fields
import server/backend { Now, Staff }
import server/http
import server/members { Member }
import ./access
import ./account
import ./backlog
import ./consenting { Receipt }
import ./deadlines { Position, Status }
import ./declining { DeclineReceipt }
import ./letters { ListedLetter }
import ./new_deadlines { ListedDeadline }
import ./review
import ./state { Consent, State, database }

pub data Customer {
  key id: Text,
  name: Text,
  email: Text,
  status: Status,
  accepted: Int?,
  accepted_at: Moment?,
  due_count: Int,
  deadline: Moment?,
}

pub Customer is fields.Fields

pub data Record {
  name: Text,
  email: Text,
  position: Position,
  receipts: List<Receipt>,
  declines: List<DeclineReceipt>,
  new_deadlines: List<ListedDeadline>,
  letters: List<ListedLetter>,
}

export query list(request: http.Request, staff: Staff, now: Now) -> List<Customer> {
  accounts = database.members().list().items
  database.read(request, db => register(db, staff, accounts, now))
}

pub fn register(db: State, staff: Staff, accounts: [Member], now: Moment) -> List<Customer> {
  var listed = List<(Member, Consent?)>()
  for member in accounts {
    latest = copy access.answers_of(db.consents, staff, member.id).last()
    if latest is not none or not access.is_lawyer(member.role) { listed.push((member, latest)) }
  }

  oldest = listed.map(((_, latest)) => latest?.edition else 0).min() else return []
  due = backlog.clauses_due(review.history_since(db, oldest))
  listed.map(((member, latest)) => {
    accepted = latest?.edition else 0
    due_count = due[accepted - oldest].size
    position = position_of(db, member, accepted, due_count > 0, now)
    Customer {
      id: member.id,
      name: account.name_of(db, member.id),
      email: member.name,
      status: position.status,
      accepted: latest?.edition,
      accepted_at: latest?.at,
      due_count,
      deadline: position.deadline,
    }
  })
}

fn position_of(db: State, member: Member, accepted: Int, has_due: Bool, now: Moment) -> Position {
  var position = deadlines.position(db, member.id, accepted, has_due, now)
  if not access.is_active_customer(member) { position.status = :inactive }
  position
}

export query record(staff: Staff, now: Now, id: Text) -> Record {
  db = database.state()
  member = database.members().get(id) else fail calls.not_found("There's no such customer.")
  accepted = access.last_agreed(db, id)
  has_due = not review.headings_due(db, accepted).is_empty()
  Record {
    name: account.name_of(db, id),
    email: member.name,
    position: position_of(db, member, accepted, has_due, now),
    receipts: consenting.receipts(access.answers_of(db.consents, staff, id)),
    declines: declining.receipts(access.answers_of(db.declines, staff, id)),
    new_deadlines: new_deadlines.set_for(db, id),
    letters: letters.listed_for(db, id),
  }
}
