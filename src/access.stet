// Who may see and do what. Queries and mutations get private rows from these functions, and don't
// test the user themselves.
import calls
import server/backend { Staff, Tx, User }
import server/members { Member }
import server/private_rows { Private }
import ./draft { Draft }
import ./roles { Role }
import ./state { Answers, State }

// An admin is a lawyer too.
pub fn is_lawyer(rank: Int) -> Bool { rank >= Role.lawyer.rank() }

pub fn is_active_customer(member: Member) -> Bool {
  not member.disabled and not is_lawyer(member.role)
}

pub fn is_active(tx: Tx, customer_id: Str) -> Bool {
  tx.members.get(customer_id) is some(member) and is_active_customer(member)
}

// `verb` is how they're trying to answer, such as "agree to".
pub fn check_may_answer(rank: Int, verb: Str) {
  if is_lawyer(rank) {
    fail calls.forbidden("Only customers {verb} the terms, and you're signed in as a lawyer.")
  }
}

// Returns none if the row is someone else's.
pub fn open_own<T>(user: User, stored: Private<T>) -> read T? {
  from stored
  claim if result is not none { stored.owner == user.id }

  stored.read(private_rows.read_as(user.id))
}

// A lawyer may read every private row. Only the server can make a Staff, and only for a lawyer.
pub fn open_as_lawyer<T>(_staff: Staff, stored: Private<T>) -> read T {
  from stored

  stored.read(private_rows.read_as(stored.owner)) else panic("it's read as its owner")
}

pub fn draft(db: State, staff: Staff) -> Draft {
  stored = db.drafts.get(state.lawyers) else return Draft()
  open_as_lawyer(staff, stored)
}

// The last edition that they agreed to, or else 0.
pub fn last_agreed(db: State, customer_id: Str) -> Int {
  claim is_last_agreed(db, customer_id, result)

  db.consents.all().under(customer_id).keys().last().map(((_, edition)) => edition) else 0
}

// The last edition that each customer agreed to, if there is one.
pub fn last_agreed_by_each(db: State) -> Map<Text, Int> {
  claim every customer_id: Text, edition: Int {
    (result.get(customer_id) == edition)
      == (db.consents.row((customer_id, edition)) is not none
        and is_last_agreed(db, customer_id, edition))
  }

  keys = db.consents.all().keys()
  var found = Map<Text, Int>()
  for at, (customer_id, edition) in keys {
    invariant every id, last in found { db.consents.row((id, last)) is not none }
    invariant every earlier in 0..at {
      (id, agreed) = keys[earlier]
      found.get(id) is some(last) and agreed <= last
    }

    found[customer_id] = max(edition, found.get(customer_id) else edition)
  }

  found
}

pub spec fn is_last_agreed(db: State, customer_id: Text, number: Int) -> Bool {
  if db.consents.row((customer_id, number)) is none {
    number == 0 and every other: Int { db.consents.row((customer_id, other)) is none }
  } else {
    every later: Int {
      if later > number { db.consents.row((customer_id, later)) is none }
    }
  }
}

// Gives their consents or their declines, oldest first.
pub fn own_answers<T: Copy + Owned>(answers: Answers<T>, user: User) -> List<T> {
  answers.all()
    .under(user.id)
    .values()
    .filter_map(stored => some(copy (try open_own(user, stored))))
}

// The same for any customer.
pub fn answers_of<T: Copy + Owned>(answers: Answers<T>, staff: Staff, customer_id: Str) -> List<T> {
  answers.all().under(customer_id).values().map(stored => copy open_as_lawyer(staff, stored))
}
