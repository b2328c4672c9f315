// By when a customer has to answer, and where that leaves them.
import ./state { State }

// Someone is inactive if their account is disabled, or they've become a lawyer.
pub table Status | label: Str {
  asked_again    | "To agree again"
  overdue        | "Overdue"
  declined | "Declined"
  never_agreed   | "Never agreed"
  up_to_date     | "Up to date"
  inactive       | "Inactive"
}

pub data Position { status: Status, deadline: Moment? }

// Where an active customer stands. `accepted` is the last edition that they agreed to, or else 0.
pub fn position(
  db: State,
  customer_id: Str,
  accepted: Int,
  has_due: Bool,
  now: Moment,
) -> Position {
  deadline = if has_due { latest_since(db, customer_id, accepted) } else { none }
  has_passed = deadline is some(moment) and now >= moment
  is_declined = has_declined(db, customer_id, accepted)
  Position { status: status(accepted, has_due, is_declined, has_passed), deadline }
}

table status(accepted: Int, has_due: Bool, is_declined: Bool, has_passed: Bool) -> Status {
  0 | _     | _ | _     => :never_agreed
  _ | false | _ | _     => :up_to_date
  _ | true  | true | _ => :declined
  _ | true  | false | true  => :overdue
  _ | true  | false | false => :asked_again
}

// Whether they've declined since they agreed to that edition, and none has asked them since.
pub fn has_declined(db: State, customer_id: Str, accepted: Int) -> Bool {
  (_, declined) = db.declines.all().under(customer_id).keys().last() else return false
  declined > accepted and db.notices.all().under(customer_id).keys().all(key => key.1 <= declined)
}

// The latest deadline among the editions that have asked them since that one.
pub fn latest_since(db: State, customer_id: Str, accepted: Int) -> Moment? {
  db.notices.all()
    .under(customer_id)
    .keys()
    .filter(key => key.1 > accepted)
    .filter_map(key => db.deadline_of(key.1))
    .max()
}
