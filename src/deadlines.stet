// By when a customer has to answer, and where that leaves them.
import ./state { State }

// Someone is inactive if their account is disabled, or they've become a lawyer.
pub table Status | label: Str {
  asked_again    | "To agree again"
  overdue        | "Overdue"
  never_agreed   | "Never agreed"
  up_to_date     | "Up to date"
  inactive       | "Inactive"
}

pub data Position { status: Status, deadline: Moment? }

// Where an active customer stands. `accepted` is the last edition that they agreed to, or else 0.
pub fn position(
  db: State,
  customer_id: Str,
  accepted: Int,
  has_due: Bool,
  now: Moment,
) -> Position {
  deadline = if has_due { latest_since(db, customer_id, accepted) } else { none }
  has_passed = deadline is some(moment) and now >= moment
  Position { status: status(accepted, has_due, has_passed), deadline }
}

table status(accepted: Int, has_due: Bool, has_passed: Bool) -> Status {
  0 | _     | _     => :never_agreed
  _ | false | _     => :up_to_date
  _ | true  | true  => :overdue
  _ | true  | false => :asked_again
}

// The latest deadline among the editions that have asked them since that one.
pub fn latest_since(db: State, customer_id: Str, accepted: Int) -> Moment? {
  db.notices.all()
    .under(customer_id)
    .keys()
    .filter(key => key.1 > accepted)
    .filter_map(key => db.deadline_of(key.1))
    .max()
}
