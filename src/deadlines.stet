// By when a customer has to answer, and where that leaves them.
import server/store
import ./state { State }

// Someone is inactive if their account is disabled, or they've become a lawyer.
pub table Status | label: Str {
  asked_again    | "To agree again"
  overdue        | "Overdue"
  declined       | "Declined"
  never_agreed   | "Never agreed"
  up_to_date     | "Up to date"
  inactive       | "Inactive"
}

pub data Position { status: Status, deadline: Moment? }

// Where an active customer stands. `accepted` is the last edition that they agreed to, or else 0.
pub fn position(
  db: State,
  customer_id: Str,
  accepted: Int,
  has_due: Bool,
  now: Moment,
) -> Position {
  claim if has_due {
    is_latest_since(result.deadline, db, customer_id, accepted)
  } else {
    result.deadline is none
  }

  claim (result.status == :declined)
    == (accepted != 0 and has_due and has_declined(db, customer_id, accepted))
  claim (result.status == :overdue)
    == (accepted != 0
      and result.status != :declined
      and result.deadline is some(moment)
      and moment <= now)

  // Nobody is overdue while any edition that has asked them is still in its notice period.
  claim if result.status == :overdue { has_had_all_notice(db, customer_id, accepted, now) }

  deadline = if has_due { latest_since(db, customer_id, accepted) } else { none }
  has_passed = deadline is some(moment) and now >= moment
  is_declined = has_declined(db, customer_id, accepted)
  Position { status: status(accepted, has_due, is_declined, has_passed), deadline }
}

table status(accepted: Int, has_due: Bool, is_declined: Bool, has_passed: Bool) -> Status {
  0 | _     | _     | _     => :never_agreed
  _ | false | _     | _     => :up_to_date
  _ | true  | true  | _     => :declined
  _ | true  | false | true  => :overdue
  _ | true  | false | false => :asked_again
}

// Whether they've declined since they agreed to that edition, and none has asked them since.
pub fn has_declined(db: State, customer_id: Str, accepted: Int) -> Bool {
  claim result == any declined: Int {
    declined > accepted
      and db.declines.row((customer_id, declined)) is not none
      and every later: Int {
        if later > declined { db.notices.row((customer_id, later)) is none }
      }
  }

  declined = editions_in(db.declines, customer_id).max() else return false
  declined > accepted and editions_in(db.notices, customer_id).all(number => number <= declined)
}

// The latest deadline among the editions that have asked them since that one.
pub fn latest_since(db: State, customer_id: Str, accepted: Int) -> Moment? {
  claim is_latest_since(result, db, customer_id, accepted)

  asked = editions_in(db.notices, customer_id).filter(number => number > accepted)
  asked.filter_map(number => db.deadline_of(number)).max()
}

fn editions_in<Row: Copy + Owned>(
  rows: store.Table<(Text, Int), Row>,
  customer_id: Str,
) -> List<Int> {
  claim every number: Int {
    result.has(number) == (rows.row((customer_id, number)) is not none)
  }

  rows.all().under(customer_id).keys().map(key => key.1)
}

// The deadline of that edition, if it has asked them.
spec fn deadline_from(db: State, customer_id: Str, number: Int) -> Moment? {
  if db.notices.row((customer_id, number)) is none {
    none
  } else {
    db.editions.row(number)?.deadline
  }
}

spec fn is_latest_since(latest: Moment?, db: State, customer_id: Str, accepted: Int) -> Bool {
  (latest is none or any number: Int {
    number > accepted and deadline_from(db, customer_id, number) == latest
  })
    and every number: Int {
      if number > accepted and deadline_from(db, customer_id, number) is some(deadline) {
        latest is some(moment) and deadline <= moment
      }
    }
}

pub spec fn has_had_all_notice(db: State, customer_id: Str, accepted: Int, now: Moment) -> Bool {
  every number: Int {
    if number > accepted and deadline_from(db, customer_id, number) is some(deadline) {
      deadline <= now
    }
  }
}
