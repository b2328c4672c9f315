// By when a customer has to answer, and where that leaves them.
import server/store
import ./state { EditionKey, State }

// Someone is inactive if their account is disabled, or they've become a lawyer.
pub table Status | label: Str {
  asked_again    | "To agree again"
  overdue        | "Overdue"
  declined       | "Declined"
  never_agreed   | "Never agreed"
  up_to_date     | "Up to date"
  inactive       | "Inactive"
}

pub data Position { status: Status, deadline: Moment? }

// Where an active customer stands. `accepted` is the last edition that they agreed to, or else 0.
pub fn position(
  db: State,
  customer_id: Str,
  accepted: Int,
  has_due: Bool,
  now: Moment,
) -> Position {
  claim if has_due {
    is_deadline(result.deadline, db, customer_id, accepted)
  } else {
    result.deadline is none
  }

  claim (result.status == :declined)
    == (accepted != 0 and has_due and has_declined(db, customer_id, accepted))
  claim (result.status == :overdue)
    == (accepted != 0
      and result.status != :declined
      and result.deadline is some(moment)
      and moment <= now)

  // Nobody is overdue while any edition that has asked them is still in its notice period.
  claim if result.status == :overdue { has_had_all_notice(db, customer_id, accepted, now) }

  // Nor while a lawyer's promise is still running.
  claim if result.status == :overdue { has_had_time_promised(db, customer_id, accepted, now) }

  deadline = if has_due { of_customer(db, customer_id, accepted) } else { none }
  has_passed = deadline is some(moment) and now >= moment
  is_declined = has_declined(db, customer_id, accepted)
  Position { status: status(accepted, has_due, is_declined, has_passed), deadline }
}

table status(accepted: Int, has_due: Bool, is_declined: Bool, has_passed: Bool) -> Status {
  0 | _     | _     | _     => :never_agreed
  _ | false | _     | _     => :up_to_date
  _ | true  | true  | _     => :declined
  _ | true  | false | true  => :overdue
  _ | true  | false | false => :asked_again
}

// Whether they've declined since they agreed to that edition, and none has asked them since.
pub fn has_declined(db: State, customer_id: Str, accepted: Int) -> Bool {
  claim result == any declined: Int {
    declined > accepted
      and db.declines.row((customer_id, declined)) is not none
      and every later: Int {
        if later > declined { db.notices.row((customer_id, later)) is none }
      }
  }

  declined = editions_in(db.declines, customer_id).max() else return false
  declined > accepted and editions_in(db.notices, customer_id).all(asked => asked <= declined)
}

// Their deadline, if they have clauses due. Neither an edition nor a lawyer takes away time that
// the other has given.
pub fn of_customer(db: State, customer_id: Str, accepted: Int) -> Moment? {
  claim is_deadline(result, db, customer_id, accepted)

  by_editions = set_by_editions(db, customer_id, accepted)
  by_lawyer = set_by_lawyer(db, customer_id, accepted) else return by_editions
  max(by_lawyer, by_editions else by_lawyer)
}

// The last new deadline that they were set, unless they've agreed since.
fn set_by_lawyer(db: State, customer_id: Str, accepted: Int) -> Moment? {
  last = try db.new_deadlines.get((customer_id, last_new_deadline_number(db, customer_id)))
  if last.accepted == accepted { last.deadline } else { none }
}

// This is 0 if they've never been set a new deadline.
pub fn last_new_deadline_number(db: State, customer_id: Str) -> Int {
  claim every number: Int {
    if db.new_deadlines.row((customer_id, number)) is not none {
      number <= result and db.new_deadlines.row((customer_id, result)) is not none
    }
  }

  db.new_deadlines.all().under(customer_id).keys().map(((_, number)) => number).max() else 0
}

// The latest deadline among the editions that have asked them since that one.
pub fn set_by_editions(db: State, customer_id: Str, accepted: Int) -> Moment? {
  claim is_set_by_editions(result, db, customer_id, accepted)

  asked = editions_in(db.notices, customer_id).filter(edition => edition > accepted)
  asked.filter_map(edition => db.deadline_of(edition)).max()
}

// The editions for which that customer has a row.
fn editions_in<Row: Copy + Owned>(
  rows: store.Table<EditionKey, Row>,
  customer_id: Str,
) -> List<Int> {
  claim every edition: Int {
    result.has(edition) == (rows.row((customer_id, edition)) is not none)
  }

  rows.all().under(customer_id).keys().map(((_, edition)) => edition)
}

// The deadline of that edition, if it has asked them.
spec fn deadline_from(db: State, customer_id: Str, number: Int) -> Moment? {
  if db.notices.row((customer_id, number)) is none {
    none
  } else {
    db.editions.row(number)?.deadline
  }
}

spec fn is_set_by_editions(latest: Moment?, db: State, customer_id: Str, accepted: Int) -> Bool {
  (latest is none or any number: Int {
    number > accepted and deadline_from(db, customer_id, number) == latest
  })
    and every number: Int {
      if number > accepted and deadline_from(db, customer_id, number) is some(deadline) {
        latest is some(moment) and deadline <= moment
      }
    }
}

// Whether that's the last new deadline that they were set, and they haven't agreed since.
spec fn is_promised(deadline: Moment, db: State, customer_id: Str, accepted: Int) -> Bool {
  any number: Int {
    db.new_deadlines.row((customer_id, number)) is some(last)
      and last.deadline == deadline
      and last.accepted == accepted
      and every later: Int {
        if later > number { db.new_deadlines.row((customer_id, later)) is none }
      }
  }
}

// Whether it's the latest of those that they've been given, by editions or by a lawyer.
pub spec fn is_deadline(latest: Moment?, db: State, customer_id: Str, accepted: Int) -> Bool {
  (if latest is some(moment) { is_given(moment, db, customer_id, accepted) })
    and every deadline: Moment {
      if is_given(deadline, db, customer_id, accepted) {
        latest is some(moment) and deadline <= moment
      }
    }
}

spec fn is_given(deadline: Moment, db: State, customer_id: Str, accepted: Int) -> Bool {
  is_promised(deadline, db, customer_id, accepted) or any number: Int {
    number > accepted and deadline_from(db, customer_id, number) == deadline
  }
}

pub spec fn has_had_all_notice(db: State, customer_id: Str, accepted: Int, now: Moment) -> Bool {
  every number: Int {
    if number > accepted and deadline_from(db, customer_id, number) is some(deadline) {
      deadline <= now
    }
  }
}

pub spec fn has_had_time_promised(db: State, customer_id: Str, accepted: Int, now: Moment) -> Bool {
  every deadline: Moment {
    if is_promised(deadline, db, customer_id, accepted) { deadline <= now }
  }
}
