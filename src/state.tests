// These tests break each rule in `State.rules` and `State.invariants` on purpose. The mutations
// never do, so nothing else would notice if a rule were weakened or removed.
import ../share/document { Piece, Provision }
import ./changes { Mark }

pub fn edition_by(lawyer_id: Str) -> Edition {
  Edition {
    document: Document {},
    marks: Map(),
    text: "",
    fingerprint: "",
    summary: "Our terms.",
    published_at: Moment.epoch(),
    published_by: lawyer_id,
  }
}

fn fingerprint_of(text: Str) -> Text { codec.hex(sha256.sha256(text)) }

// This gives it the right text and fingerprint, so that a test breaks only the rule that it means
// to.
fn put_edition(edit db: State, number: Int, edition: Edition) {
  text = "Terms of service, edition {number}\n\n{edition.document.plain_text()}"
  db.editions.put(number, Edition { ..edition, text, fingerprint: fingerprint_of(text) })
}

const good_consent = Consent {
  edition: 1,
  fingerprint: fingerprint_of("Terms of service, edition 1\n\n"),
  at: Moment.epoch(),
  clauses: [],
}

fn put_consent(edit db: State, customer: Str, consent: Consent) {
  db.consents.put((customer, consent.edition), Private(customer, consent))
}

const good_decline = Decline {
  edition: 1,
  fingerprint: good_consent.fingerprint,
  at: Moment.epoch(),
  reason: "",
}

fn put_decline(edit db: State, customer: Str, decline: Decline) {
  db.declines.put((customer, decline.edition), Private(customer, decline))
}

// Returns the rule that stops `user_id` from making this edit, once Lee has published one edition
// and Ann has declined it, been set a new deadline and then agreed to it.
fn broken_rule(user_id: Str, role: Role, make_edit: fn(edit State)) -> Text? {
  var before = State {}
  put_edition(edit before, 1, edition_by("lee"))
  put_decline(edit before, "ann", good_decline)
  before.new_deadlines.put(("ann", 1), good_deadline)
  put_consent(edit before, "ann", good_consent)
  var after = copy before, tx = saved_state.fake_tx(user_id, Moment.epoch(), role.rank())
  make_edit(edit after)
  saved_state.run_rules(before, after, edit tx)
  tx.broken_rule.map(name => "{name}")
}

fn is_allowed(user_id: Str, role: Role, make_edit: fn(edit State)) -> Bool {
  broken_rule(user_id, role, make_edit) is none
}

test "only a lawyer can set someone else's name" {
  expect is_allowed("ann", :customer, db => db.names.put("ann", "Ann"))
  expect not is_allowed("bo", :customer, db => db.names.put("ann", "Ann"))
  expect is_allowed("lee", :lawyer, db => db.names.put("ann", "Ann"))
}

test "a published edition never changes" {
  expect not is_allowed("max", :admin, db => put_edition(edit db, 1, edition_by("max")))
  expect not is_allowed("max", :admin, db => db.editions.remove(1))
}

test "only a lawyer can change the draft" {
  expect is_allowed("lee", :lawyer, db => db.save_draft(Draft()))
  expect not is_allowed("ann", :customer, db => db.save_draft(Draft()))
}

test "only a lawyer publishes, in their own name" {
  expect is_allowed("lee", :lawyer, db => put_edition(edit db, 2, edition_by("lee")))
  expect not is_allowed("max", :admin, db => put_edition(edit db, 2, edition_by("lee")))
  expect not is_allowed("ann", :customer, db => put_edition(edit db, 2, edition_by("ann")))
}

fn with_new_clause() -> Edition {
  var edition = edition_by("lee")
  edition.document.provisions[1] = Provision { kind: :clause, title: "Paying", body: [] }
  edition.document.order.push(1)
  edition.marks[1] = Mark { weight: :substantial }
  edition
}

test "an edition marks just its changes from the last" {
  expect is_allowed("lee", :lawyer, db => put_edition(edit db, 2, with_new_clause()))
  expect not is_allowed("lee", :lawyer, db => put_edition(edit db, 3, with_new_clause()))
  unmarked = Edition { ..with_new_clause(), marks: Map() }
  unchanged = Edition { ..with_new_clause(), document: Document {} }
  expect not is_allowed("lee", :lawyer, db => put_edition(edit db, 2, each(unmarked, unchanged)))
}

test "editions are numbered from 1, with no gaps" {
  var db = State {}
  put_edition(edit db, 1, edition_by("lee"))
  expect db.has_no_gaps()
  put_edition(edit db, each(-1, 0, 3), edition_by("lee"))
  expect not db.has_no_gaps()
}

test "an edition's references and terms all lead somewhere" {
  var edition = with_new_clause()
  edition.document.provisions[1] = Provision { kind: :clause, title: "A", body: [:reference(9)] }
  expect broken_rule("lee", :lawyer, db => db.editions.put(2, edition))
    == "an edition's references and terms all lead somewhere"
}

// Defines Fee as 2 and Late Fee as 3.
fn with_clause_body(take body: List<Piece>) -> Edition {
  var edition = with_new_clause()
  edition.document.provisions[1] = Provision { kind: :clause, title: "Paying", body }
  for (id, title) in [(2, "Fee"), (3, "Late Fee")] {
    edition.document.provisions[id] = Provision { kind: :definition, title, body: [] }
    edition.marks[id] = Mark { weight: :substantial }
  }

  edition
}

test "an edition's mentions are just those in its words" {
  right = with_clause_body([:words("Pay "), :term(3, "Late Fees")])
  expect is_allowed("lee", :lawyer, db => put_edition(edit db, 2, right))

  missed = with_clause_body([:words("Pay Late Fees")])
  split = with_clause_body([:words("Pay Late F"), :words("ees")])
  invented = with_clause_body([:term(2, "Pay")])
  mistaken = with_clause_body([:words("Pay Late "), :term(2, "Fees")])
  wrong = each(missed, split, invented, mistaken)
  expect broken_rule("lee", :lawyer, db => put_edition(edit db, 2, wrong))
    == "an edition's mentions are just those in its words"
}

test "an edition's text and fingerprint are its document's" {
  text = "Terms of service, edition 2\n\n1. Paying\n\n"
  right = Edition { ..with_new_clause(), text, fingerprint: fingerprint_of(text) }
  expect is_allowed("lee", :lawyer, db => db.editions.put(2, right))

  other = each(text.replace("Paying", "Leaving"), text.replace("2", "1"))
  wrong = each(
    Edition { ..right, text: other },
    Edition { ..right, fingerprint: fingerprint_of(other) },
    Edition { ..right, text: other, fingerprint: fingerprint_of(other) },
  )
  expect broken_rule("lee", :lawyer, db => db.editions.put(2, wrong))
    == "an edition's text and fingerprint are its document's"
}

test "a consent is never altered or removed" {
  altered = Consent { ..good_consent, clauses: ["1. Paying"] }
  expect not is_allowed("ann", :customer, db => put_consent(edit db, "ann", altered))
  expect not is_allowed("ann", :customer, db => db.consents.remove(("ann", 1)))
}

test "only a customer consents, and only for themselves" {
  expect is_allowed("bo", :customer, db => put_consent(edit db, "bo", good_consent))
  expect not is_allowed(
    "cy",
    each(Role.customer, Role.admin),
    db => put_consent(edit db, "bo", good_consent),
  )
  expect not is_allowed("lee", :lawyer, db => put_consent(edit db, "lee", good_consent))
}

test "a consent is to the text that's current when it's given" {
  wrong = each(
    Consent { ..good_consent, edition: 2 },
    Consent { ..good_consent, fingerprint: "xyz" },
    Consent { ..good_consent, at: Moment.epoch() + 1h },
  )
  expect not is_allowed("bo", :customer, db => put_consent(edit db, "bo", wrong))
}

test "a decline is never altered or removed" {
  altered = Decline { ..good_decline, reason: "No." }
  expect not is_allowed("ann", :customer, db => put_decline(edit db, "ann", altered))
  expect not is_allowed("ann", :customer, db => db.declines.remove(("ann", 1)))
}

test "only a customer declines, and only for themselves" {
  expect is_allowed("bo", :customer, db => put_decline(edit db, "bo", good_decline))
  expect not is_allowed(
    "cy",
    each(Role.customer, Role.admin),
    db => put_decline(edit db, "bo", good_decline),
  )
  expect not is_allowed("lee", :lawyer, db => put_decline(edit db, "lee", good_decline))
}

test "a decline is of the text that's current when it's given" {
  wrong = each(
    Decline { ..good_decline, edition: 2 },
    Decline { ..good_decline, fingerprint: "xyz" },
    Decline { ..good_decline, at: Moment.epoch() + 1h },
  )
  expect not is_allowed("bo", :customer, db => put_decline(edit db, "bo", wrong))
}

const good_deadline = NewDeadline {
  deadline: Moment.epoch() + 240h,
  set_at: Moment.epoch(),
  accepted: 1,
}

test "only a lawyer sets a new deadline, and it has the time" {
  expect is_allowed("lee", :lawyer, db => db.new_deadlines.put(("ann", 2), good_deadline))
  expect not is_allowed(
    each("ann", "bo"),
    :customer,
    db => db.new_deadlines.put(("ann", 2), good_deadline),
  )
  misdated = NewDeadline { ..good_deadline, set_at: Moment.epoch() + 1h }
  expect not is_allowed("lee", :lawyer, db => db.new_deadlines.put(("ann", 2), misdated))
}

test "a new deadline is never altered or removed" {
  altered = NewDeadline { ..good_deadline, deadline: Moment.epoch() + 480h }
  expect not is_allowed("lee", :lawyer, db => db.new_deadlines.put(("ann", 1), altered))
  expect not is_allowed("lee", :lawyer, db => db.new_deadlines.remove(("ann", 1)))
}

test "a notice is recorded with its edition, and never removed" {
  var before = State {}, tx = saved_state.fake_tx("lee", Moment.epoch(), Role.lawyer.rank())
  put_edition(edit before, 1, edition_by("lee"))
  before.notices.put(("ann", 1), :waiting)
  var after = copy before
  put_edition(edit after, 2, edition_by("lee"))
  (key, is_right) =
    each((("ann", 1), true), (("bo", 2), true), (("bo", 1), false), (("bo", 3), false))
  after.notices.put(key, :dropped)
  is_removed = each(false, true)
  if is_removed { after.notices.remove(("ann", 1)) }
  saved_state.run_rules(before, after, edit tx)
  expect (tx.broken_rule is none) == (is_right and not is_removed)
}

test "a reminder is never removed" {
  var before = State {}, tx = saved_state.fake_tx("", Moment.epoch())
  before.reminders.put(("ann", 2, 0), :waiting)
  saved_state.run_rules(before, State {}, edit tx)
  expect tx.broken_rule is not none
}
