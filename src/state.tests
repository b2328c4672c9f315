// These tests break each rule in `State.rules` on purpose. The mutations never do, so nothing else
// would notice if a rule were weakened or removed.

fn edition_by(lawyer_id: Str) -> Edition {
  Edition {
    document: Document {},
    summary: "Our terms.",
    published_at: Moment.epoch(),
    published_by: lawyer_id,
  }
}

// Returns whether the rules let `user_id` make this edit, once Lee has published one edition.
fn is_allowed(user_id: Str, role: Role, make_edit: fn(edit State)) -> Bool {
  var before = State {}
  before.editions.insert(1, edition_by("lee"))
  var after = copy before, tx = saved_state.fake_tx(user_id, Moment.epoch(), role.rank())
  make_edit(edit after)
  saved_state.run_rules(before, after, edit tx)
  tx.broken_rule is none
}

test "only a lawyer can set someone else's name" {
  expect is_allowed("ann", :customer, db => db.names.put("ann", "Ann"))
  expect not is_allowed("bo", :customer, db => db.names.put("ann", "Ann"))
  expect is_allowed("lee", :lawyer, db => db.names.put("ann", "Ann"))
}

test "a published edition never changes" {
  expect not is_allowed("max", :admin, db => db.editions.put(1, edition_by("max")))
  expect not is_allowed("max", :admin, db => db.editions.remove(1))
}

test "only a lawyer can change the draft" {
  expect is_allowed("lee", :lawyer, db => db.save_draft(Draft()))
  expect not is_allowed("ann", :customer, db => db.save_draft(Draft()))
}
