import calls { Seen }
import server/access_test { Customer }
import server/scenarios { TestClient, anonymous, checkpoint }
import server/two_worlds
import ./account { joined, mailed_code, signed_in }
import ./consenting
import ./declining
import ./draft { Draft, Wording }
import ./drafting { Item }
import ./main { play }
import ./new_deadlines
import ./offers { Offer }
import ./people { invited }
import ./publishing { Change, Proposal }
import ./reset
import ./scenes {
  add_item, agree_to_latest, agreed, amend, decline_latest, lawyer_with_edition, move_before,
  publish_draft, seen_deadline, set_days, standing_of,
}

// This fails if a user can see or change what's another's, or use what's only for staff. It finds
// each export by itself. What's meant for everyone is listed here.
test "each route keeps users apart" with scenarios {
  set_time_limit(5m)
  access_test.run(play_with_terms, set_up_users, [
    :shared("/_calls/account/join"),
    :shared("/_calls/reset/*"),
    :shared("/_calls/editions/*"),
  ])
}

// The test above lets a `:shared` route send anything. This one plays a scene twice, changing only
// a secret, and fails if any route then sends an outsider something different.
test "only lawyers can tell what a customer's email address is" with scenarios {
  set_time_limit(5m)
  two_worlds.run(play, worlds => {
    (admin, (bo, _)) = (signed_in("admin"), invited("bo"))
    _ = worlds.secretly_either(
      owner: admin,
      outsiders: [bo, anonymous()],
      () => admin.post_call(Server.people.invite("Ann", "ann@example.com", :customer)),
      () => admin.post_call(Server.people.invite("Ann", "amy@example.com", :customer)),
    )
    for outsider in [bo, anonymous()] { try_guesses(outsider) }
  })
}

// Signing in is left out, since any extra write, even an invitation, changes which random token the
// simulation gives the next session.
test "only lawyers can tell what's in the draft" with scenarios {
  set_time_limit(5m)
  two_worlds.run(
    play,
    worlds => {
      (admin, ann) = (signed_in("admin"), joined("ann"))
      _ = worlds.secretly(
        owner: admin,
        outsiders: [ann, anonymous()],
        () => admin.post_call(Server.drafting.add(:clause, secret)),
      )
      for outsider in [ann, anonymous()] { try_guesses(outsider) }
      reset_a_password()
    },
    except: ["POST /_calls/account/sign_in"],
  )
}

test "a customer can't tell which of the others has agreed" with scenarios {
  set_time_limit(5m)
  two_worlds.run(play, worlds => {
    // The outsiders try every word of the scene in every route, so the terms have to be short.
    admin = signed_in("admin")
    add_item(admin, :clause, "Paying", "Pay.")
    publish_draft(admin)
    (ann, bo, cy, di) = (joined("ann"), joined("bo"), joined("cy"), agreed("di"))
    amend(admin, "Paying", :substantial, "Pay more.")  // so that Di has something to decline
    publish_draft(admin)
    scenarios.wait(5s)
    call = Server.consenting.agree(Seen.of(standing_of(ann).offer))
    _ = worlds.secretly_either(
      owner: ann,
      outsiders: [cy, di, anonymous()],
      () => ann.post_call(call),
      () => bo.post_call(call),
    )
    for outsider in [cy, di, anonymous()] { try_guesses(outsider) }
    decline_latest(di)
    reset_a_password()
  })
}

test "a customer can't tell which of the others has declined" with scenarios {
  set_time_limit(5m)
  two_worlds.run(play, worlds => {
    admin = signed_in("admin")
    add_item(admin, :clause, "Paying", "Pay.")
    publish_draft(admin)
    (ann, bo, cy) = (agreed("ann"), agreed("bo"), agreed("cy"))
    amend(admin, "Paying", :substantial, "Pay more.")
    scenarios.set_peer("smtp", :down)  // So a decline drops a notice, which mustn't show either.
    publish_draft(admin)
    call = Server.declining.decline(Seen.of(standing_of(ann).offer), "Dear.")
    _ = worlds.secretly_either(
      owner: ann,
      outsiders: [cy, anonymous()],
      () => ann.post_call(call),
      () => bo.post_call(call),
    )
    for outsider in [cy, anonymous()] {
      try_guesses(outsider)
      _ = outsider.post_call(call)
    }

    scenarios.set_peer("smtp", :ok)
    reset_a_password()
  })
}

test "a customer can't tell which of the others has a new deadline" with scenarios {
  set_time_limit(5m)
  two_worlds.run(play, worlds => {
    admin = signed_in("admin")
    add_item(admin, :clause, "Paying", "Pay.")
    publish_draft(admin)
    (_, _, cy) = (agreed("ann"), agreed("bo"), agreed("cy"))
    amend(admin, "Paying", :substantial, "Pay more.")
    publish_draft(admin)
    scenarios.wait(5s)
    (for_ann, for_bo) = (
      Server.new_deadlines.set(seen_deadline(admin, "ann"), 60),
      Server.new_deadlines.set(seen_deadline(admin, "bo"), 60),
    )
    _ = worlds.secretly_either(
      owner: admin,
      outsiders: [cy, anonymous()],
      () => admin.post_call(for_ann),
      () => admin.post_call(for_bo),
    )
    for outsider in [cy, anonymous()] {
      try_guesses(outsider)
      _ = outsider.post_call(for_ann)
    }

    decline_latest(cy)
    reset_a_password()
  })
}

const secret = Wording { title: "Merger", text: "We may sell the company." }

// two_worlds can't make up arguments for these. They guess the secret clause rightly, so a route
// that looked at the draft before it looked at the caller would give that away.
fn try_guesses(outsider: TestClient) {
  var guess = Draft()
  id = guess.add(:clause, secret)
  change = Change {
    id,
    kind: :added,
    before: none,
    after: guess.existing(id),
    weight: :substantial,
  }

  proposal = Proposal { edition: 1, document: guess.document, marks: guess.marks(Map()) }
  _ = outsider.post_call(Server.publishing.mark(Seen.of(change), :substantial))
  _ = outsider.post_call(Server.publishing.undo(Seen.of(change)))
  _ = outsider.post_call(Server.publishing.publish(Seen.of(proposal), "Mine."))
  _ = outsider.post_call(Server.drafting.remove(Seen.of(Item {
    id,
    kind: :clause,
    wording: secret,
  })))

  _ = outsider.post_call(Server.drafting.load_example())
  _ = outsider.post_call(
    Server.declining.decline(Seen.of(Offer { edition: 1, fingerprint: "" }), "")
  )
}

// Nor can it make up a mailed code.
fn reset_a_password() {
  (_, since) = (joined("dee"), checkpoint())
  anonymous().send(Server.reset.send_link("dee@example.com"))
  anonymous().send(Server.reset.set_password(mailed_code("dee", since), "a-password"))
}

// List what a lower role may use after `except`, so that a route that's added later is refused too.
const only_for_admins = """
  /_calls/people/* except /_calls/people/list /_calls/people/invite /_calls/people/withdraw
  /_calls/people/set_disabled
  """

// This is called for each of two users, on one server. If the test can't make an export work, it
// prints a line to add here, and a release waits for that.
fn set_up_users(name: Str) -> Customer {
  (user, signed_out, admin) = (joined(name), joined("old-{name}"), signed_in("admin"))
  expect signed_out.post("/_calls/sign_out", "").status() == 204
  ((clerk, _), (leaver, leaver_id)) =
    (invited("clerk-{name}", :lawyer), invited("left-{name}", :lawyer))
  agree_to_latest(user)
  early = signed_in("early-{name}")
  decline_latest(early, "Not for {name}.")
  set_days(admin, "early-{name}", 60)
  move_before(admin, "Privacy", "Sharing")
  Customer {
    people: [early, user],
    staff: [copy admin, copy clerk],  // They may see every user's data.
    staff_only: [
      "/_calls/people/*", "/_calls/drafting/*", "/_calls/publishing/*", "/_calls/previews/*",
      "/_calls/customers/*", "/_calls/new_deadlines/set",
    ],
    refused: [(signed_out, "/_calls/account/my_name"), (clerk, only_for_admins)],
    leavers: [(leaver, admin.new_call(Server.people.set_disabled(leaver_id, true)))],
  }
}

// The server has an edition for customers to accept, and a change for lawyers to work on. Only
// those who agreed to the edition before have a notice, and can decline.
fn play_with_terms(scene: fn()) {
  play(() => {
    lee = lawyer_with_edition()
    for name in access_test.names { _ = agreed("early-{name}") }
    amend(lee, "Fee", :substantial, "means $8.")
    publish_draft(lee)
    scenarios.wait(5s)
    amend(lee, "Fee", :substantial, "means $9.")
    scene()
  })
}
