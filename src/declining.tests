import json
import tasks
import server/scenarios { anonymous, power_loss, set_peer, start, stored_rows, wait }
import ./account { joined, signed_in }
import ./customers
import ./deadlines { Status }
import ./editions
import ./main { play }
import ./people { id_of }
import ./publishing
import ./scenes {
  agree_to_latest, amend, change_fee, change_usage_data, day, decline_latest, due, go_to, lawyer_on,
  letters, mailed_by, seen_draft, standing_of, stands, tidy_disputes, two_customers,
}

with scenarios

test "a decline is recorded once, and stands until a later edition asks them" {
  play(() => {
    (lee, ann, bo) = two_customers()
    change_usage_data(lee)
    go_to(day(3))
    agree_to_latest(ann)
    decline_latest(bo, "I don't want my location kept.")
    declines = bo.send(Server.declining.record())
    decline_latest(bo, "No.")
    fingerprint = lee.send(Server.editions.whole(2)).fingerprint
    expect declines.map(it => (it.edition, it.fingerprint, it.reason))
      == [(2, fingerprint, "I don't want my location kept.")]
    expect day(3) <= declines[0].at < day(3) + 1s and ann.send(Server.declining.record()) == []
    expect stands("bo") == (Status.declined, some(30)) and due(bo).size == 3

    expect mailed_by(day(24)) == [] and mailed_by(day(31)) == [] and stands("bo").0 == :declined
    tidy_disputes(lawyer_on(31))
    expect stands("bo").0 == :declined
    change_fee(lawyer_on(40))
    wait(3s)
    expect letters("bo") == ["notice 2 sent", "notice 4 sent"]
    expect stands("bo") == (Status.asked_again, some(70))
    expect mailed_by(day(64)).has("bo Reminder: edition 4, clauses [3, 4, 5, 6] by day 70")

    agree_to_latest(signed_in("bo"))
    office = signed_in("lee")
    both = office.send(Server.customers.record(id_of(office, "bo")))
    expect both.declines == declines and both.receipts.map(it => it.edition) == [4, 1]
    expect stands("bo") == (Status.up_to_date, none)
  })
}

test "an overdue customer can decline, and then agree to that same edition" {
  play(() => {
    change_usage_data(two_customers().0)
    go_to(day(31))
    bo = signed_in("bo")
    decline_latest(bo)
    expect stands("bo").0 == :declined
    agree_to_latest(bo)
    expect stands("bo").0 == :up_to_date and stored_rows("declines").size == 1
    expect decline_latest(bo) fails e and e.message.contains("up to date")
  })
}

test "only a customer who has agreed before, and has clauses due, can decline" {
  play(() => {
    (lee, ann, bo) = two_customers()
    change_usage_data(lee)
    agree_to_latest(ann)
    call = Server.declining.decline(Seen.of(standing_of(bo).offer), "")
    expect ann.send(call) fails e and e.message.contains("up to date")
    expect joined("cy").send(call) fails e and e.message.contains("haven't agreed")
    expect anonymous().send(call) fails e and e.kind is :signed_out
    signed_in("admin").send(Server.people.set_role(id_of(lee, "bo"), :lawyer))
    for lawyer in [lee, bo] { expect lawyer.send(call) fails e and e.kind is :forbidden }
    tidy_disputes(lee)
    expect decline_latest(ann) fails e and e.message.contains("up to date")
    expect stored_rows("declines").is_empty()
  })
}

test "a decline isn't recorded for an edition that's been replaced, or was never shown" {
  play(() => {
    (lee, _, bo) = two_customers()
    change_usage_data(lee)
    shown = standing_of(bo).offer
    tidy_disputes(lee)
    for edition in 0..=4 {
      call = Server.declining.decline(Seen.of(Offer { ..shown, edition }), "")
      expect bo.send(call) fails e and e.message.contains("nothing was recorded")
    }

    expect stored_rows("declines").is_empty()
  })
}

test "a reason has up to 500 characters" {
  play(() => {
    (lee, _, bo) = two_customers()
    change_usage_data(lee)
    offer = standing_of(bo).offer
    for (size, recorded) in [(501, 0), (500, 1)] {
      body = json.fill(
        `{"seen": {"edition": 2, "fingerprint": ?}, "reason": ?}`,
        offer.fingerprint,
        "é".repeat(size),
      )
      expect (bo.post("/_calls/declining/decline", body).status() == 200) == (recorded == 1)
      expect stored_rows("declines").size == recorded
    }
  })
}

test "declining on two devices at once is recorded once, drops their mail and outlasts a power cut" {
  play(() => {
    (lee, _, bo) = two_customers()
    set_peer("smtp", :down)
    change_usage_data(lee)
    call = Server.declining.decline(Seen.of(standing_of(bo).offer), "No.")
    _ = tasks.all(() => bo.send(call), () => bo.send(call))
    power_loss()
    start([])
    expect stored_rows("declines").size == 1 and stands("bo").0 == :declined
    expect letters("bo") == ["notice 2 dropped"] and letters("ann") == ["notice 2 waiting"]
  })
}

test "a customer who declines just as an edition is published is still asked by it" {
  set_time_limit(2m)
  play(() => {
    (lee, _, bo) = two_customers()
    change_usage_data(lee)
    amend(lee, "Fee", :substantial, "means $9.")
    call = Server.declining.decline(Seen.of(standing_of(bo).offer), "")
    publication = Server.publishing.publish(seen_draft(lee), "A new price.")
    simulate(only: [], () => {
      (reply, _) = tasks.all(() => bo.post_call(call), () => lee.send(publication))
      declined = bo.send(Server.declining.record()).map(it => it.edition)
      expect declined == if reply.status() == 200 { [2] } else { [] }
      wait(3s)
      expect stands("bo").0 == :asked_again and letters("bo").last() == "notice 3 sent"
    })
  })
}
