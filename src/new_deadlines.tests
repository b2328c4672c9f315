import json
import tasks
import server/scenarios {
  TestClient, checkpoint, kill, power_loss, set_peer, start, stored_rows, wait,
}
import ./account { joined, signed_in }
import ./consenting
import ./deadlines { Status }
import ./main { play }
import ./people { id_of, invited }
import ./scenes {
  add_item, agree_to_latest, agreed, change_fee, change_usage_data, day, decline_latest, due, go_to,
  lawyer_on, letters, mailed, mailed_by, mark_as, new_deadlines_of, publish_draft, remove_item,
  seen_deadline, set_days, stands, two_customers,
}

with scenarios

// Ann and Bo have had their notices of edition 2. This returns Lee on that day, once any reminders
// have gone too.
fn asked_until(number: Int) -> TestClient {
  change_usage_data(two_customers().0)
  wait(3s)
  lee = lawyer_on(number)
  wait(3s)
  lee
}

test "a new deadline mails nobody, moves only that customer's, and gets its own reminder" {
  play(() => {
    lee = asked_until(28)
    since = checkpoint()
    set_days(lee, "bo", 14)
    expect mailed(since) == []
    expect stands("ann") == (Status.asked_again, some(30))
    expect stands("bo") == (Status.asked_again, some(42))
    expect mailed_by(day(31)) == []
    expect stands("ann").0 == :overdue and stands("bo").0 == :asked_again
    expect mailed_by(day(35) - 10s) == []
    expect mailed_by(day(35) + 5s) == ["bo Reminder: edition 2, clauses [4, 5, 6] by day 42"]
    expect letters("bo") == ["notice 2 sent", "reminder 2 sent", "reminder 2 sent"]
    expect mailed_by(day(42) + 5s) == [] and stands("bo") == (Status.overdue, some(42))
  })
}

test "a new deadline no longer counts once they agree, but stays in their record" {
  play(() => {
    set_days(asked_until(20), "bo", 60)
    expect mailed_by(day(23)) == ["ann Reminder: edition 2, clauses [4, 5, 6] by day 30"]
    go_to(day(25))
    agree_to_latest(signed_in("bo"))
    expect stands("bo") == (Status.up_to_date, none)
    since = checkpoint()
    change_fee(lawyer_on(26), 10)
    expect mailed(since).has("bo Notice: edition 3, clauses [3] by day 36")
    expect mailed_by(day(36) + 1s).has("bo Reminder: edition 3, clauses [3] by day 36")
    expect stands("bo") == (Status.overdue, some(36))
    expect mailed_by(day(74)) == [] and new_deadlines_of("bo") == [(20, 80)]
  })
}

test "a customer who has declined stays so, and is only reminded if an edition asks them again" {
  play(() => {
    _ = asked_until(3)
    decline_latest(signed_in("bo"))
    lee = lawyer_on(28)
    set_days(lee, "bo", 14)
    expect stands("bo") == (Status.declined, some(42))
    if each(true, false) {
      expect mailed_by(day(43)) == [] and stands("bo") == (Status.declined, some(42))
      expect letters("bo") == ["notice 2 sent"]
    } else {
      change_fee(lee, 10)
      expect mailed_by(day(36)).has("bo Reminder: edition 3, clauses [3, 4, 5, 6] by day 42")
    }
  })
}

test "a waiting reminder is dropped, even if the relay is still down when the next is due" {
  play(() => {
    _ = asked_until(22)
    set_peer("smtp", :down)
    since = checkpoint()
    go_to(day(23))
    wait(1m)
    set_days(lawyer_on(25), "bo", 15)
    (to_ann, to_bo) = (
      "ann Reminder: edition 2, clauses [4, 5, 6] by day 30",
      "bo Reminder: edition 2, clauses [4, 5, 6] by day 40",
    )
    back_on = each(26, 34)
    go_to(day(back_on))
    set_peer("smtp", :ok)
    wait(15m)
    if back_on == 26 {
      expect mailed(since) == [to_ann] and letters("bo") == ["notice 2 sent", "reminder 2 dropped"]
      expect mailed_by(day(33) - 10s) == [] and mailed_by(day(33) + 1s) == [to_bo]
    }

    expect mailed(since) == [to_ann, to_bo]
    expect letters("bo") == ["notice 2 sent", "reminder 2 dropped", "reminder 2 sent"]
  })
}

test "a waiting notice goes as it was written, and a deadline that's replaced gets no reminder" {
  play(() => {
    (lee, ann, _) = two_customers()
    set_peer("smtp", :down)
    since = checkpoint()
    change_usage_data(lee)
    agree_to_latest(ann)
    for days in [40, 140, 60] { set_days(lee, "bo", days) }
    set_peer("smtp", :ok)
    wait(15m)
    expect mailed(since) == ["bo Notice: edition 2, clauses [4, 5, 6] by day 30"]
    for number in [24, 34, 52] { expect mailed_by(day(number)) == [] }
    expect mailed_by(day(54)) == ["bo Reminder: edition 2, clauses [4, 5, 6] by day 60"]
    expect mailed_by(day(141)) == []
  })
}

test "an overdue customer can be set one deadline after another, which outlast a restart" {
  play(() => {
    change_usage_data(two_customers().0)
    lee = lawyer_on(35)
    expect stands("bo") == (Status.overdue, some(30))
    set_days(lee, "bo", 10)
    bo = signed_in("bo")
    expect stands("bo") == (Status.asked_again, some(45)) and due(bo).size == 3
    expect bo.send(Server.consenting.record()).map(it => it.edition) == [1]
    expect stored_rows("declines").is_empty()

    set_days(lawyer_on(44), "bo", 20)
    if each(true, false) { kill() } else { power_loss() }
    start([])
    expect stands("bo") == (Status.asked_again, some(64))
      and new_deadlines_of("bo") == [(35, 45), (44, 64)]
    expect stands("ann") == (Status.overdue, some(30)) and new_deadlines_of("ann") == []
    expect mailed_by(day(58)) == ["bo Reminder: edition 2, clauses [4, 5, 6] by day 64"]

    last = bo.send(Server.new_deadlines.record())[0]
    expect last.deadline == last.set_at + 480h
    go_to(last.deadline - 1s)
    expect bo.send(Server.consenting.standing())?.position.status == :asked_again
    go_to(last.deadline)
    expect stands("bo") == (Status.overdue, some(64))
  })
}

test "a request that can't be granted is refused with the reason, and saves nothing" {
  play(() => {
    ((lee, ann, bo), _, _, _) = (two_customers(), joined("cy"), agreed("di"), agreed("ed"))
    change_usage_data(lee)
    lee.send(Server.people.set_disabled(id_of(lee, "di"), true))
    signed_in("admin").send(Server.people.set_role(id_of(lee, "ed"), :lawyer))
    go_to(day(28))
    before_agreeing = seen_deadline(lee, "ann")
    agree_to_latest(ann)
    saved = stored_rows("reminder_times")
    expect lee.send(Server.new_deadlines.set(before_agreeing, 14)) fails e
      and e.message.contains("up to date")
    for (name, why) in [("cy", "never agreed"), ("di", "inactive"), ("ed", "inactive")] {
      expect set_days(lee, name, 14) fails e and e.message.contains(why)
    }

    nobody = Seen.of(Replaced { customer_id: "nobody", deadline: none })
    expect lee.send(Server.new_deadlines.set(nobody, 14)) fails e and e.kind is :not_found
    seen = seen_deadline(lee, "bo")
    expect bo.send(Server.new_deadlines.set(seen, 14)) fails e and e.kind is :forbidden
    for (days, count) in [(9.0, 0), (366.0, 0), (12.5, 0), (365.0, 1)] {
      expect stored_rows("new_deadlines").is_empty() and stored_rows("reminder_times") == saved
      body = json.fill(
        `{"seen": {"customer_id": ?, "deadline": ?}, "days": ?}`,
        seen.value.customer_id,
        seen.value.deadline,
        days,
      )
      expect (lee.post("/_calls/new_deadlines/set", body).status() == 200) == (count == 1)
      expect stored_rows("new_deadlines").size == count
    }
  })
}

test "a customer has no deadline to replace once an edition has left them nothing due" {
  play(() => {
    (lee, _, _) = two_customers()
    add_item(lee, :clause, "Ads", "We show ads.")
    publish_draft(lee)
    set_days(lee, "bo", 60)
    remove_item(lee, "Ads")
    mark_as(lee, "Ads", :minor)
    publish_draft(lee)
    expect stands("bo") == (Status.up_to_date, none)
    expect set_days(lee, "bo", 90) fails e and e.message.contains("up to date")
  })
}

test "a new deadline may shorten the last one, but never an edition's notice period" {
  play(() => {
    (lee, _, _) = two_customers()
    change_usage_data(lee)
    go_to(day(3) + 1h)
    expect set_days(lee, "bo", 26) fails e
      and e.message == "That would cut their notice period short. Give at least 27 days."
    expect new_deadlines_of("bo") == []
    set_days(lee, "bo", 140)
    expect set_days(lee, "bo", 14) fails e and e.message.contains("at least 27 days")
    expect stands("bo") == (Status.asked_again, some(143))
    set_days(lee, "bo", 27)
    expect stands("bo") == (Status.asked_again, some(30))
  })
}

test "an edition that asks after a new deadline can move it later, and never earlier" {
  play(() => {
    lee = asked_until(20)
    set_days(lee, "ann", 15)
    set_days(lee, "bo", 60)
    since = checkpoint()
    change_fee(lawyer_on(26), 20)
    expect mailed(since) == [
      "ann Notice: edition 3, clauses [3, 4, 5, 6] by day 46",
      "bo Notice: edition 3, clauses [3, 4, 5, 6] by day 80",
    ]
    expect mailed_by(day(40)) == ["ann Reminder: edition 3, clauses [3, 4, 5, 6] by day 46"]
    go_to(day(45))
    expect stands("ann") == (Status.asked_again, some(46))
    go_to(day(47))
    expect stands("bo") == (Status.asked_again, some(80))
    expect mailed_by(day(74)) == ["bo Reminder: edition 3, clauses [3, 4, 5, 6] by day 80"]
  })
}

test "of two lawyers who set a deadline at once, one is told that it has changed" {
  set_time_limit(2m)
  play(() => {
    ((lee, _, _), (mo, _)) = (two_customers(), invited("mo", :lawyer))
    change_usage_data(lee)
    seen = seen_deadline(lee, "bo")
    simulate(only: [], () => {
      (first, second) = tasks.all(
        () => lee.post_call(Server.new_deadlines.set(seen, 60)).status() == 200,
        () => mo.post_call(Server.new_deadlines.set(seen, 40)).status() == 200,
      )
      expect first != second and new_deadlines_of("bo") == [(0, if first { 60 } else { 40 })]
    })
  })
}
