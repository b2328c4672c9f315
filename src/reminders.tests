import test_tabs { css }
import server/scenarios { checkpoint, kill, set_peer, start, wait }
import ./main { play }
import ./people { id_of }
import ./scenes {
  add_item, agree_to_latest, change_fee, change_usage_data, day, go_to, lawyer_on, letters, mailed,
  mailed_by, mark_as, move_before, publish_draft, remove_item, tidy_disputes, two_customers,
}

with scenarios, test_tabs

test "only a customer who hasn't agreed is reminded, once, seven days before their deadline" {
  play(() => {
    (lee, ann, bo) = two_customers()
    change_usage_data(lee)
    go_to(day(5))
    agree_to_latest(ann)
    expect mailed_by(day(23) - 10s) == []
    expect mailed_by(day(23)) == ["bo Reminder: edition 2, clauses [4, 5, 6] by day 30"]
    expect bo.open_tab("/record").texts(css(".letters li > div"))
      == ["Reminder of edition 2", "Notice of edition 2"]
    kill()
    start([])
    for number in [24, 30, 400] { expect mailed_by(day(number)) == [] }
    expect letters("bo") == ["notice 2 sent", "reminder 2 sent"]
  })
}

test "a minor edition mails nobody, and one that asks moves the reminder with the deadline" {
  play(() => {
    (lee, ann, _) = two_customers()
    change_usage_data(lee)
    go_to(day(5))
    agree_to_latest(ann)
    wait(3s)
    since = checkpoint()
    tidy_disputes(lawyer_on(10))
    change_fee(lawyer_on(20))
    expect mailed(since) == [
      "ann Notice: edition 4, clauses [3] by day 50",
      "bo Notice: edition 4, clauses [3, 4, 5, 6] by day 50",
    ]
    for number in [23, 33, 42] { expect mailed_by(day(number)) == [] }
    expect mailed_by(day(43)) == [
      "ann Reminder: edition 4, clauses [3] by day 50",
      "bo Reminder: edition 4, clauses [3, 4, 5, 6] by day 50",
    ]
  })
}

test "a reminder describes the current edition, and a later deadline gets its own" {
  play(() => {
    (lee, ann, _) = two_customers()
    change_usage_data(lee)
    agree_to_latest(ann)
    move_before(lee, "Privacy", "Who may join")
    publish_draft(lee, "Privacy comes first.")
    since = checkpoint()
    expect mailed_by(day(23)) == ["bo Reminder: edition 3, clauses [1, 5, 6] by day 30"]
    expect scenarios.last_as_reply(since.outgoing_calls("MAIL")).contains("Privacy comes first.")
    change_fee(lawyer_on(25), 10)
    expect mailed_by(day(28) + 1m).has("bo Reminder: edition 4, clauses [1, 4, 5, 6] by day 35")
  })
}

test "nobody is reminded while they're inactive, or have nothing due" {
  play(() => {
    (lee, ann, _) = two_customers()
    change_usage_data(lee)
    agree_to_latest(ann)
    add_item(lee, :clause, "Ads", "We show ads.")
    publish_draft(lee)
    remove_item(lee, "Ads")
    mark_as(lee, "Ads", :minor)
    publish_draft(lee)
    lee.send(Server.people.set_disabled(id_of(lee, "bo"), true))
    expect mailed_by(day(24)) == []
    expect not (letters("ann") + letters("bo")).any(it => it.starts_with("reminder"))
  })
}

test "a reminder that came due while the server was down waits, and is dropped as a notice is" {
  play(() => {
    (lee, ann, _) = two_customers()
    change_usage_data(lee)
    expect mailed_by(day(22)) == []
    kill()
    wait(48h)
    set_peer("smtp", :down)
    start([])
    wait(1m)
    expect letters("ann") == ["notice 2 sent", "reminder 2 waiting"]
    agree_to_latest(ann)
    change_fee(lee)
    set_peer("smtp", :ok)
    wait(15m)
    for name in ["ann", "bo"] {
      expect letters(name) == ["notice 2 sent", "reminder 2 dropped", "notice 3 sent"]
    }
  })
}
