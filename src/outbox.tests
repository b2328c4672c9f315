import test_tabs
import server/scenarios {
  becomes_true, checkpoint, kill, power_loss, set_peer, start, stored_rows, wait,
}
import ./account { joined }
import ./main { play }
import ./notices
import ./people { id_of }
import ./publishing
import ./scenes {
  agree_to_latest, agreed, amend, change_fee, change_usage_data, lawyer_on, lawyer_with_edition,
  letters, mailed, publish_draft, seen_draft, stands, tidy_disputes, time_now, two_customers,
}

with scenarios, test_tabs

test "each active customer who is asked gets one notice, and nobody else does" {
  play(() => {
    ((lee, ann, _), _, _) = (two_customers(), joined("cy"), agreed("di"))
    lee.send(Server.people.set_disabled(id_of(lee, "di"), true))
    since = checkpoint()
    change_usage_data(lee)
    wait(1h)
    sent = since.outgoing_calls("MAIL")
    expect sent.size == 2
    for name in ["ann", "bo"] {
      it = since.outgoing_calls("MAIL {name}@example.com")[0]
      expect it.header("subject") == "Notice: edition 2 of our terms needs your consent"
      expect it.header("to") == "{name}@example.com"
      expect it.body.lines().filter(line => not line.is_empty()) == [
        "We've published edition 2 of our terms of service.",
        "We now record your location.",
        "These clauses need your consent:",
        "4. Privacy",
        "5. Sharing",
        "6. Leaving",
        "Your deadline is 2027-03-31 at 09:00 UTC.",
        "You can read what has changed, and then agree or decline, here. Opening the link records nothing.",
        "https://app.example/",
      ]
      expect letters(name) == ["notice 2 sent"]
    }

    expect stands("cy").0 == :never_agreed and stands("di").0 == :inactive
    recorded = stored_rows("consents")
    tab = ann.open_tab("/")
    tab.click("Your record")
    expect tab.has_text(test_tabs.css(".letters"), "Sent Mar 1, 2027, 9:00")
    expect stored_rows("consents") == recorded
  })
}

test "a notice has all of that customer's due clauses, and their own deadline" {
  play(() => {
    (lee, ann, _) = two_customers()
    change_usage_data(lee, 60)
    wait(5s)
    since = checkpoint()
    agree_to_latest(ann)
    change_fee(lawyer_on(10), 10)
    expect mailed(since) == [
      "ann Notice: edition 3, clauses [3] by day 20",
      "bo Notice: edition 3, clauses [3, 4, 5, 6] by day 60",
    ]
  })
}

test "mail outlasts a relay that's down and a restart, unless it's dropped meanwhile" {
  play(() => {
    (lee, ann, bo) = two_customers()
    set_peer("smtp", :down)
    since = checkpoint()
    change_usage_data(lee)
    wait(1m)
    expect letters("ann") == ["notice 2 waiting"] and letters("bo") == ["notice 2 waiting"]
    agree_to_latest(ann)
    if each(true, false) { kill() } else { power_loss() }
    start([])
    wait(each(1h, 240h))
    set_peer("smtp", :ok)
    wait(15m)
    expect mailed(since) == ["bo Notice: edition 2, clauses [4, 5, 6] by day 30"]
    expect letters("ann") == ["notice 2 dropped"]
    taken = time_now() - Duration.from_ms(scenarios.now() - since.outgoing_calls("MAIL")[0].at)
    expect bo.send(Server.notices.record())[0].delivery is :sent(at) and (at - taken).abs() < 1s
  })
}

test "of the notices that waited, only the newest is sent" {
  play(() => {
    (lee, _, _) = two_customers()
    set_peer("smtp", :down)
    since = checkpoint()
    change_usage_data(lee)
    change_fee(lee)
    tidy_disputes(lee)
    lee.send(Server.people.set_disabled(id_of(lee, "ann"), true))
    wait(1m)
    set_peer("smtp", :ok)
    wait(15m)
    expect mailed(since) == ["bo Notice: edition 3, clauses [3, 4, 5, 6] by day 30"]
    expect letters("bo") == ["notice 2 dropped", "notice 3 sent"]
  })
}

test "mail waits for a start that has the settings" {
  play(() => {
    (lee, _, _) = two_customers()
    kill()
    start(["MAIL_FROM="])
    since = checkpoint()
    change_usage_data(lee)
    expect mailed(since) == [] and letters("bo") == ["notice 2 waiting"]
    kill()
    start(["MAIL_FROM=app@example.com"])
    expect mailed(since).size == 2
  })
}

test "a mail that the relay refuses for good has failed, and one that it puts off still waits" {
  play(() => {
    (lee, _, _) = two_customers()
    (code, outcome) = each((550, "failed"), (451, "waiting"))
    set_peer("smtp", :status(code))
    change_usage_data(lee)
    wait(1h)
    expect letters("bo") == ["notice 2 {outcome}"]
  })
}

test "a mail that the relay takes as they agree is recorded as sent" {
  play(() => {
    (lee, ann, _) = two_customers()
    set_peer("smtp", :slow(20s))
    (since, began) = (checkpoint(), time_now())
    change_usage_data(lee)
    expect time_now() - began < 1s
    wait(5s)
    agree_to_latest(ann)
    wait(5m)
    expect mailed(since).size == 2 and letters("ann") == ["notice 2 sent"]
  })
}

test "a notice is sent whatever its summary has in it" (odd: Text) {
  play(() => {
    (lee, _, _) = two_customers()
    amend(lee, "Fee", :substantial, "means $9.")
    publish_draft(lee, publishing.Summary.of("é\u{0}\r.\r\n.\n{odd}") else return)
    wait(5s)
    expect letters("bo") == ["notice 2 sent"]
  })
}

test "whatever fails, a customer who is asked gets a notice in the end" {
  set_time_limit(5m)
  play(() => {
    (lee, ann) = (lawyer_with_edition(), agreed("ann"))
    amend(lee, "Fee", :substantial, "means $9.")
    call = Server.publishing.publish(seen_draft(lee), "A new price.")
    since = checkpoint()
    simulate(() => {
      _ = lee.post_call(call)
      wait(1s)
    })

    _ = lee.post_call(call)
    expect becomes_true(30m, () => ann.send(Server.notices.record())[0].delivery is :sent(_))
    ids = since.outgoing_calls("MAIL ann@example.com").map(it => it.header("message-id"))
    expect Set.of(ids).size == 1 and stored_rows("consents").size == 1
  })
}
