// test/earlier_data was written by the last release before deadlines. It has the example as
// edition 1, to which Ann and Bo agreed, and an edition 2 that changes “Usage Data” substantially.
import test_tabs { css }
import server/scenarios { anonymous, checkpoint, wait }
import ./account { mailed_code, signed_in }
import ./deadlines { Status }
import ./editions
import ./main { play_on }
import ./reset
import ./scenes {
  change_fee, day, decline_latest, go_to, letters, mailed, mailed_by, set_days, stands,
  tidy_disputes,
}

with scenarios, test_tabs

const first_file: [u8] = embed "../test/earlier_data/state.0"
const second_file: [u8] = embed "../test/earlier_data/state.1"
const end_file: [u8] = embed "../test/earlier_data/state.end"

fn play(scene: fn()) {
  play_on(
    [("data/state.0", first_file), ("data/state.1", second_file), ("data/state.end", end_file)],
    scene,
  )
}

// A real password's hash matches nothing in a scene.
fn reset_passwords() {
  for name in ["admin", "ann", "bo"] {
    since = checkpoint()
    anonymous().send(Server.reset.send_link("{name}@example.com"))
    anonymous().send(Server.reset.set_password(mailed_code(name, since), "a-password"))
  }
}

test "editions from before there were deadlines keep their fingerprints, and give none" {
  play(() => {
    go_to(day(400))
    wait(1h)
    expect [1, 2].map(number => anonymous().send(Server.editions.whole(number)).fingerprint) == [
      "d91fc1f0c0c1d2ff00f262e66ddfcb97247fae2a475ea54cc4121fe767d04541",
      "3961d4f2ba4c281cef8a78e420eb47948819b961414afedd2a59268619591114",
    ]

    reset_passwords()
    subjects = scenarios.Checkpoint {}.outgoing_calls("MAIL").map(it => it.header("subject"))
    expect subjects == List.filled(3, Text("Reset your password"))
    expect stands("bo") == (Status.asked_again, none) and letters("bo") == []
    tab = signed_in("bo").open_tab("/")
    label = "Same words as you accepted"
    expect tab.texts(css(".deadline, .pair b, .same-words")) == [
      "“Usage Data”", "“Usage Data”",
      label, "4. Privacy", "4. Privacy",
      label, "5. Sharing", "5. Sharing",
      label, "6. Leaving", "6. Leaving",
    ]
    expect tab.count(css(".due .why")) == 3
      and tab.texts(css("ins")) == ["your approximate location,"]
    tab.resize(390, 800)
    (change, bar) = (tab.bounding_box(css("ins")), tab.bounding_box(css("nav")))
    expect change.y + change.height < bar.y < 800.0
  })
}

test "such an edition can be declined, and only a new one that asks gives a deadline" {
  play(() => {
    reset_passwords()
    decline_latest(signed_in("ann"))
    go_to(day(100))
    tidy_disputes(signed_in("admin"))
    expect stands("ann") == (Status.declined, none) and stands("bo") == (Status.asked_again, none)
    expect set_days(signed_in("admin"), "bo", 14) fails e and e.message.contains("no deadline")
    change_fee(signed_in("admin"))
    wait(3s)
    for name in ["ann", "bo"] {
      expect stands(name) == (Status.asked_again, some(130)) and letters(name) == ["notice 4 sent"]
    }
  })
}

// test/earlier_mail was written by the last release before new deadlines, built to remind at once.
// Ann and Bo agreed to edition 1. They've had the notice and the reminder of edition 2, and those
// of edition 3 are still waiting.
const earlier_mail = embed "../test/earlier_mail/"

test "reminders from before there were new deadlines stay in the record, and go if they waited" {
  files = earlier_mail.map(((name, bytes)) => ("data/{name}", bytes))
  play_on(files.map(it => (it.0[..], it.1)), () => {
    wait(15m)
    expect mailed(scenarios.Checkpoint {}) == [
      "ann Notice: edition 3, clauses [3, 4, 5, 6] by day 56",
      "ann Reminder: edition 3, clauses [3, 4, 5, 6] by day 56",
      "bo Notice: edition 3, clauses [3, 4, 5, 6] by day 56",
      "bo Reminder: edition 3, clauses [3, 4, 5, 6] by day 56",
    ]

    reset_passwords()
    go_to(day(55))
    set_days(signed_in("admin"), "bo", 14)
    expect mailed_by(day(63)) == ["bo Reminder: edition 3, clauses [3, 4, 5, 6] by day 69"]
    earlier: List<Text> = ["notice 2 sent", "reminder 2 sent", "notice 3 sent", "reminder 3 sent"]
    expect letters("ann") == earlier and letters("bo") == earlier + ["reminder 3 sent"]
  })
}
