// test/earlier_data was written by the last release before deadlines. It has the example as
// edition 1, to which Ann and Bo agreed, and an edition 2 that changes “Usage Data” substantially.
import test_tabs { css }
import server/scenarios { anonymous, checkpoint, wait }
import ./account { mailed_code, signed_in }
import ./deadlines { Status, day, go_to, stands }
import ./declining { decline_latest }
import ./editions
import ./main { play_on }
import ./new_deadlines { set_days }
import ./notices { change_fee, letters, tidy_disputes }
import ./reset

with scenarios, test_tabs

const first_file: [u8] = embed "../test/earlier_data/state.0"
const second_file: [u8] = embed "../test/earlier_data/state.1"
const end_file: [u8] = embed "../test/earlier_data/state.end"

fn play(scene: fn()) {
  play_on(
    [("data/state.0", first_file), ("data/state.1", second_file), ("data/state.end", end_file)],
    scene,
  )
}

// A real password's hash matches nothing in a scene.
fn reset_passwords() {
  for name in ["admin", "ann", "bo"] {
    since = checkpoint()
    anonymous().send(Server.reset.send_link("{name}@example.com"))
    anonymous().send(Server.reset.set_password(mailed_code(name, since), "a-password"))
  }
}

test "editions from before there were deadlines keep their fingerprints, and give none" {
  play(() => {
    go_to(day(400))
    wait(1h)
    expect [1, 2].map(number => anonymous().send(Server.editions.whole(number)).fingerprint) == [
      "d91fc1f0c0c1d2ff00f262e66ddfcb97247fae2a475ea54cc4121fe767d04541",
      "3961d4f2ba4c281cef8a78e420eb47948819b961414afedd2a59268619591114",
    ]

    reset_passwords()
    subjects = scenarios.Checkpoint {}.outgoing_calls("MAIL").map(it => it.header("subject"))
    expect subjects == List.filled(3, Text("Reset your password"))
    expect stands("bo") == (Status.asked_again, none) and letters("bo") == []
    tab = signed_in("bo").open_tab("/")
    label = "Same words as you accepted"
    expect tab.texts(css(".deadline, .pair b, .same-words")) == [
      "“Usage Data”", "“Usage Data”",
      label, "4. Privacy", "4. Privacy",
      label, "5. Sharing", "5. Sharing",
      label, "6. Leaving", "6. Leaving",
    ]
    expect tab.count(css(".due .why")) == 3
      and tab.texts(css("ins")) == ["your approximate location,"]
    tab.resize(390, 800)
    (change, bar) = (tab.bounding_box(css("ins")), tab.bounding_box(css("nav")))
    expect change.y + change.height < bar.y < 800.0
  })
}

test "such an edition can be declined, and only a new one that asks gives a deadline" {
  play(() => {
    reset_passwords()
    decline_latest(signed_in("ann"))
    go_to(day(100))
    tidy_disputes(signed_in("admin"))
    expect stands("ann") == (Status.declined, none) and stands("bo") == (Status.asked_again, none)
    expect set_days(signed_in("admin"), "bo", 14) fails e and e.message.contains("no deadline")
    change_fee(signed_in("admin"))
    wait(3s)
    for name in ["ann", "bo"] {
      expect stands(name) == (Status.asked_again, some(130)) and letters(name) == ["notice 4 sent"]
    }
  })
}
