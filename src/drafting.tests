import tasks
import server/scenarios { TestClient, anonymous }
import ./account { joined, signed_in }
import ./main { play }
import ./people { invited }

// Returns a lawyer, Lee, who has put the example in the draft.
pub fn lawyer_with_example() -> TestClient {
  (lee, _) = invited("lee", :lawyer)
  lee.send(Server.drafting.load_example())
  lee
}

pub fn item_titled(lawyer: TestClient, title: Str) -> Item {
  shown = lawyer.send(Server.drafting.workspace())
  items = (shown.clauses + shown.definitions).map(it => it.item)
  items.first_where(it => it.wording.title == title) else panic("not in the draft")
}

pub fn rewrite(lawyer: TestClient, title: Str, text: Str) {
  item = item_titled(lawyer, title)
  _ = lawyer.send(Server.drafting.reword(item.id, Edit.of(item.wording, Wording { title, text })))
}

pub fn rename(lawyer: TestClient, title: Str, new_title: Str) {
  item = item_titled(lawyer, title)
  change = Edit.of(item.wording, Wording { ..item.wording, title: new_title })
  _ = lawyer.send(Server.drafting.reword(item.id, change))
}

pub fn move_before(lawyer: TestClient, title: Str, next_title: Str) {
  lawyer.send(
    Server.drafting.move(item_titled(lawyer, title).id, item_titled(lawyer, next_title).id)
  )
}

test "a lawyer whose screen is out of date can't undo a colleague's work" with scenarios {
  play(() => {
    lee = lawyer_with_example()
    seen = item_titled(lee, "Disputes")
    rewrite(signed_in("admin"), "Disputes", "French law applies.")
    stale = Edit.of(seen.wording, Wording { title: "Disputes", text: "Dutch law applies." })
    expect lee.send(Server.drafting.reword(seen.id, stale)) fails e
      and e.message.contains("changed")
    expect lee.send(Server.drafting.remove(Seen.of(seen))) fails e and e.message.contains("changed")
    expect lee.send(Server.drafting.load_example()) fails e and e.message.contains("empty draft")
    expect item_titled(lee, "Disputes").wording.text == "French law applies."
  })
}

test "two lawyers who edit different clauses at once both keep their work" with scenarios {
  play(() => {
    (lee, admin) = (lawyer_with_example(), signed_in("admin"))
    _ = tasks.all(
      () => rewrite(lee, "Paying", "Pay yearly."),
      () => rewrite(admin, "Leaving", "Just go."),
    )
    expect item_titled(lee, "Paying").wording.text == "Pay yearly."
    expect item_titled(lee, "Leaving").wording.text == "Just go."
  })
}

test "customers and visitors can't read or edit the draft" with scenarios {
  play(() => {
    (item, ann) = (item_titled(lawyer_with_example(), "Paying"), joined("ann"))
    expect ann.send(Server.drafting.workspace()) fails e and e.kind is :forbidden
    expect ann.send(Server.drafting.remove(Seen.of(item))) fails e and e.kind is :forbidden
    expect anonymous().send(Server.drafting.workspace()) fails e and e.kind is :signed_out
  })
}
