import tasks
import server/scenarios { anonymous }
import ./account { joined, signed_in }
import ./main { play }
import ./scenes { item_titled, lawyer_with_example, rewrite }

test "a lawyer whose screen is out of date can't undo a colleague's work" with scenarios {
  play(() => {
    lee = lawyer_with_example()
    seen = item_titled(lee, "Disputes")
    rewrite(signed_in("admin"), "Disputes", "French law applies.")
    stale = Edit.of(seen.wording, Wording { title: "Disputes", text: "Dutch law applies." })
    expect lee.send(Server.drafting.reword(seen.id, stale)) fails e
      and e.message.contains("changed")
    expect lee.send(Server.drafting.remove(Seen.of(seen))) fails e and e.message.contains("changed")
    expect lee.send(Server.drafting.load_example()) fails e and e.message.contains("empty draft")
    expect item_titled(lee, "Disputes").wording.text == "French law applies."
  })
}

test "two lawyers who edit different clauses at once both keep their work" with scenarios {
  play(() => {
    (lee, admin) = (lawyer_with_example(), signed_in("admin"))
    _ = tasks.all(
      () => rewrite(lee, "Paying", "Pay yearly."),
      () => rewrite(admin, "Leaving", "Just go."),
    )
    expect item_titled(lee, "Paying").wording.text == "Pay yearly."
    expect item_titled(lee, "Leaving").wording.text == "Just go."
  })
}

test "customers and visitors can't read or edit the draft" with scenarios {
  play(() => {
    (item, ann) = (item_titled(lawyer_with_example(), "Paying"), joined("ann"))
    expect ann.send(Server.drafting.workspace()) fails e and e.kind is :forbidden
    expect ann.send(Server.drafting.remove(Seen.of(item))) fails e and e.kind is :forbidden
    expect anonymous().send(Server.drafting.workspace()) fails e and e.kind is :signed_out
  })
}
