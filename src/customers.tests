import test_tabs { css }
import server/scenarios
import ./account { joined, signed_in }
import ./main { play }
import ./people { id_of, invited }
import ./scenes {
  agree_to_latest, download_register, lawyer_with_customers, lawyer_with_edition, plain_texts,
}

with scenarios, test_tabs

test "the register shows where each customer stands" {
  play(() => {
    tab = lawyer_with_customers().open_tab("/customers")
    expect tab.texts(css(".stats dt, .stats dd")) == [
      "To agree again", "2", "Overdue", "0", "Declined", "0", "Never agreed", "2", "Up to date",
      "1",
    ]
    expect tab.texts(css(".row-link")) == ["ann", "bo", "cy", "di", "ed", "flo"]
    expect tab.texts(css("tbody .status")) == [
      "To agree again", "To agree again", "Up to date", "Never agreed", "Never agreed", "Inactive",
    ]
    expect tab.texts(css("tbody tr > :nth-child(4)")) == ["4", "1", "0", "7", "7", "4"]
    expect tab.texts(css("tbody tr > :nth-child(5)")) == ["1", "2", "3", "", "", "1"]

    lines = download_register(tab)
    expect lines.size == 7 and lines[4] == "di,di@example.com,Never agreed,7,,,"
    expect lines[2].starts_with("bo,bo@example.com,To agree again,1,2,2027-03-02T09:")
  })
}

test "a customer and a lawyer read the same record, which names the exact text" {
  play(() => {
    office = lawyer_with_customers().open_tab("/customers")
    office.click("bo")
    for tab in [office, signed_in("bo").open_tab("/record")] {
      expect plain_texts(tab, ".timeline .row > *, .timeline .legal") == [
        "Agreed to edition 2",
        "Mar 2, 2027, 9:00 AM",
        "Asked about: 4. Privacy; 5. Sharing; 6. Leaving.",
        "Agreed to edition 1",
        "Mar 1, 2027, 9:00 AM",
        "Shown in full.",
      ]
      fingerprints = tab.texts(css("code"))
      tab.click("Agreed to edition 1")
      expect tab.texts(css("code")) == fingerprints[1..]
    }
  })
}

test "a customer's record shows a lawyer their status and deadline" {
  play(() => {
    lee = lawyer_with_customers()
    for (name, status, deadline) in [
      ("bo", "To agree again", "Apr 1, 2027, 9:00 AM"),
      ("cy", "Up to date", "None"),
      ("di", "Never agreed", "None"),
      ("flo", "Inactive", "Apr 1, 2027, 9:00 AM"),
      ("lee", "Inactive", "None"),
    ] {
      tab = lee.open_tab("/customers/{id_of(lee, name)}")
      expect plain_texts(tab, ".position dd") == [status, deadline]
    }
  })
}

test "a customer can't read the register, or another's record" {
  play(() => {
    (ann, (_, bo_id)) = (joined("ann"), invited("bo"))
    expect ann.send(Server.customers.list()) fails e and e.kind is :forbidden
    expect ann.send(Server.customers.record(bo_id)) fails e and e.kind is :forbidden
    expect ann.open_tab("/record").is_visible("No consent has been given yet.")
  })
}

test "a customer who becomes a lawyer keeps their record, but isn't counted" {
  play(() => {
    (lee, (ann, ann_id)) = (lawyer_with_edition(), invited("ann"))
    agree_to_latest(ann)
    signed_in("admin").send(Server.people.set_role(ann_id, :lawyer))
    expect lee.send(Server.customers.list()).map(it => (it.status, it.accepted))
      == [(Status.inactive, some(1))]
  })
}
