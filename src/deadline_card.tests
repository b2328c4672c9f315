import test_tabs { BrowserTab, css }
import server/scenarios { stored_rows, wait }
import ./account { signed_in }
import ./main { play }
import ./new_deadlines
import ./people { id_of }
import ./scenes {
  agree_to_latest, change_usage_data, day, download_register, go_to, lawyer_on, new_deadlines_of,
  plain_texts, set_days, two_customers,
}

with scenarios, test_tabs

// Lee has Bo's record open on that day.
fn record_on(number: Int) -> BrowserTab {
  change_usage_data(two_customers().0)
  wait(3s)
  go_to(day(min(number, 23)))
  wait(3s)
  tab = lawyer_on(number).open_tab("/customers")
  tab.click("bo")
  tab
}

test "a new deadline shows in both records, on their screen, in the register and in its download" {
  play(() => {
    office = record_on(28)
    expect plain_texts(office, ".position dd") == ["To agree again", "Mar 31, 2027, 9:00 AM"]
    expect office.value("Days from now") == "14" and office.count(css(".new-deadlines")) == 0
    office.click("Set a new deadline")
    expect plain_texts(office, ".position dd") == ["To agree again", "Apr 12, 2027, 9:00 AM"]

    go_to(day(35) + 10s)
    wait(3s)
    (lee, bo) = (signed_in("lee"), signed_in("bo"))
    expect plain_texts(bo.open_tab("/"), ".deadline") == ["Your deadline is Apr 12, 2027, 9:00 AM."]
    for tab in [bo.open_tab("/record"), lee.open_tab("/customers/{id_of(lee, "bo")}")] {
      expect plain_texts(tab, ".new-deadlines li > *")
        == ["Apr 12, 2027, 9:00 AM", "Set Mar 29, 2027, 9:00 AM"]
      expect plain_texts(tab, ".letters li > *")[..4] == [
        "Reminder of edition 2", "Sent Apr 5, 2027, 9:00 AM",
        "Reminder of edition 2", "Sent Mar 24, 2027, 9:00 AM",
      ]
    }

    expect signed_in("ann").open_tab("/record").count(css(".new-deadlines")) == 0
    register = lee.open_tab("/customers")
    expect plain_texts(register, "tbody .status") == ["Overdue", "To agree again"]
    expect plain_texts(register, "tbody tr > :nth-child(7)").map(it => it.first_bytes(12))
      == ["Mar 31, 2027", "Apr 12, 2027"]
    lines = download_register(register)
    expect lines[1].ends_with(",{day(30)}")
    expect lines[2].ends_with(",{bo.send(Server.new_deadlines.record())[0].deadline}")
  })
}

test "the form says why it's refused, and can then be used more than once" {
  play(() => {
    tab = record_on(3)
    for (days, reason) in [
      ("9", "Give 10 to 365 whole days."),
      ("366", "Give 10 to 365 whole days."),
      ("12.5", "whole"),
      ("14", "Give at least 27 days."),
    ] {
      tab.type("Days from now", days)
      tab.click("Set a new deadline")
      expect tab.has_text(css(".position form"), reason) and stored_rows("new_deadlines").is_empty()
    }

    for days in ["365", "40"] {
      tab.type("Days from now", days)
      tab.click("Set a new deadline")
      wait(2s)
    }

    expect plain_texts(tab, ".new-deadlines li > div")
      == ["Apr 13, 2027, 9:00 AM", "Mar 3, 2028, 9:00 AM"]
    agree_to_latest(signed_in("bo"))
    wait(2s)
    expect plain_texts(tab, ".position dd") == ["Up to date", "None"]
    tab.click("Set a new deadline")
    expect tab.has_text(css(".position form"), "This customer is up to date")
    expect new_deadlines_of("bo") == [(3, 368), (3, 43)]
  })
}

test "a press doesn't replace a colleague's new deadline unseen" {
  play(() => {
    tab = record_on(28)
    set_days(signed_in("admin"), "bo", 60)
    wait(2s)
    tab.click("Set a new deadline")
    expect new_deadlines_of("bo") == [(28, 88)] and tab.has_text(css(".position form"), "changed")
    tab.click("Set a new deadline")
    expect new_deadlines_of("bo") == [(28, 88), (28, 42)]
  })
}

test "a new deadline whose reply is lost is recorded once" {
  play(() => {
    tab = record_on(28)
    tab.set_network(:lost_reply(1))
    tab.click("Set a new deadline")
    wait(1m)
    expect new_deadlines_of("bo") == [(28, 42)]
      and not tab.has_text(css(".position form"), "changed")
  })
}
