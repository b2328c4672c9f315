import test_tabs { css }
import server/scenarios
import ./account { signed_in }
import ./consenting
import ./customers
import ./main { play }
import ./scenes {
  agree_to_latest, amend, change_fee, change_usage_data, day, download_register, due, go_to,
  lawyer_on, plain_texts, press_publish, stands, tidy_disputes, two_customers,
}

with scenarios, test_tabs

test "a customer is overdue from the very moment of their deadline" {
  deadline = Moment.epoch() + 720h
  var db = State {}
  db.editions.put(2, state.Edition { ..state.edition_by("lee"), deadline })
  db.notices.put(("bo", 2), :waiting)
  expect position(db, "bo", 1, true, deadline - 1us) == Position { status: :asked_again, deadline }
  expect position(db, "bo", 1, true, deadline) == Position { status: :overdue, deadline }
  expect position(db, "bo", 1, false, deadline) == Position { status: :up_to_date, deadline: none }
  expect position(db, "b", 1, true, deadline) == Position { status: :asked_again, deadline: none }
}

test "an overdue customer has the same clauses due and no new consent, and can still agree" {
  play(() => {
    (lee, ann, _) = two_customers()
    change_usage_data(lee)
    go_to(day(5))
    agree_to_latest(ann)
    office = lawyer_on(29)
    go_to(day(30) - 1s)
    expect office.send(Server.customers.list()).all(it => it.status != :overdue)
    go_to(day(30))
    expect stands("ann") == (Status.up_to_date, none) and stands("bo") == (Status.overdue, some(30))

    go_to(day(40))
    bo = signed_in("bo")
    expect due(bo).size == 3 and bo.send(Server.consenting.record()).map(it => it.edition) == [1]
    tab = bo.open_tab("/")
    expect plain_texts(tab, ".deadline")
      == ["Your deadline was Mar 31, 2027, 9:00 AM. You can still answer."]
    tab.click("I agree")
    expect stands("bo") == (Status.up_to_date, none) and tab.count(css(".deadline")) == 0
  })
}

test "only an edition that asks moves a deadline" {
  play(() => {
    (lee, ann, _) = two_customers()
    change_usage_data(lee)
    agree_to_latest(ann)
    tidy_disputes(lawyer_on(10))
    expect stands("bo") == (Status.asked_again, some(30))
    change_fee(lawyer_on(20))
    for name in ["ann", "bo"] { expect stands(name) == (Status.asked_again, some(50)) }
  })
}

test "a shorter notice period doesn't cut an earlier one short" {
  play(() => {
    (lee, ann, bo) = two_customers()
    change_usage_data(lee, 60)
    go_to(day(5))
    agree_to_latest(ann)
    change_fee(lawyer_on(10), 10)
    go_to(day(21))
    expect stands("ann") == (Status.overdue, some(20))
    expect stands("bo") == (Status.asked_again, some(60))
    expect plain_texts(bo.open_tab("/"), ".deadline") == ["Your deadline is Apr 30, 2027, 9:00 AM."]

    tab = lee.open_tab("/customers")
    expect tab.texts(css(".stats dt, .stats dd"))[..4] == ["To agree again", "1", "Overdue", "1"]
    expect tab.texts(css("tbody tr > :nth-child(7)")).map(it => it.first_bytes(12))
      == ["Mar 21, 2027", "Apr 30, 2027"]
    lines = download_register(tab)
    expect lines[0].ends_with(",Agreed on,Deadline") and lines[1].contains(",Overdue,1,2,")
    expect lines[2].ends_with(",{day(60)}")
  })
}

test "the period that's typed in the form sets the deadline" {
  play(() => {
    (lee, _, _) = two_customers()
    amend(lee, "Fee", :substantial, "means $9.")
    tab = lee.open_tab("/draft/publish")
    tab.type("Notice period in days", "365")
    press_publish(tab)
    expect lee.send(Server.customers.list())[0].deadline == day(365)
  })
}
