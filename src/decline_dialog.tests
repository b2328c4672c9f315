import test_tabs { css, wait }
import server/scenarios { stored_rows }
import ./account { joined }
import ./declining
import ./main { play }
import ./people { id_of }
import ./scenes {
  amend, change_fee, change_usage_data, press_decline, publish_draft, standing_of, tidy_disputes,
  two_customers,
}

with scenarios, test_tabs

test "a customer declines after confirming, and they and a lawyer read it in their record" {
  play(() => {
    (lee, _, bo) = two_customers()
    change_usage_data(lee)
    (tab, second) = (bo.open_tab("/"), bo.open_tab("/"))
    tab.click("Decline")
    tab.click("Cancel")
    tab.click("Decline")
    tab.type("Your reason (optional)", "é".repeat(501))
    tab.click("Yes, decline")
    expect tab.is_visible("Keep your reason to 500 characters.") and stored_rows("declines") == []

    second.click("Decline")
    tab.type("Your reason (optional)", "I don't want my location kept.")
    tab.click("Yes, decline")
    second.click("Yes, decline")
    for it in [tab, second] {
      expect it.is_visible("You declined edition 2 on Mar 1, 2027. You can still agree.")
      expect it.count(css(".due")) == 3 and it.count(css("dialog")) == 0
      expect it.has_text(css(".deadline"), "Mar 31, 2027") and it.is_disabled("Declined")
      expect it.has_text(css(".toast"), "You've declined edition 2.")
    }

    office = lee.open_tab("/customers")
    expect office.texts(css("tbody .status")) == ["To agree again", "Declined"]
    expect office.texts(css(".stats dt, .stats dd"))[..6]
      == ["To agree again", "1", "Overdue", "0", "Declined", "1"]

    tab.click("I agree")
    tab.click("Your record")
    office.visit("/customers/{id_of(lee, "bo")}")
    fingerprint = standing_of(bo).offer.fingerprint
    for it in [tab, office] {
      expect it.texts(css(".timeline h2, .timeline .legal")) == [
        "Agreed to edition 2",
        "Asked about: 4. Privacy; 5. Sharing; 6. Leaving.",
        "Declined edition 2",
        "Reason: I don't want my location kept.",
        "Agreed to edition 1",
        "Shown in full.",
      ]
      expect it.texts(css("code"))[..2] == [fingerprint, fingerprint]
    }

    expect not joined("cy").open_tab("/").is_visible("Decline")
  })
}

test "a record says when a decline gave no reason" {
  play(() => {
    (lee, ann, _) = two_customers()
    change_usage_data(lee)
    tab = ann.open_tab("/")
    press_decline(tab)
    tab.click("Your record")
    expect tab.texts(css(".timeline h2, .timeline .legal"))[..2]
      == ["Declined edition 2", "No reason was given."]
  })
}

test "an edition that's published while a customer reads isn't declined by their press" {
  play(() => {
    (lee, _, bo) = two_customers()
    change_usage_data(lee)
    (tab, is_confirming) = (bo.open_tab("/"), each(true, false))
    if is_confirming { tab.click("Decline") }
    change_fee(lee)
    wait(each(0s, 10s))  // The page may or may not have heard of it.
    if is_confirming { tab.click("Yes, decline") } else { press_decline(tab) }
    expect tab.has_text(css("body"), "changed since") and stored_rows("declines") == []
    expect tab.count(css("dialog")) == 0 and tab.has_text(css("main"), "$9")
    press_decline(tab)
    expect bo.send(Server.declining.record()).map(it => it.edition) == [3]
  })
}

test "neither button decides on an edition that came with the answer to either" {
  set_time_limit(2m)
  play(() => {
    (lee, _, bo) = two_customers()
    change_usage_data(lee)
    amend(lee, "Fee", :substantial, "means $9.")
    tab = bo.open_tab("/")
    tab.set_network(:lost_reply(1))
    if each(true, false) { press_decline(tab) } else { tab.click("I agree") }
    publish_draft(lee)
    wait(10s)

    recorded = (stored_rows("consents"), stored_rows("declines"))
    if each(true, false) { press_decline(tab) } else { tab.click("I agree") }
    expect (stored_rows("consents"), stored_rows("declines")) == recorded
    expect tab.has_text(css("body"), "changed since")
    tab.click("I agree")
    expect tab.is_visible("You agreed to edition 3 on Mar 1, 2027.")
  })
}

test "one press is enough for an edition that came after they saw their decline, and left" {
  play(() => {
    (lee, _, bo) = two_customers()
    change_usage_data(lee)
    tab = bo.open_tab("/")
    press_decline(tab)
    tab.click("Your record")
    tidy_disputes(lee)
    tab.click("Your terms")
    expect tab.has_text(css(".declined"), "You declined edition 2") and tab.is_visible("Decline")
    tab.click("I agree")
    expect tab.is_visible("You agreed to edition 3 on Mar 1, 2027.")
  })
}
