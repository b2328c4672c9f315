import test_tabs { css }
import server/scenarios { stored_rows }
import ./account { joined }
import ./main { play }
import ./people { id_of }
import ./scenes { change_usage_data, press_decline, standing_of, two_customers }

with scenarios, test_tabs

test "a customer declines after confirming, and they and a lawyer read it in their record" {
  play(() => {
    (lee, _, bo) = two_customers()
    change_usage_data(lee)
    (tab, second) = (bo.open_tab("/"), bo.open_tab("/"))
    tab.click("Decline")
    tab.click("Cancel")
    tab.click("Decline")
    tab.type("Your reason (optional)", "é".repeat(501))
    tab.click("Yes, decline")
    expect tab.is_visible("Keep your reason to 500 characters.") and stored_rows("declines") == []

    second.click("Decline")
    tab.type("Your reason (optional)", "I don't want my location kept.")
    tab.click("Yes, decline")
    second.click("Yes, decline")
    for it in [tab, second] {
      expect it.is_visible("You declined edition 2 on Mar 1, 2027. You can still agree.")
      expect it.count(css(".due")) == 3 and it.count(css("dialog")) == 0
      expect it.has_text(css(".deadline"), "Mar 31, 2027") and it.is_disabled("Declined")
      expect it.has_text(css(".toast"), "You've declined edition 2.")
    }

    office = lee.open_tab("/customers")
    expect office.texts(css("tbody .status")) == ["To agree again", "Declined"]
    expect office.texts(css(".stats dt, .stats dd"))[..6]
      == ["To agree again", "1", "Overdue", "0", "Declined", "1"]

    tab.click("I agree")
    tab.click("Your record")
    office.visit("/customers/{id_of(lee, "bo")}")
    fingerprint = standing_of(bo).offer.fingerprint
    for it in [tab, office] {
      expect it.texts(css(".timeline h2, .timeline .legal")) == [
        "Agreed to edition 2",
        "Asked about: 4. Privacy; 5. Sharing; 6. Leaving.",
        "Declined edition 2",
        "Reason: I don't want my location kept.",
        "Agreed to edition 1",
        "Shown in full.",
      ]
      expect it.texts(css("code"))[..2] == [fingerprint, fingerprint]
    }

    expect not joined("cy").open_tab("/").is_visible("Decline")
  })
}

test "a record says when a decline gave no reason" {
  play(() => {
    (lee, ann, _) = two_customers()
    change_usage_data(lee)
    tab = ann.open_tab("/")
    press_decline(tab)
    tab.click("Your record")
    expect tab.texts(css(".timeline h2, .timeline .legal"))[..2]
      == ["Declined edition 2", "No reason was given."]
  })
}
