import test_tabs { css, open_tab, wait }
import server/scenarios { stored_rows }
import ./account { join_by_form, joined }
import ./main { play }
import ./publishing { Summary }
import ./scenes {
  add_item, agreed, amend, explain_change, item_titled, lawyer_with_edition, mark_all, mark_as,
  move_before, publish_draft, remove_item,
}

with scenarios, test_tabs

test "a new customer joins, reads all of the terms and agrees" {
  play(() => {
    tab = open_tab("/")
    join_by_form(tab, "ann")
    expect tab.has_text(css("main"), "nothing to agree to")
    _ = lawyer_with_edition()
    wait(10s)
    expect tab.count(css(".paper h3")) == 14
    tab.click("I agree")
    expect tab.is_visible("You agreed to edition 1 on Mar 1, 2027.")
  })
}

test "a customer sees each clause that a definition reaches, with the reason and the old text" {
  play(() => {
    (lee, ann) = (lawyer_with_edition(), agreed("ann"))
    amend(lee, "Usage Data", :substantial, "means where you are.")
    explain_change(lee, "Usage Data", "We track you.")
    move_before(lee, "Privacy", "Who may join")
    publish_draft(lee, "More data.")

    tab = ann.open_tab("/")
    expect tab.texts(css("h1, .missed .legal, .due h2"))
      == ["3 clauses need your consent", "More data.", "1. Privacy", "5. Sharing", "6. Leaving"]
    trail =
      "uses “Personal Data”, which uses “Usage Data”, which changed substantially in edition 2."
    expect tab.texts(css(".why")) == [
      "This clause {trail}",
      "This clause {trail}",
      "This clause uses “Account Records”, which {trail}",
    ]
    expect tab.attribute(css(".current .term", text: "Account Records"), "data-tip")
      == "“Account Records” means your invoices, your messages to us and your Personal Data."
    expect tab.count(css(".note", text: "In our words: We track you.")) == 3
    expect tab.texts(css(".due .legal"))[2..4] == [
      "5. Sharing We give Personal Data to Partners only for the purposes in clause 4.",
      "5. Sharing We give Personal Data to Partners only for the purposes in clause 1.",
    ]
    expect tab.count(css(".due .same-words")) == 3
    expect tab.texts(css(".definitions .legal")) == [
      "“Usage Data” means the times at which you sign in, and the kind of device that you use.",
      "“Usage Data” means where you are.",
    ]
  })
}

test "each changed definition is shown once, above the clauses, and unchanged words are labelled" {
  play(() => {
    (lee, ann) = (lawyer_with_edition(), agreed("ann"))
    amend(lee, "Usage Data", :substantial, "means where you are.")
    publish_draft(lee)
    amend(lee, "Usage Data", :substantial, "means where you go.")
    amend(lee, "Partner", :substantial, "means anyone.")
    amend(lee, "Privacy", :minor, "We use your Personal Data.")
    amend(lee, "Disputes", :substantial, "French law applies.")
    add_item(lee, :clause, "Ads", "We use Usage Data.")
    previewed = lee.open_tab("/draft/preview/1")
    parts = css(".current b, .same-words")
    label = "Same words as you accepted"
    expect previewed.texts(parts) == [
      "“Usage Data”", "“Partner”", "4. Privacy", label, "5. Sharing", label, "6. Leaving",
      "7. Disputes", "8. Ads",
    ]

    expected = previewed.texts(parts)
    publish_draft(lee)
    expect ann.open_tab("/").texts(parts) == expected
  })
}

test "a changed definition begins on a phone's first screen, however long the summary is" {
  play(() => {
    (lee, ann) = (lawyer_with_edition(), agreed("ann"))
    amend(lee, "Usage Data", :substantial, "means where you are.")
    publish_draft(lee, Summary.of("We collect more. ".repeat(58)) else panic("it's too long"))
    tab = ann.open_tab("/")
    tab.resize(390, 800)
    (words, bar) = (tab.bounding_box(css(".definitions .current b")), tab.bounding_box(css("nav")))
    expect words.y + words.height < bar.y < 800.0
  })
}

test "the old text is what each customer accepted, and not the previous edition" {
  play(() => {
    (lee, ann) = (lawyer_with_edition(), agreed("ann"))
    original = item_titled(lee, "Paying").wording.text
    amend(lee, "Paying", :substantial, original.replace("14", "10"))
    publish_draft(lee)
    bo = agreed("bo")
    amend(lee, "Paying", :substantial, original.replace("14", "7"))
    publish_draft(lee)
    expect ann.open_tab("/").texts(css(".missed .badge, del, ins"))
      == ["Edition 2", "Edition 3", "14", "7"]
    expect bo.open_tab("/").texts(css(".missed .badge, del, ins")) == ["Edition 3", "10", "7"]

    amend(lee, "Paying", :minor, original)
    publish_draft(lee)
    expect ann.open_tab("/").texts(css(".why"))[0]
      == "This clause changed substantially in edition 2. The wording is now back to what you accepted."
  })
}

test "wording is back to what was accepted, even if one of its words has since been defined" {
  play(() => {
    (lee, ann) = (lawyer_with_edition(), agreed("ann"))
    original = item_titled(lee, "Disputes").wording.text
    amend(lee, "Disputes", :substantial, "French law applies.")
    publish_draft(lee)
    amend(lee, "Disputes", :minor, original)
    add_item(lee, :definition, "Ireland", "means Éire.")
    mark_as(lee, "Ireland", :minor)
    publish_draft(lee)
    expect ann.open_tab("/").texts(css(".why")) == [
      "This clause changed substantially in edition 2. The wording is now back to what you accepted.",
    ]
  })
}

test "a customer is shown a clause that's new, and one that's gone" {
  play(() => {
    (lee, ann) = (lawyer_with_edition(), agreed("ann"))
    add_item(lee, :clause, "Ads", "We show ads.")
    remove_item(lee, "Your photos")
    mark_as(lee, "Your photos", :substantial)
    publish_draft(lee)
    tab = ann.open_tab("/")
    expect tab.texts(css(".due h2, .why, .current .legal")) == [
      "7. Ads", "This clause was added in edition 2.", "7. Ads We show ads.",
      "Your photos (removed)", "This clause was removed in edition 2.", "This has been removed.",
    ]

    tab.click("I agree")
    tab.click("Your record")
    expect tab.is_visible("Asked about: 7. Ads; Your photos (removed).")
  })
}

test "a new clause comes with the new definition that gives it its meaning" {
  play(() => {
    (lee, ann) = (lawyer_with_edition(), agreed("ann"))
    add_item(lee, :clause, "Exit", "You pay the Levy.")
    add_item(lee, :definition, "Levy", "means $5,000.")
    mark_as(lee, "Levy", :substantial)
    explain_change(lee, "Levy", "Leaving now costs money.")
    publish_draft(lee)
    expect ann.open_tab("/").texts(css(".why, .note, .current .legal")) == [
      "“Levy” means $5,000.",
      "This clause was added in edition 2.",
      "This clause uses “Levy”, which was first defined in edition 2.",
      "In our words: Leaving now costs money.",
      "8. Exit You pay the Levy.",
    ]
  })
}

test "a customer is told of a term that was defined and then dropped, while they were away" {
  play(() => {
    (lee, ann) = (lawyer_with_edition(), agreed("ann"))
    add_item(lee, :definition, "Ireland", "means Dublin.")
    mark_as(lee, "Ireland", :substantial)
    publish_draft(lee)
    remove_item(lee, "Ireland")
    mark_as(lee, "Ireland", :substantial)
    publish_draft(lee)
    expect ann.open_tab("/").texts(css(".due h2, .why")) == [
      "7. Disputes",
      "This clause used “Ireland”, which was first defined in edition 2.",
      "This clause used “Ireland”, which was removed in edition 3.",
    ]
  })
}

test "a consent whose reply is lost is recorded once" {
  play(() => {
    (_, tab) = (lawyer_with_edition(), joined("ann").open_tab("/"))
    tab.set_network(:lost_reply(1))
    tab.click("I agree")
    wait(1m)
    expect tab.is_visible("You're up to date") and stored_rows("consents").size == 1
  })
}

test "after a renumbering, a customer is up to date, and can read what they agreed to" {
  play(() => {
    (lee, ann) = (lawyer_with_edition(), agreed("ann"))
    move_before(lee, "Privacy", "Who may join")
    publish_draft(lee)
    tab = ann.open_tab("/")
    expect tab.is_visible("You're up to date") and not tab.is_visible("I agree")
    tab.click("Read what you agreed to")
    expect tab.address() == "/editions/1"
    expect lee.open_tab("/").address() == "/draft"
  })
}

test "a definition that's removed and written afresh is shown beside what was accepted" {
  play(() => {
    (lee, ann) = (lawyer_with_edition(), agreed("ann"))
    remove_item(lee, "Fee")
    add_item(lee, :definition, "Fee", "means $9.")
    mark_all(lee, :substantial)
    publish_draft(lee)
    expect ann.open_tab("/").texts(css(".why, .accepted .legal")) == [
      "“Fee” means the monthly price that was shown when you chose your plan.",
      "This clause uses “Fee”, which changed substantially in edition 2.",
      "3. Paying {item_titled(lee, "Paying").wording.text}",
    ]
  })
}

test "a reference that leads to another clause is shown as changed, though it has the same number" {
  play(() => {
    (lee, ann) = (lawyer_with_edition(), agreed("ann"))
    sharing = item_titled(lee, "Sharing").wording.text
    amend(lee, "Sharing", :substantial, sharing.replace("[[Privacy]]", "[[Paying]]"))
    move_before(lee, "Privacy", "Paying")
    expect lee.open_tab("/draft/publish").texts(css("del, ins")) == ["Privacy", "Paying"]
    publish_draft(lee)
    tab = ann.open_tab("/")
    expect tab.texts(css("del, ins")) == ["Privacy", "Paying"]
    expect tab.has_text(css(".current"), "in clause 4 [Paying].")
  })
}

test "the bar leads from a customer's record back to their terms" {
  play(() => {
    tab = joined("ann").open_tab("/record")
    tab.click("Your terms")
    expect tab.address() == "/" and tab.has_text(css("main"), "nothing to agree to")
  })
}
