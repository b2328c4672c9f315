// Scenes in which a lawyer presses Undo. undoing.tests tries it on a draft by itself.
import test_tabs { css }
import server/scenarios
import ./drafting
import ./main { play }
import ./publishing
import ./scenes {
  add_item, item_titled, lawyer_with, lawyer_with_edition, lawyer_with_example, press_undo,
  publish_draft, remove_item, rename, rewrite, undo_change,
}

with scenarios, test_tabs

// ## Undoing a removal

test "a removed definition reaches the clauses that used it, and can be put back" {
  play(() => {
    tab = lawyer_with_edition().open_tab("/draft")
    tab.click("Remove Personal Data")
    expect tab.has_text(css("dialog"), "It's used by clauses 4, 5, and 6")
    tab.click("Remove")
    tab.click("Review 1 change")
    expect tab.texts(css(".reach")) == ["Reaches clauses 4, 5, and 6"]
    press_undo(tab, "Personal Data")
    expect tab.is_visible("Nothing has changed since the last edition.")
  })
}

test "Undo on any clause of a removed circle puts them all back, and says so" {
  play(() => {
    (lee, has_three) = (lawyer_with_example(), each(false, true))
    next = if has_three { "Leaving" } else { "Sharing" }
    rewrite(lee, "Privacy", "We use your Personal Data, and share it only as [[{next}]] says.")
    if has_three {
      rewrite(lee, "Leaving", "You may leave, and [[Sharing]] then ends.")
    }

    publish_draft(lee)
    published = lee.send(Server.drafting.workspace()).document

    rewrite(lee, "Privacy", "We use your Personal Data.")
    circle: List<Text> = if has_three {
      ["Leaving", "Sharing", "Privacy"]
    } else {
      ["Sharing", "Privacy"]
    }

    for title in circle { remove_item(lee, title) }
    tab = lee.open_tab("/draft/publish")
    press_undo(tab, circle[each(0..circle.size)])

    expect lee.send(Server.drafting.workspace()).document == published
    expect tab.is_visible("No wording has changed.")
    names = if has_three {
      "“Privacy”, “Sharing”, and “Leaving”"
    } else {
      "“Privacy” and “Sharing”"
    }

    expect tab.has_text(
      css(".toast"),
      "{names} have been put back, since they refer to each other.",
    )
  })
}

test "a removed clause that only refers to another still waits for that, which comes back alone" {
  play(() => {
    lee = lawyer_with_edition()
    for title in ["Sharing", "Privacy"] { remove_item(lee, title) }
    tab = lee.open_tab("/draft/publish")
    press_undo(tab, "Sharing")
    expect tab.has_text(css("body"), "This refers to “Privacy”. Put that back first.")
    press_undo(tab, "Privacy")
    expect tab.texts(css(".change h2, .toast")) == ["5. Sharing"]
  })
}

test "a removed clause stays away while another has its heading, whatever the capitals" {
  play(() => {
    lee = lawyer_with_edition()
    remove_item(lee, "Disputes")
    add_item(lee, :clause, "DISPUTES", "Sue us.")
    expect undo_change(lee, "Disputes") fails e
      and e.message == "Another clause is already called “Disputes”."
    rename(lee, "DISPUTES", "Courts")
    press_undo(lee.open_tab("/draft/publish"), "Disputes")
    expect lee.open_tab("/draft").texts(css(".clauses h3"))[6..] == ["7. Disputes", "8. Courts"]
  })
}

// ## Undoing a renaming

const paying = "You pay the Subscription Fees."

test "undoing a renaming leaves the clauses as they were published" {
  play(() => {
    lee = lawyer_with(["Fee"], [paying, "The Fee is due monthly."])
    publish_draft(lee)
    rename(lee, "Fee", "Subscription Fee")
    tab = lee.open_tab("/draft/publish")
    press_undo(tab, "Subscription Fee")
    expect lee.open_tab("/draft").texts(css(".clauses .legal, .entry .badge"))
      == [paying, "The Fee is due monthly."]
  })
}

test "undoing gives back the published words, even after a second renaming" {
  play(() => {
    lee = lawyer_with(["Fee"], [paying])
    publish_draft(lee)
    rename(lee, "Fee", "Subscription Fee")
    rename(lee, "Subscription Fee", "Subscription Charge")
    undo_change(lee, "Subscription Charge")
    expect item_titled(lee, "A").wording.text == paying
  })
}

test "Undo is refused while it would hand a clause's mention to another term" {
  play(() => {
    lee = lawyer_with(["Term", "Terms"], ["This lasts for the Term."])
    publish_draft(lee)
    rename(lee, "Term", "Period")
    add_item(lee, :clause, "Renewal", "We bill for all Periods.")

    before = lee.send(Server.drafting.workspace())
    tab = lee.open_tab("/draft/publish")
    press_undo(tab, "Period")
    expect lee.send(Server.drafting.workspace()) == before
    expect tab.is_visible(
      "In 2. Renewal, the name “Term” would be taken for another term. Reword that first."
    )

    rewrite(lee, "Renewal", "We bill for each Period.")
    undo_change(lee, "Period")
    expect lee.open_tab("/draft").texts(css(".clauses .legal"))
      == ["This lasts for the Term.", "We bill for each Term."]
  })
}

test "Undo is refused if it would rewrite words that another name shares" {
  play(() => {
    lee = lawyer_with(["Annual Subscription", "Fee"], ["The Fee."])
    publish_draft(lee)
    rename(lee, "Fee", "Subscription Fee")
    rewrite(lee, "A", "The Annual Subscription Fee.")
    expect undo_change(lee, "Subscription Fee") fails e
      and e.message.starts_with("In 1. A, the name “Fee” would replace")
  })
}

test "a clause isn't put back if a renaming since would hand its mention to another term" {
  play(() => {
    lee = lawyer_with(["Period", "Terms"], ["We bill for all Periods."])
    publish_draft(lee)
    rewrite(lee, "A", "We bill.")
    rename(lee, "Period", "Term")
    expect undo_change(lee, "A") fails e
      and e.message
        == "In 1. A, the name “Term” would be taken for another term. Undo that renaming first."
    for title in ["Term", "A"] { undo_change(lee, title) }
    expect lee.send(Server.publishing.plan()).changes.is_empty()
  })
}
