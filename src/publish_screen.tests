import test_tabs { BrowserTab, css }
import server/scenarios { TestClient }
import ./account { let_sessions_end, sign_in_by_form, signed_in }
import ./drafting
import ./editions
import ./main { play }
import ./scenes {
  add_item, amend, lawyer_with, lawyer_with_edition, lawyer_with_example, move_before,
  press_publish, press_undo, publish_draft, remove_item, rename, rewrite, undo_change,
}

with scenarios, test_tabs

test "a lawyer sees how far each change reaches, marks it and publishes" {
  play(() => {
    lee = lawyer_with_edition()
    rewrite(lee, "Usage Data", "means where you are.")
    rewrite(lee, "Disputes", "Irish law applies.")
    move_before(lee, "Privacy", "Paying")
    tab = lee.open_tab("/draft")
    tab.click("Review 2 changes")
    expect tab.texts(css(".change h2, .reach"))
      == ["“Usage Data”", "Reaches clauses 3, 5, and 6", "7. Disputes"]
    expect tab.texts(css(".renumbering .badge")) == ["Privacy: 4 → 3", "Paying: 3 → 4"]

    tab.click("Mark Usage Data substantial")
    expect tab.is_disabled(css("button", text: "Publish edition 2"))
    tab.click("Mark Disputes minor")
    tab.click("Explain Usage Data")
    tab.type("In plain words", "We now record your location.")
    tab.click("Save")
    expect tab.texts(css("[aria-pressed=true], blockquote"))
      == ["We now record your location.", "Substantial", "Minor"]

    press_publish(tab)
    expect tab.address() == "/editions" and tab.is_visible("We collect more.")
  })
}

test "a removed definition reaches the clauses that used it, and can be put back" {
  play(() => {
    tab = lawyer_with_edition().open_tab("/draft")
    tab.click("Remove Personal Data")
    expect tab.has_text(css("dialog"), "It's used by clauses 4, 5, and 6")
    tab.click("Remove")
    tab.click("Review 1 change")
    expect tab.texts(css(".reach")) == ["Reaches clauses 4, 5, and 6"]
    press_undo(tab, "Personal Data")
    expect tab.is_visible("Nothing has changed since the last edition.")
  })
}

test "Publish is stopped if a colleague has changed the draft meanwhile" {
  play(() => {
    lee = lawyer_with_edition()
    amend(lee, "Fee", :substantial, "means $9.")
    tab = lee.open_tab("/draft/publish")
    amend(signed_in("admin"), "Fee", :substantial, "means $90.")
    test_tabs.wait(each(0s, 10s))  // The page may or may not have heard of it.
    press_publish(tab)
    expect tab.address() == "/draft/publish" and tab.has_text(css("body"), "has changed since")
    expect_published(tab)
  })
}

test "from the second edition on, the form takes a notice period, and refuses a wrong one" {
  play(() => {
    lee = lawyer_with_example()
    tab = lee.open_tab("/draft/publish")
    expect not tab.is_visible("Notice period in days")
    publish_draft(lee)
    amend(lee, "Fee", :substantial, "means $9.")
    tab.reload()
    expect tab.value("Notice period in days") == "30"
    tab.type("Summary for customers", "A new price.")
    for days in ["9", "366", "12.5", ""] {
      tab.type("Notice period in days", days)
      tab.click(css("button", text: "Publish edition 2"))
      expect tab.count(css("dialog, [name=notice_days]:not([aria-invalid=true])")) == 0
    }

    tab.type("Notice period in days", "10")
    press_publish(tab)
    expect tab.address() == "/editions"
  })
}

// ## Coming back to the screen

// Lee has reworded "Fee", and has the publishing screen open in this tab.
fn reviewing_fee() -> BrowserTab {
  lee = lawyer_with_edition()
  amend(lee, "Fee", :substantial, "means $9.")
  lee.open_tab("/draft/publish")
}

fn colleague_rewords(text: Str) { amend(signed_in("admin"), "Disputes", :minor, text) }

fn edition_count() -> Int { signed_in("admin").send(Server.editions.list()).size }

fn expect_stop(tab: BrowserTab) {
  press_publish(tab)
  expect edition_count() == 1 and tab.has_text(css("body"), "The draft has changed")
}

fn expect_published(tab: BrowserTab) {
  press_publish(tab)
  expect edition_count() == 2
}

test "after a preview, Publish is stopped just if a colleague has changed the draft meanwhile" {
  play(() => {
    (tab, is_changed) = (reviewing_fee(), each(true, false))
    tab.click("1 clause")
    if is_changed { colleague_rewords("Irish law applies.") }
    test_tabs.wait(each(10s, 0s))  // The page may or may not have heard of it.
    if each(true, false) { tab.back() } else { tab.click("Back to publishing") }
    if is_changed { expect_stop(tab) }
    expect_published(tab)
    text = signed_in("admin").send(Server.editions.whole(2)).text
    expect text.contains("means $9.") and text.contains("Irish law applies.") == is_changed
  })
}

test "after signing in again, Publish is stopped if a colleague has changed the draft" {
  play(() => {
    tab = reviewing_fee()
    let_sessions_end()
    if each(false, true) { tab.reload() }
    colleague_rewords("Irish law applies.")
    sign_in_by_form(tab, "lee", "a-password")
    expect_stop(tab)
    expect_published(tab)
  })
}

test "a lawyer's own change doesn't stop them, even if they leave before it's answered" {
  play(() => {
    tab = reviewing_fee()
    tab.set_network(each(:ok, :late_reply(1s), :lost_reply(1)))
    tab.click("Mark Fee minor")
    tab.click(css(".audiences a"))
    test_tabs.wait(10s)
    tab.click("Back to publishing")
    expect_published(tab)
  })
}

test "reloading the screen is a fresh look, until the lawyer has been away from it" {
  play(() => {
    (tab, has_left) = (reviewing_fee(), each(false, true))
    if has_left { tab.click("1 clause") }
    colleague_rewords("Irish law applies.")
    if has_left { tab.back() }
    tab.reload()
    if has_left { expect_stop(tab) }
    expect_published(tab)
  })
}

test "opening the screen from the draft is a fresh look" {
  play(() => {
    tab = reviewing_fee()
    tab.click("1 clause")
    tab.click("Draft")
    colleague_rewords("Irish law applies.")
    test_tabs.wait(10s)
    tab.click("Review 2 changes")
    expect_published(tab)
  })
}

type Trip = stay | preview | preview_and_back | reloaded_preview | editions | sign_in | draft
type Work = rewords | moves | rewords_and_undoes

// The lawyer makes a trip, while a colleague may work on the draft. Then they may change a mark.
data Turn { trip: Trip, meanwhile: Work?, marks_fee: Bool }

type Turns = List<Turn> where 1 <= it.size <= 4

fn make_trip(tab: BrowserTab, trip: Trip, meanwhile: fn()) {
  match trip {
    :preview | :preview_and_back | :reloaded_preview => tab.click(css(".audiences a"))
    :editions => tab.click("Editions")
    :sign_in => let_sessions_end()
    :draft => tab.click("Back to the draft")
    :stay => {}
  }

  meanwhile()
  test_tabs.wait(10s)
  if trip == :reloaded_preview { tab.reload() }
  match trip {
    :preview | :reloaded_preview => tab.click("Back to publishing")
    :preview_and_back | :editions => tab.back()
    :sign_in => sign_in_by_form(tab, "lee", "a-password")
    :draft => tab.click(css("main a.primary"))
    :stay => {}
  }
}

fn colleague_does(work: Work, turn: Int) {
  admin = signed_in("admin")
  match work {
    :rewords => colleague_rewords("Law {turn} applies.")
    :moves => {
      first = admin.send(Server.drafting.workspace()).clauses[0].item.id
      admin.send(Server.drafting.move(first, none))
    }
    :rewords_and_undoes => {
      rewrite(admin, "Leaving", "Never.")
      test_tabs.wait(10s)
      undo_change(admin, "Leaving")
    }
  }
}

test "Publish is stopped just if a colleague's work has come since the lawyer's fresh look" (
  turns: Turns,
) {
  set_time_limit(5m)
  play(() => {
    tab = reviewing_fee()
    var has_changed = false
    for index, turn in turns {
      make_trip(tab, turn.trip, () => {
        if turn.meanwhile is some(work) { colleague_does(work, index) }
      })

      // A change that came and went while they were away was never on their screen.
      is_unseen = turn.meanwhile == :rewords_and_undoes and turn.trip != :stay
      if turn.meanwhile is not none and not is_unseen { has_changed = true }
      if turn.trip == :draft { has_changed = false }
      if turn.marks_fee {
        tab.click(css("[aria-pressed=false][aria-label^='Mark Fee']"))
      }
    }

    if has_changed { expect_stop(tab) }
    expect_published(tab)
  })
}

// ## Changes that reach no clause

const go_ahead = "Publish anyway"

// Both definitions have been reworded since edition 1, and marked substantial.
fn lawyer_with_unreached() -> TestClient {
  lee = lawyer_with(["Service(s)", "Fee"], ["You pay the Fee for the Services."])
  publish_draft(lee)
  for name in ["Service(s)", "Fee"] { amend(lee, name, :substantial, "means more.") }
  lee
}

fn is_held_back(tab: BrowserTab) -> Bool {
  tab.is_disabled(css("button", text: "Publish edition 2"))
}

test "a substantial change that reaches no clause is named, and waits for a tick" {
  play(() => {
    tab = lawyer_with_unreached().open_tab("/draft/publish")
    expect tab.texts(css(".unreached li")) == ["“Service(s)”"]
    expect tab.has_text(css(".unreached"), "may be spelled differently in the text")
    expect is_held_back(tab)
    tab.click(go_ahead)
    press_publish(tab)
    expect tab.address() == "/editions"
  })
}

test "there's no box for a minor change, or in a first edition" {
  play(() => {
    lee = lawyer_with(["Service(s)"], ["You may use the Services."])
    expect lee.open_tab("/draft/publish").count(css("[type=checkbox]")) == 0
    publish_draft(lee)
    amend(lee, "Service(s)", :substantial, "means more.")
    tab = lee.open_tab("/draft/publish")
    tab.click(go_ahead)
    tab.click("Mark Service(s) minor")
    expect tab.count(css(".unreached, [type=checkbox]")) == 0
    press_publish(tab)
    expect tab.address() == "/editions"
  })
}

test "the tick lapses when the list changes, even back again, and not when something else does" {
  play(() => {
    lee = lawyer_with_unreached()
    tab = lee.open_tab("/draft/publish")
    tab.type("Summary for customers", "More.")
    tab.click(go_ahead)
    tab.click("Mark Fee minor")
    expect tab.is_checked(go_ahead) and not is_held_back(tab)

    for weight in ["minor", "substantial"] { tab.click("Mark Service(s) {weight}") }
    expect not tab.is_checked(go_ahead) and is_held_back(tab)

    // A colleague's edit leaves the other definition unused too.
    tab.click("Mark Fee substantial")
    tab.click(go_ahead)
    amend(signed_in("admin"), "A", :minor, "You pay for the Services.")
    test_tabs.wait(10s)
    expect tab.texts(css(".unreached li")) == ["“Fee”", "“Service(s)”"]
    expect not tab.is_checked(go_ahead) and is_held_back(tab)
    expect tab.value("Summary for customers") == "More."

    tab.click(go_ahead)
    tab.reload()
    expect not tab.is_checked(go_ahead) and is_held_back(tab)
  })
}

// ## Putting back clauses that refer to each other

test "Undo on any clause of a removed circle puts them all back, and says so" {
  play(() => {
    (lee, has_three) = (lawyer_with_example(), each(false, true))
    next = if has_three { "Leaving" } else { "Sharing" }
    rewrite(lee, "Privacy", "We use your Personal Data, and share it only as [[{next}]] says.")
    if has_three {
      rewrite(lee, "Leaving", "You may leave, and [[Sharing]] then ends.")
    }

    publish_draft(lee)
    published = lee.send(Server.drafting.workspace()).document

    rewrite(lee, "Privacy", "We use your Personal Data.")
    circle: List<Text> = if has_three {
      ["Leaving", "Sharing", "Privacy"]
    } else {
      ["Sharing", "Privacy"]
    }

    for title in circle { remove_item(lee, title) }
    tab = lee.open_tab("/draft/publish")
    press_undo(tab, circle[each(0..circle.size)])

    expect lee.send(Server.drafting.workspace()).document == published
    expect tab.is_visible("No wording has changed.")
    names = if has_three {
      "“Privacy”, “Sharing”, and “Leaving”"
    } else {
      "“Privacy” and “Sharing”"
    }

    expect tab.has_text(
      css(".toast"),
      "{names} have been put back, since they refer to each other.",
    )
  })
}

test "a removed clause that only refers to another still waits for that, which comes back alone" {
  play(() => {
    lee = lawyer_with_edition()
    for title in ["Sharing", "Privacy"] { remove_item(lee, title) }
    tab = lee.open_tab("/draft/publish")
    press_undo(tab, "Sharing")
    expect tab.has_text(css("body"), "This refers to “Privacy”. Put that back first.")
    press_undo(tab, "Privacy")
    expect tab.texts(css(".change h2, .toast")) == ["5. Sharing"]
  })
}

test "a removed clause stays away while another has its heading, whatever the capitals" {
  play(() => {
    lee = lawyer_with_edition()
    remove_item(lee, "Disputes")
    add_item(lee, :clause, "DISPUTES", "Sue us.")
    expect undo_change(lee, "Disputes") fails e
      and e.message == "Another clause is already called “Disputes”."
    rename(lee, "DISPUTES", "Courts")
    press_undo(lee.open_tab("/draft/publish"), "Disputes")
    expect lee.open_tab("/draft").texts(css(".clauses h3"))[6..] == ["7. Disputes", "8. Courts"]
  })
}
