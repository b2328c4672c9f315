// A lawyer's press of Publish never publishes a change that came after they looked.
import test_tabs { BrowserTab, css }
import server/scenarios
import ./account { let_sessions_end, sign_in_by_form, signed_in }
import ./drafting
import ./editions
import ./main { play }
import ./scenes { amend, lawyer_with_edition, press_publish, rewrite, undo_change }

with scenarios, test_tabs

// Lee has reworded "Fee", and has the publishing screen open in this tab.
fn reviewing_fee() -> BrowserTab {
  lee = lawyer_with_edition()
  amend(lee, "Fee", :substantial, "means $9.")
  lee.open_tab("/draft/publish")
}

fn colleague_rewords(text: Str) { amend(signed_in("admin"), "Disputes", :minor, text) }

fn edition_count() -> Int { signed_in("admin").send(Server.editions.list()).size }

fn expect_stop(tab: BrowserTab) {
  press_publish(tab)
  expect edition_count() == 1 and tab.has_text(css("body"), "The draft has changed")
}

fn expect_published(tab: BrowserTab) {
  press_publish(tab)
  expect edition_count() == 2
}

test "Publish is stopped if a colleague has changed the draft meanwhile" {
  play(() => {
    lee = lawyer_with_edition()
    amend(lee, "Fee", :substantial, "means $9.")
    tab = lee.open_tab("/draft/publish")
    amend(signed_in("admin"), "Fee", :substantial, "means $90.")
    test_tabs.wait(each(0s, 10s))  // The page may or may not have heard of it.
    press_publish(tab)
    expect tab.address() == "/draft/publish" and tab.has_text(css("body"), "has changed since")
    expect_published(tab)
  })
}

test "after a preview, Publish is stopped just if a colleague has changed the draft meanwhile" {
  play(() => {
    (tab, is_changed) = (reviewing_fee(), each(true, false))
    tab.click("1 clause")
    if is_changed { colleague_rewords("Irish law applies.") }
    test_tabs.wait(each(10s, 0s))  // The page may or may not have heard of it.
    if each(true, false) { tab.back() } else { tab.click("Back to publishing") }
    if is_changed { expect_stop(tab) }
    expect_published(tab)
    text = signed_in("admin").send(Server.editions.whole(2)).text
    expect text.contains("means $9.") and text.contains("Irish law applies.") == is_changed
  })
}

test "after signing in again, Publish is stopped if a colleague has changed the draft" {
  play(() => {
    tab = reviewing_fee()
    let_sessions_end()
    if each(false, true) { tab.reload() }
    colleague_rewords("Irish law applies.")
    sign_in_by_form(tab, "lee", "a-password")
    expect_stop(tab)
    expect_published(tab)
  })
}

test "a lawyer's own change doesn't stop them, even if they leave before it's answered" {
  play(() => {
    tab = reviewing_fee()
    tab.set_network(each(:ok, :late_reply(1s), :lost_reply(1)))
    tab.click("Mark Fee minor")
    tab.click(css(".audiences a"))
    test_tabs.wait(10s)
    tab.click("Back to publishing")
    expect_published(tab)
  })
}

test "reloading the screen is a fresh look, until the lawyer has been away from it" {
  play(() => {
    (tab, has_left) = (reviewing_fee(), each(false, true))
    if has_left { tab.click("1 clause") }
    colleague_rewords("Irish law applies.")
    if has_left { tab.back() }
    tab.reload()
    if has_left { expect_stop(tab) }
    expect_published(tab)
  })
}

test "opening the screen from the draft is a fresh look" {
  play(() => {
    tab = reviewing_fee()
    tab.click("1 clause")
    tab.click("Draft")
    colleague_rewords("Irish law applies.")
    test_tabs.wait(10s)
    tab.click("Review 2 changes")
    expect_published(tab)
  })
}

// ## Any way of coming and going

type Trip = stay | preview | preview_and_back | reloaded_preview | editions | sign_in | draft
type Work = rewords | moves | rewords_and_undoes

// The lawyer makes a trip, while a colleague may work on the draft. Then they may change a mark.
data Turn { trip: Trip, meanwhile: Work?, marks_fee: Bool }

type Turns = List<Turn> where 1 <= it.size <= 4

fn make_trip(tab: BrowserTab, trip: Trip, meanwhile: fn()) {
  match trip {
    :preview | :preview_and_back | :reloaded_preview => tab.click(css(".audiences a"))
    :editions => tab.click("Editions")
    :sign_in => let_sessions_end()
    :draft => tab.click("Back to the draft")
    :stay => {}
  }

  meanwhile()
  test_tabs.wait(10s)
  if trip == :reloaded_preview { tab.reload() }
  match trip {
    :preview | :reloaded_preview => tab.click("Back to publishing")
    :preview_and_back | :editions => tab.back()
    :sign_in => sign_in_by_form(tab, "lee", "a-password")
    :draft => tab.click(css("main a.primary"))
    :stay => {}
  }
}

fn colleague_does(work: Work, turn: Int) {
  admin = signed_in("admin")
  match work {
    :rewords => colleague_rewords("Law {turn} applies.")
    :moves => {
      first = admin.send(Server.drafting.workspace()).clauses[0].item.id
      admin.send(Server.drafting.move(first, none))
    }
    :rewords_and_undoes => {
      rewrite(admin, "Leaving", "Never.")
      test_tabs.wait(10s)
      undo_change(admin, "Leaving")
    }
  }
}

test "Publish is stopped just if a colleague's work has come since the lawyer's fresh look" (
  turns: Turns,
) {
  set_time_limit(5m)
  play(() => {
    tab = reviewing_fee()
    var has_changed = false
    for index, turn in turns {
      make_trip(tab, turn.trip, () => {
        if turn.meanwhile is some(work) { colleague_does(work, index) }
      })

      // A change that came and went while they were away was never on their screen.
      is_unseen = turn.meanwhile == :rewords_and_undoes and turn.trip != :stay
      if turn.meanwhile is not none and not is_unseen { has_changed = true }
      if turn.trip == :draft { has_changed = false }
      if turn.marks_fee {
        tab.click(css("[aria-pressed=false][aria-label^='Mark Fee']"))
      }
    }

    if has_changed { expect_stop(tab) }
    expect_published(tab)
  })
}
