// A customer's press never answers an edition that replaced the one that they were reading.
import test_tabs { BrowserTab, css, wait }
import server/scenarios { stored_rows }
import ./account { joined, let_sessions_end, sign_in_by_form, signed_in }
import ./consenting
import ./declining
import ./main { play }
import ./scenes {
  agree_to_latest, agreed, amend, change_fee, change_usage_data, decline_latest,
  lawyer_with_edition, press_decline, publish_draft, standing_of, tidy_disputes, two_customers,
}

with scenarios, test_tabs

// Ann has agreed to edition 1, and this tab shows her edition 2.
fn reading_edition_2() -> BrowserTab {
  (_, ann) = (lawyer_with_edition(), agreed("ann"))
  change_usage_data(signed_in("admin"), to: "your browser")
  ann.open_tab("/")
}

type Answer = agree | decline

fn press(tab: BrowserTab, answer: Answer) {
  if answer == :agree { tab.click("I agree") } else { press_decline(tab) }
}

// The editions that they've given that answer to, newest first.
fn recorded(name: Str, answer: Answer) -> List<Int> {
  match answer {
    :agree => signed_in(name).send(Server.consenting.record()).map(it => it.edition)
    :decline => signed_in(name).send(Server.declining.record()).map(it => it.edition)
  }
}

fn is_told(tab: BrowserTab) -> Bool { tab.has_text(css("body"), "terms have changed") }

fn expect_one_press(tab: BrowserTab, name: Str, answer: Answer, edition: Int) {
  earlier = recorded(name, answer)
  press(tab, answer)
  expect recorded(name, answer) == [edition] + earlier and not is_told(tab)
}

fn expect_stop(tab: BrowserTab, name: Str, answer: Answer) {
  earlier = recorded(name, answer)
  press(tab, answer)
  expect recorded(name, answer) == earlier and is_told(tab)
}

// ## Staying on the screen

test "an edition that's published while a customer reads isn't accepted by their press" {
  play(() => {
    (lee, ann) =
      (lawyer_with_edition(), if each(true, false) { agreed("ann") } else { joined("ann") })
    amend(lee, "Fee", :substantial, "means $9.")
    publish_draft(lee)
    (tab, recorded) = (ann.open_tab("/"), stored_rows("consents"))
    amend(lee, "Fee", :substantial, "means $90.")
    publish_draft(lee)
    wait(each(0s, 10s))  // The page may or may not have heard of it.

    tab.click("I agree")
    expect tab.has_text(css("body"), "changed since") and stored_rows("consents") == recorded
    expect tab.has_text(css("main"), "$90")
    tab.click("I agree")
    expect tab.is_visible("You agreed to edition 3 on Mar 1, 2027.")
  })
}

test "an edition that's published while a customer reads isn't declined by their press" {
  play(() => {
    (lee, _, bo) = two_customers()
    change_usage_data(lee)
    (tab, is_confirming) = (bo.open_tab("/"), each(true, false))
    if is_confirming { tab.click("Decline") }
    change_fee(lee)
    wait(each(0s, 10s))  // The page may or may not have heard of it.
    if is_confirming { tab.click("Yes, decline") } else { press_decline(tab) }
    expect tab.has_text(css("body"), "changed since") and stored_rows("declines") == []
    expect tab.count(css("dialog")) == 0 and tab.has_text(css("main"), "$9")
    press_decline(tab)
    expect bo.send(Server.declining.record()).map(it => it.edition) == [3]
  })
}

test "after their decline, a newer edition stops a press only while they stay on the screen" {
  play(() => {
    tab = reading_edition_2()
    expect_one_press(tab, "ann", :decline, 2)
    change_usage_data(signed_in("admin"), to: "your exact location")
    wait(10s)
    if each(true, false) { tab.reload() } else { expect_stop(tab, "ann", :agree) }
    expect_one_press(tab, "ann", :agree, 3)
  })
}

// ## Leaving it and coming back

test "after Back, a press is stopped if an edition came meanwhile, and its change is in view" {
  set_time_limit(2m)
  play(() => {
    (tab, answer) = (reading_edition_2(), each(Answer.agree, Answer.decline))
    (width, height) = each((1280, 720), (390, 800))
    tab.resize(width, height)
    tab.click("all the differences")
    change_usage_data(signed_in("admin"), to: "your device and your exact location")
    wait(each(10s, 0s))  // The page may or may not have heard of it.
    tab.back()
    expect_stop(tab, "ann", answer)
    for target in [css("[role=alert]"), css(".definitions .current .legal")] {
      box = tab.bounding_box(target)
      expect 0.0 <= box.y and box.y + box.height <= F64(height)
    }

    expect tab.has_text(css(".definitions .current"), "exact location")
    expect_one_press(tab, "ann", answer, 3)
  })
}

test "a press is stopped after Back, though they've given that answer on another device" {
  play(() => {
    (tab, answer) = (reading_edition_2(), each(Answer.agree, Answer.decline))
    (admin, elsewhere) = (signed_in("admin"), signed_in("ann"))
    tab.click("all the differences")
    if answer == :agree { agree_to_latest(elsewhere) } else { decline_latest(elsewhere) }
    change_fee(admin)
    tab.back()
    expect_stop(tab, "ann", answer)
    (warning, due_count) = match answer {
      :agree => ("You've agreed to edition 2, but the terms have changed since.", 1)
      :decline => ("The terms have changed since you saw them, so nothing was recorded.", 4)
    }

    expect tab.texts(css("#replaced")) == ["{warning} Please read the new edition."]
    expect tab.count(css(".due")) == due_count
    expect_one_press(tab, "ann", answer, 3)
    expect recorded("ann", answer) == if answer == :agree { [3, 2, 1] } else { [3, 2] }
  })
}

test "a new customer's press is stopped after they come back from the edition that they read" {
  play(() => {
    (_, tab) = (lawyer_with_edition(), joined("bo").open_tab("/"))
    tab.click("edition 1")
    change_usage_data(signed_in("admin"), to: "your browser")
    tab.back()
    expect_stop(tab, "bo", :agree)
    expect_one_press(tab, "bo", :agree, 2)
  })
}

test "a press is stopped after a reload, even a second one" {
  play(() => {
    tab = reading_edition_2()
    change_usage_data(signed_in("admin"), to: "your exact location")
    for _ in 0..each(1, 2) { tab.reload() }
    expect_stop(tab, "ann", :agree)
    expect_one_press(tab, "ann", :agree, 3)
  })
}

test "a press is stopped after a reload, even if the new edition has only minor changes" {
  play(() => {
    tab = reading_edition_2()
    tidy_disputes(signed_in("admin"))
    tab.reload()
    expect_stop(tab, "ann", :agree)
    expect_one_press(tab, "ann", :agree, 3)
  })
}

type Absence = session_ends | session_ends_and_page_reloads | signs_out

test "a press is stopped after signing in again" {
  play(() => {
    (tab, absence) = (reading_edition_2(), Absence.all[each(0..3)])
    if absence == :signs_out { tab.click("Sign out") } else { let_sessions_end() }
    if absence == :session_ends_and_page_reloads { tab.reload() }
    change_usage_data(signed_in("admin"), to: "your exact location")
    sign_in_by_form(tab, "ann", "a-password")
    expect_stop(tab, "ann", :agree)
    expect_one_press(tab, "ann", :agree, 3)
  })
}

test "a press is stopped after a link, even if the browser will store nothing" {
  play(() => {
    tab = reading_edition_2()
    tab.set_storage_full(true)
    change_usage_data(signed_in("admin"), to: "your exact location")
    expect_stop(tab, "ann", :agree)
    tab.click("Your record")
    change_usage_data(signed_in("admin"), to: "your contacts")
    tab.click("Your terms")
    expect_stop(tab, "ann", :agree)
    expect_one_press(tab, "ann", :agree, 4)
  })
}

// ## When a reply is lost

test "a second press doesn't accept an edition that came with the answer to the first" {
  play(() => {
    (lee, ann) = (lawyer_with_edition(), agreed("ann"))
    amend(lee, "Fee", :substantial, "means $9.")
    publish_draft(lee)
    amend(lee, "Fee", :substantial, "means $90.")
    tab = ann.open_tab("/")
    tab.set_network(:lost_reply(1))
    tab.click("I agree")
    publish_draft(lee)
    wait(10s)

    tab.click("I agree")
    expect standing_of(ann).review.accepted == 2 and tab.has_text(css("body"), "changed since")
    tab.click("I agree")
    expect tab.is_visible("You agreed to edition 3 on Mar 1, 2027.")
  })
}

test "neither button decides on an edition that came with the answer to either" {
  set_time_limit(2m)
  play(() => {
    (lee, _, bo) = two_customers()
    change_usage_data(lee)
    amend(lee, "Fee", :substantial, "means $9.")
    tab = bo.open_tab("/")
    tab.set_network(:lost_reply(1))
    if each(true, false) { press_decline(tab) } else { tab.click("I agree") }
    publish_draft(lee)
    wait(10s)

    recorded = (stored_rows("consents"), stored_rows("declines"))
    if each(true, false) { press_decline(tab) } else { tab.click("I agree") }
    expect (stored_rows("consents"), stored_rows("declines")) == recorded
    expect tab.has_text(css("body"), "changed since")
    tab.click("I agree")
    expect tab.is_visible("You agreed to edition 3 on Mar 1, 2027.")
  })
}

test "a customer who keeps pressing is told of a new edition before they're bound by it" {
  set_time_limit(5m)
  play(() => {
    (lee, ann) =
      (lawyer_with_edition(), if each(true, false) { agreed("ann") } else { joined("ann") })
    amend(lee, "Fee", :substantial, "means $9.")
    publish_draft(lee)
    amend(lee, "Fee", :substantial, "means $90.")
    tab = ann.open_tab("/")
    tab.set_network(each(:lost_reply(99), :late_request(5s), :offline))
    tab.click("I agree")
    if each(true, false) { agree_to_latest(ann) }  // on another device
    publish_draft(lee)
    wait(each(0s, 1m))  // The page may have given up, without knowing whether it was recorded.
    tab.set_network(:ok)
    wait(20s)

    var was_told = false
    for _ in 0..3 {
      was_told = was_told or tab.has_text(css("body"), "changed since")
      if tab.is_visible("I agree") { tab.double_click("I agree") }
      expect was_told or standing_of(ann).review.accepted < 3
    }

    expect standing_of(ann).review.accepted == 3
  })
}

test "a consent that they haven't seen recorded isn't settled by their earlier decline" {
  play(() => {
    tab = reading_edition_2()
    expect_one_press(tab, "ann", :decline, 2)
    wait(1s)
    tab.set_network(:lost_reply(1))
    tab.click("I agree")
    change_usage_data(signed_in("admin"), to: "your exact location")
    wait(10s)
    tab.reload()
    expect_stop(tab, "ann", :agree)
    expect_one_press(tab, "ann", :agree, 3)
  })
}

// ## When one press is enough

test "after Back, one press is enough if no edition came meanwhile" {
  play(() => {
    tab = reading_edition_2()
    tab.click("all the differences")
    tab.back()
    expect_one_press(tab, "ann", each(Answer.agree, Answer.decline), 2)
  })
}

test "one press is enough in a new tab" {
  play(() => {
    _ = reading_edition_2()
    change_usage_data(signed_in("admin"), to: "your exact location")
    expect_one_press(signed_in("ann").open_tab("/"), "ann", :agree, 3)
  })
}

test "one press is enough for another customer in the same tab" {
  play(() => {
    (tab, _) = (reading_edition_2(), joined("bo"))
    tab.click("Sign out")
    change_usage_data(signed_in("admin"), to: "your exact location")
    sign_in_by_form(tab, "bo", "a-password")
    expect_one_press(tab, "bo", :agree, 3)
  })
}

test "one press is enough for an edition that came after they saw that they were up to date" {
  play(() => {
    (lee, tab) = (lawyer_with_edition(), joined("ann").open_tab("/"))
    tab.click("I agree")
    amend(lee, "Fee", :substantial, "means $9.")
    publish_draft(lee)
    wait(10s)
    tab.click("I agree")
    expect tab.is_visible("You agreed to edition 2 on Mar 1, 2027.")
  })
}

test "one press is enough once they've seen their decline, and left" {
  play(() => {
    tab = reading_edition_2()
    expect_one_press(tab, "ann", :decline, 2)
    tab.click("Your record")
    change_usage_data(signed_in("admin"), to: "your exact location")
    if each(true, false) { tab.back() } else { tab.click("Your terms") }
    expect_one_press(tab, "ann", :agree, 3)
  })
}

test "one press is enough for an edition that came after they saw their decline, and left" {
  play(() => {
    (lee, _, bo) = two_customers()
    change_usage_data(lee)
    tab = bo.open_tab("/")
    press_decline(tab)
    tab.click("Your record")
    tidy_disputes(lee)
    tab.click("Your terms")
    expect tab.has_text(css(".declined"), "You declined edition 2") and tab.is_visible("Decline")
    tab.click("I agree")
    expect tab.is_visible("You agreed to edition 3 on Mar 1, 2027.")
  })
}

// ## Any way of coming and going

type Move = stay | link_and_link | link_and_back | reload | sign_in_again | swap_customer | new_tab

// They make the move, and an edition may come during it. Then they may answer.
data Turn { move: Move, brings_edition: Bool, answer: Answer? }

type Turns = List<Turn> where 2 <= it.size <= 5

fn make_move(edit tab: BrowserTab, name: Str, move: Move, meanwhile: fn()) {
  match move {
    :link_and_link | :link_and_back => tab.click("Editions")
    :sign_in_again => let_sessions_end()
    :swap_customer => tab.click("Sign out")
    :new_tab => tab.close()
    :stay | :reload => {}
  }

  meanwhile()
  wait(10s)
  match move {
    :link_and_link => tab.click("Your terms")
    :link_and_back => tab.back()
    :reload => tab.reload()
    :sign_in_again | :swap_customer => sign_in_by_form(tab, name, "a-password")
    :new_tab => tab = signed_in(name).open_tab("/")
    :stay => {}
  }
}

test "a press is stopped just when this tab showed them an older edition that's unanswered" (
  turns: Turns,
) {
  set_time_limit(5m)
  play(() => {
    (_, _, _) = (lawyer_with_edition(), agreed("ann"), agreed("bo"))
    change_usage_data(signed_in("admin"), to: "edition 2")
    var tab = signed_in("ann").open_tab("/"), name = "ann", latest = 2

    // By customer, the edition that this tab first gave them to answer.
    var reading = Map.of([name], it => (it, 2)), is_replaced = false
    for turn in turns {
      if turn.move == :swap_customer {
        name = if name == "ann" { "bo" } else { "ann" }
      }

      if turn.move == :new_tab { reading.clear() }

      // Someone who has declined is still reading that edition, for as long as its screen stays,
      // which it does behind the dialog for signing in again.
      is_replaced = is_replaced or (turn.brings_edition and tab.is_visible("Declined"))
      if turn.move is not :stay | :sign_in_again { is_replaced = false }

      if turn.brings_edition { latest += 1 }
      make_move(edit tab, name, turn.move, () => {
        if turn.brings_edition {
          change_usage_data(signed_in("admin"), to: "edition {latest}")
        }
      })

      if tab.is_visible("Decline") { _ = reading.get_or_insert(name, latest) }
      answer = turn.answer else continue
      if not tab.is_visible(if answer == :agree { "I agree" } else { "Decline" }) { continue }
      if is_replaced or (reading.get(name) else latest) < latest {
        expect_stop(tab, name, answer)
        is_replaced = false
        reading[name] = latest
      } else {
        expect_one_press(tab, name, answer, latest)
        _ = reading.swap_remove(name)
      }
    }
  })
}
