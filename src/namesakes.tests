// What a customer is shown of a title that they accepted, once something new has that title.
import calls { Seen }
import test_tabs { BrowserTab, css }
import server/scenarios { TestClient }
import ./account { signed_in }
import ./changes { Weight }
import ./drafting
import ./main { play }
import ./publishing
import ./scenes {
  add_item, agree_to_latest, agreed, amend, due, item_titled, lawyer_with_edition, mark_all,
  mark_as, publish_draft, remove_item, rename, rewrite,
}

with scenarios, test_tabs

const old_fee = "“Fee” means the monthly price that was shown when you chose your plan."
const old_disputes = "7. Disputes These terms are governed by the law of Ireland, and either of us may go to its courts."

fn reasons_and_texts(tab: BrowserTab) -> List<Text> { tab.texts(css(".why, .pair .legal")) }

test "what's brought back is shown beside the text that was accepted, to those who had accepted it" {
  play(() => {
    (lee, ann) = (lawyer_with_edition(), agreed("ann"))
    for title in ["Fee", "Disputes"] { remove_item(lee, title) }
    mark_all(lee, :minor)
    publish_draft(lee)
    cy = agreed("cy")
    add_item(lee, :definition, "Fee", "means $90 a month.")
    add_item(lee, :clause, "Disputes", "You may only sue us in Delaware.")
    expect mark_as(lee, "Disputes", :minor) fails e and e.message.contains("can't be minor")
    mark_as(lee, "Fee", :substantial)
    previewed = reasons_and_texts(lee.open_tab("/draft/preview/1"))
    publish_draft(lee)

    expect due(ann) == ["3. Paying", "7. Disputes"] and due(cy) == due(ann)
    paying = "3. Paying {item_titled(lee, "Paying").wording.text}"
    expect reasons_and_texts(ann.open_tab("/")) == [
      old_fee,
      "“Fee” means $90 a month.",
      "This clause uses “Fee”, which was brought back in edition 3.",
      paying,
      paying,
      "This clause was brought back in edition 3.",
      old_disputes,
      "7. Disputes You may only sue us in Delaware.",
    ]
    expect previewed == reasons_and_texts(ann.open_tab("/"))
    expect cy.open_tab("/").texts(css(".why, .accepted .legal")) == [
      "This wasn't there.",
      "This clause uses “Fee”, which was first defined in edition 3.",
      paying,
      "This clause was added in edition 3.",
      "This wasn't there.",
    ]
  })
}

test "a definition's return is told of once, whichever of its changes were substantial" {
  play(() => {
    (lee, ann) = (lawyer_with_edition(), agreed("ann"))
    (removal, addition) =
      (each(Weight.minor, Weight.substantial), each(Weight.minor, Weight.substantial))
    remove_item(lee, "Fee")
    mark_all(lee, removal)
    publish_draft(lee)
    add_item(lee, :definition, "Fee", "means $9.")
    mark_all(lee, addition)
    publish_draft(lee)
    if removal == :minor and addition == :minor {
      amend(lee, "Fee", :substantial, "means $9.00.")
      publish_draft(lee)
    }

    tab = ann.open_tab("/")
    expect tab.texts(css(".definitions .legal"))
      == [old_fee, "“Fee” {item_titled(lee, "Fee").wording.text}"]
    removed = "This clause used “Fee”, which was removed in edition 2."
    returned = "This clause uses “Fee”, which was brought back in edition 3."
    aside = "“Fee” was brought back in edition 3."
    expected: List<Text> = match (removal, addition) {
      (:minor, :minor) => [
        "This clause uses “Fee”, which changed substantially in edition 4. {aside}",
      ]
      (:minor, :substantial) => [returned]
      (:substantial, :minor) => ["{removed} {aside}"]
      (:substantial, :substantial) => [removed, returned]
    }

    expect tab.texts(css(".why")) == expected
  })
}

test "a clause that's brought back word for word is still due, and is labelled" {
  play(() => {
    (lee, ann) = (lawyer_with_edition(), agreed("ann"))
    text = item_titled(lee, "Sharing").wording.text
    remove_item(lee, "Sharing")
    mark_all(lee, :substantial)
    publish_draft(lee)
    add_item(lee, :clause, "Sharing", text)
    publish_draft(lee)
    tab = ann.open_tab("/")
    expect tab.texts(css(".due h2, .same-words, .why, del, ins")) == [
      "7. Sharing",
      "Same words as you accepted",
      "This clause was brought back in edition 3. The wording is now back to what you accepted.",
      "Sharing (removed)",
      "This clause was removed in edition 2. “Sharing” was brought back in edition 3.",
    ]
  })
}

test "a notice and a record list both a clause that's brought back and the one that was removed" {
  play(() => {
    (lee, ann) = (lawyer_with_edition(), agreed("ann"))
    remove_item(lee, "Disputes")
    mark_all(lee, :substantial)
    publish_draft(lee)
    add_item(lee, :clause, "Disputes", "You may only sue us in Delaware.")
    publish_draft(lee)
    scenarios.wait(5s)
    notice = scenarios.last_as_reply(scenarios.Checkpoint {}.outgoing_calls("MAIL ann@example.com"))
    expect notice.contains("edition 3")
    expect notice.body.lines().filter(line => line.contains("Disputes"))
      == ["7. Disputes", "Disputes (removed)"]

    agree_to_latest(ann)
    expect ann.open_tab("/record").is_visible("Asked about: 7. Disputes; Disputes (removed).")
  })
}

test "a title with other capitals, or on the other kind, isn't one that they accepted" {
  play(() => {
    (lee, ann) = (lawyer_with_edition(), agreed("ann"))
    for title in ["Fee", "Disputes"] { remove_item(lee, title) }
    mark_all(lee, :minor)
    publish_draft(lee)
    add_item(lee, :clause, each("DISPUTES", "Fee"), "Something else.")
    publish_draft(lee)
    expect ann.open_tab("/").texts(css(".why, .accepted .legal"))
      == ["This clause was added in edition 3.", "This wasn't there."]
  })
}

test "a name that a renaming freed is shown beside what it used to mean, but isn't brought back" {
  play(() => {
    (lee, ann) = (lawyer_with_edition(), agreed("ann"))
    text = item_titled(lee, "Paying").wording.text
    rename(lee, "Fee", "Charge")
    add_item(lee, :definition, "Fee", "means $90 a month.")
    rewrite(lee, "Paying", text)
    mark_as(lee, "Charge", :minor)
    change = lee.send(Server.publishing.plan()).changes.first_where(it => it.change.kind == :added)
    lee.send(Server.publishing.mark(Seen.of(change?.change else panic("it's new")), :substantial))
    publish_draft(lee)
    expect reasons_and_texts(ann.open_tab("/"))[..3] == [
      old_fee,
      "“Fee” means $90 a month.",
      "This clause uses “Fee”, which was defined afresh in edition 2.",
    ]
  })
}

// ## Any history of titles

// Edition 1 has those that are accepted.
table Title | text: Str | kind: Kind  | is_accepted: Bool {
  fee       | "Fee"     | :definition | true
  levy      | "Levy"    | :definition | false
  paying    | "Paying"  | :clause     | true
  suing     | "Suing"   | :clause     | false
}

table partner(title: Title) -> Title {
  :fee    => :levy
  :levy   => :fee
  :paying => :suing
  :suing  => :paying
}

type Step = write(Title) | remove(Title) | rename(Title)
type Steps = List<Step> where 1 <= it.size <= 3

data Round { steps: Steps, weight: Weight }

type Rounds = List<Round> where 2 <= it.size <= 5

fn has_title(lawyer: TestClient, title: Title) -> Bool {
  lawyer.send(Server.drafting.workspace()).document.find(title.kind, title.text) is not none
}

fn take_step(lawyer: TestClient, step: Step, text: Str) {
  match step {
    :write(title) if has_title(lawyer, title) => rewrite(lawyer, title.text, text)
    :write(title) => add_item(lawyer, title.kind, title.text, text)
    :remove(title) if has_title(lawyer, title) => remove_item(lawyer, title.text)
    :rename(title) if has_title(lawyer, title) and not has_title(lawyer, partner(title)) =>
      rename(lawyer, title.text, partner(title).text)
    else => {}
  }
}

test "a customer is never told that a title they accepted wasn't there" (rounds: Rounds) {
  set_time_limit(5m)
  play(() => {
    admin = signed_in("admin")
    add_item(admin, :clause, "Owing", "You owe the Fee and the Levy.")
    for title in Title.all.filter(it => it.is_accepted) {
      add_item(admin, title.kind, title.text, "As accepted.")
    }

    publish_draft(admin)
    tab = agreed("ann").open_tab("/")
    for index, round in rounds {
      for step in round.steps { take_step(admin, step, "Wording {index}.") }
      mark_all(admin, round.weight)
      if admin.send(Server.publishing.plan()).obstacle is not none { continue }
      publish_draft(admin)
      tab.reload()

      (accepted, current) = (tab.texts(css(".accepted .legal")), tab.texts(css(".current .legal")))
      for at, text in current {
        if text.contains("“Fee”") or text.contains(". Paying") {
          expect accepted[at].ends_with("As accepted.")
        }
      }

      expect not tab.texts(css(".why")).any(it => it.contains("“Fee”, which was first defined"))
    }
  })
}
