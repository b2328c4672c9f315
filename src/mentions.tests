// Scenes that follow each way of mentioning a term from the lawyer's draft to the customer.
import test_tabs { css, open_tab }
import server/scenarios { TestClient }
import ./drafting
import ./editions
import ./main { play }
import ./publishing
import ./scenes {
  add_item, agreed, amend, due, item_titled, lawyer_with, publish_draft, rename, rewrite,
  undo_change,
}

with scenarios, test_tabs

// Returns a customer who agreed to the draft, before these definitions changed substantially.
fn customer_behind(lawyer: TestClient, changed: [Str]) -> TestClient {
  publish_draft(lawyer)
  ann = agreed("ann")
  for name in changed { amend(lawyer, name, :substantial, "means another thing.") }
  publish_draft(lawyer)
  ann
}

test "a change reaches a clause whose plural falls before “of”" {
  play(() => {
    lee = lawyer_with(
      ["Statement of Work"],
      [
        "You pay for all Statements of Work.",
        "NO STATEMENTS OF WORK ARE REFUNDED.",
        "We send statements of work done.",
      ],
    )
    tab = customer_behind(lee, ["Statement of Work"]).open_tab("/")
    expect tab.texts(css(".due h2, .current .term"))
      == ["1. A", "Statements of Work", "2. B", "STATEMENTS OF WORK"]
    expect lee.open_tab("/customers").texts(css("tbody .status, tbody tr > :nth-child(4)"))
      == ["To agree again", "2"]
  })
}

test "a change travels through a definition whose plural falls before “of”" {
  play(() => {
    lee = lawyer_with(["Event of Default", "Cause"], ["We may end this for Cause."])
    rewrite(lee, "Cause", "means two Events of Default.")
    expect customer_behind(lee, ["Event of Default"]).open_tab("/").texts(css(".why")) == [
      "This clause uses “Cause”, which uses “Event of Default”, which changed substantially in edition 2.",
    ]
  })
}

test "a change reaches a clause with another apostrophe or hyphen, which it keeps" {
  play(() => {
    names: [Str] = ["Customer's Materials", "Sub-processor"]
    clauses: [Str] = [
      "We keep the Customer\u{2019}s Materials.",
      "We list our Sub\u{2011}processors.",
    ]
    expect due(customer_behind(lawyer_with(names, clauses), names)) == ["1. A", "2. B"]
    tab = open_tab("/editions/2")
    tab.click("Download the text")
    expect clauses.all(clause => tab.downloads()[0].text().contains(clause))
  })
}

test "a change reaches a mention that was pasted from a typeset page, which it keeps" {
  play(() => {
    names: [Str] = ["Affiliate", "Sub-processor", "Personal Data"]
    clauses: [Str] = [
      "We tell our A\u{fb03}liates.",
      "We list our Sub-\nprocessors.",
      "We sell your Personal\u{200e} Data.",
    ]
    lee = lawyer_with(names, clauses)
    expect due(customer_behind(lee, names)) == ["1. A", "2. B", "3. C"]
    expect clauses.all(clause => lee.send(Server.editions.whole(2)).text.contains(clause))
  })
}

test "a change reaches a capital first letter, a plural in capitals and a singular" {
  play(() => {
    names: [Str] = ["account", "COMPANY", "Bonuses", "Conditions of Carriage"]
    lee = lawyer_with(names, [
      "Account details are yours.",
      "THE COMPANIES AREN'T LIABLE.",
      "A Bonus is paid yearly.",
      "Each Condition of Carriage applies.",
    ])
    expect due(customer_behind(lee, names)) == ["1. A", "2. B", "3. C", "4. D"]
  })
}

test "a change reaches a term that was defined in single quotes" {
  play(() => {
    lee = lawyer_with(["‘Fee’"], ["You pay the Fee."])
    name = lee.send(Server.drafting.workspace()).definitions[0].item.wording.title
    expect due(customer_behind(lee, [name])) == ["1. A"]
  })
}

test "a change doesn't reach a clause that has another term's own name" {
  play(() => {
    lee = lawyer_with(
      ["Terms of Use", "Term of Use"],
      ["Read the Terms of Use.", "The Term of Use is a year."],
    )
    expect due(customer_behind(lee, ["Terms of Use"])) == ["1. A"]
  })
}

test "a plural before “of” follows a renaming, there and back" {
  play(() => {
    text = "One Statement of Work, or two Statements of Work."
    lee = lawyer_with(["Statement of Work"], [text])
    rename(lee, "Statement of Work", "Order")
    expect item_titled(lee, "A").wording.text == "One Order, or two Orders."
    rename(lee, "Order", "Statement of Work")
    expect item_titled(lee, "A").wording.text == text
  })
}

test "a renaming is refused if it would hand a clause's mention to another term" {
  play(() => {
    lee = lawyer_with(["Period", "Terms"], ["You pay for two Periods."])
    expect rename(lee, "Period", "Term") fails e
      and e.message
        == "In 1. A, the name “Term” would be taken for another term. Reword that first."
    expect due(customer_behind(lee, ["Period"])) == ["1. A"]
  })
}

test "renaming leaves a mention that's already part of the new name" {
  play(() => {
    paying = "You pay the Subscription Fees."
    lee = lawyer_with(["Fee"], [paying, "The Fee is due monthly."])
    publish_draft(lee)
    rename(lee, "Fee", "Subscription Fee")
    expect lee.open_tab("/draft").texts(css(".clauses .legal, .clauses .term"))
      == [paying, "Subscription Fees", "The Subscription Fee is due monthly.", "Subscription Fee"]
    expect lee.open_tab("/draft/publish").texts(css(".change h2")) == ["“Subscription Fee”", "2. B"]
  })
}

// ## Names that overlap

const providers: List<Text> = ["Third-Party Service", "Service Provider"]
const sharing = "We may use Third-Party Service Providers."

test "a change to either of two names that overlap reaches the clause, which keeps its words" {
  play(() => {
    (lee, name) = (lawyer_with(providers.map(it => it[..]), [sharing]), providers[each(0, 1)])
    tab = customer_behind(lee, [name]).open_tab("/")
    expect tab.texts(css(".why"))
      == ["This clause uses “{name}”, which changed substantially in edition 2."]
    expect tab.texts(css(".due .current .legal"))[0] == "1. A {sharing}"
    expect lee.open_tab("/customers").texts(css("tbody .status, tbody tr > :nth-child(4)"))
      == ["To agree again", "1"]

    tab.visit("/editions/2")
    tab.click("Download the text")
    expect tab.texts(css(".legal"))[0] == sharing
    expect tab.downloads()[0].text().contains("1. A\n{sharing}\n")
  })
}

test "a reader can look up both definitions from the words in which they overlap" {
  play(() => {
    lee = lawyer_with(providers.map(it => it[..]), [sharing])
    tab = customer_behind(lee, ["Service Provider"]).open_tab("/")
    first = "“Third-Party Service” means one thing."
    expect tab.attribute(css(".accepted .term"), "data-tip")
      == "{first}\n\n“Service Provider” means one thing."

    both = "{first}\n\n“Service Provider” means another thing."
    expect tab.attribute(css(".current .term"), "data-tip") == both
    tab.visit("/editions/2")
    expect tab.texts(css(".term")) == ["Third-Party Service Providers"]
    expect tab.attribute(css(".term"), "data-tip") == both
  })
}

test "a name that lies wholly inside either of two that overlap isn't used" {
  play(() => {
    names: [Str] = ["Customer", "Customer Personal Data", "Personal Data", "Personal Data Breach"]
    lee = lawyer_with(names, ["We report any Customer Personal Data Breach."])
    (changed, due_count) = each((0, 0), (1, 1), (2, 0), (3, 1))
    expect due(customer_behind(lee, [names[changed]])).size == due_count
  })
}

fn lawyer_with_paying(names: [Str], text: Str) -> TestClient {
  lee = lawyer_with(names, [])
  add_item(lee, :clause, "Paying", text)
  lee
}

test "a renaming is refused if it would rewrite words that another name shares" {
  play(() => {
    lee = lawyer_with_paying(
      ["Annual Subscription", "Subscription Fee"],
      "You pay the Annual Subscription Fee.",
    )
    before = lee.send(Server.drafting.workspace())
    (was, now) = each(("Annual Subscription", "Plan"), ("Subscription Fee", "Charge"))
    expect rename(lee, was, now) fails e
      and e.message
        == "In 1. Paying, the name “{now}” would replace words that are also part of another name. Reword that first."
    expect lee.send(Server.drafting.workspace()) == before
  })
}

test "a renaming may make two names overlap, and can be undone" {
  play(() => {
    lee = lawyer_with_paying(["Annual Subscription", "Fee"], "The Annual Fee.")
    publish_draft(lee)
    rename(lee, "Fee", "Subscription Fee")
    expect lee.open_tab("/draft").texts(css(".clauses .legal, .definitions small"))
      == ["The Annual Subscription Fee.", "Used by clause 1", "Used by clause 1"]

    undo_change(lee, "Subscription Fee")
    expect item_titled(lee, "Paying").wording.text == "The Annual Fee."
    expect lee.send(Server.publishing.plan()).changes.is_empty()
  })
}
