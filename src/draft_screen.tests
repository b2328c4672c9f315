import test_tabs { BrowserTab, css }
import server/scenarios
import ./account { signed_in }
import ./drafting
import ./main { play }
import ./scenes { add_item, lawyer_with_edition, lawyer_with_example, remove_item, rewrite }

with scenarios, test_tabs

test "a lawyer writes clauses and a definition, from nothing" {
  play(() => {
    tab = signed_in("admin").open_tab("/draft")
    for (kind, label, title, text) in [
      ("clause", "Heading", "Paying", "Pay the Fees."),
      ("definition", "Term", "Fee", "means $5."),
    ] {
      tab.click("Add a {kind}")
      tab.type(label, title)
      tab.type("Text", text)
      tab.click("Save")
    }

    tab.click("Add a clause")
    tab.type("Heading", "Leaving")
    tab.type("Text", "No Fee is due under [[pay")
    tab.click(css("[role=option]", text: "1. Paying"))
    expect tab.texts(css(".preview .legal")) == ["No Fee is due under clause 1"]
    tab.click("Save")
    expect tab.texts(css("h3")) == ["1. Paying", "2. Leaving", "“Fee”"]
    expect tab.texts(css(".term")) == ["Fees", "Fee"]
  })
}

test "each definition lists the clauses that use it, even through other definitions" {
  play(() => {
    tab = signed_in("admin").open_tab("/draft")
    tab.click("Load an example")
    expect tab.texts(css(".definitions h3, .definitions small")) == [
      "“Account Records”", "Used by clause 6",
      "“Fee”", "Used by clause 3",
      "“Partner”", "Used by clause 5",
      "“Personal Data”", "Used by clauses 4, 5, and 6",
      "“Photo”", "Used by clauses 2 and 6",
      "“Service”", "Used by clauses 1, 2, and 4",
      "“Usage Data”", "Used by clauses 4, 5, and 6",
    ]
  })
}

test "a lawyer is told of a mistake, and keeps what they typed" {
  play(() => {
    tab = lawyer_with_example().open_tab("/draft")
    tab.click("Edit Disputes")
    tab.type("Text", "See clause 3 and [[Refunds]].")
    expect tab.has_text(css("dialog"), "“clause 3” is typed by hand")
    tab.type("Heading", "Paying")
    tab.click("Save")
    expect tab.is_visible("Another clause is already called “Paying”.")
    expect tab.value("Text") == "See clause 3 and [[Refunds]]."
  })
}

test "a reference that can't be read gets the same words in the preview and from Save" {
  play(() => {
    (text, mistake) = each(
      ("See [[Refunds]].", "No clause has the heading “Refunds”."),
      ("See [[Privacy.", "A reference that begins with [[ has to end with ]]."),
    )
    lee = lawyer_with_example()
    (tab, before) = (lee.open_tab("/draft"), lee.send(Server.drafting.workspace()))
    tab.click("Edit Sharing")
    tab.type("Text", text)
    expect tab.texts(css(".preview p")) == ["How it will read", mistake]
    tab.click("Save")
    expect tab.texts(css("dialog"))[0].split_text(mistake).list().size == 3
    expect lee.send(Server.drafting.workspace()) == before
  })
}

test "moving or removing a clause renumbers the references to others" {
  play(() => {
    tab = lawyer_with_example().open_tab("/draft")
    tab.click("Move Privacy")
    tab.press("up")
    tab.press("enter")
    expect tab.texts(css(".reference")) == ["clause 3"]
    tab.click("Remove Who may join")
    tab.click("Remove")
    expect tab.texts(css(".reference")) == ["clause 2"]
    tab.click("Remove Privacy")
    tab.click("Remove")
    expect tab.has_text(css("body"), "4. Sharing refers to this clause. Reword that first.")
  })
}

test "a save is stopped if a colleague has changed the clause meanwhile" {
  play(() => {
    tab = lawyer_with_example().open_tab("/draft")
    tab.click("Edit Disputes")
    tab.type("Text", "Dutch law applies.")
    rewrite(signed_in("admin"), "Disputes", "French law applies.")
    tab.click("Save")
    expect tab.has_text(css("dialog"), "French law applies.")
  })
}

test "the draft shows what's new or reworded since the last edition" {
  play(() => {
    lee = lawyer_with_edition()
    rewrite(lee, "Fee", "means $9.")
    add_item(lee, :clause, "Ads", "We show ads.")
    expect lee.open_tab("/draft").texts(css(".entry .badge")) == ["New", "Reworded"]
  })
}

test "a lawyer keeps their typing if a colleague removes the clause meanwhile" {
  play(() => {
    (tab, admin) = (lawyer_with_example().open_tab("/draft"), signed_in("admin"))
    tab.click("Edit Disputes")
    tab.type("Text", "Dutch law applies.")
    remove_item(admin, "Disputes")
    test_tabs.wait(10s)
    tab.click("Save")
    expect tab.has_text(css("dialog"), "That has been removed from the draft.")
    expect tab.value("Text") == "Dutch law applies."
  })
}

test "Escape doesn't throw away a clause that a lawyer is writing" {
  play(() => {
    tab = lawyer_with_example().open_tab("/draft")
    tab.click("Edit Disputes")
    tab.type("Text", "Dutch law applies.")
    tab.press("escape")
    expect tab.is_visible("Discard what you've typed?")
    tab.click("Keep writing")
    expect tab.value("Text") == "Dutch law applies."
  })
}

test "every editor closes at Escape, and asks first just if something has been typed" {
  play(() => {
    (address, button, field) = each(
      ("/draft", "Add a clause", "Heading"),
      ("/draft", "Add a definition", "Text"),
      ("/draft", "Edit Fee", "Text"),
      ("/draft/publish", "Explain Fee", "In plain words"),
    )
    lee = lawyer_with_edition()
    rewrite(lee, "Fee", "means $9.")
    tab = lee.open_tab(address)
    tab.click(button)
    if each(true, false) {
      tab.type(field, "An hour's work")
      tab.press("escape")
      tab.press("escape")
      expect tab.value(field) == "An hour's work"
      tab.press("escape")
      tab.click("Discard")
    } else {
      tab.press("escape")
    }

    expect not tab.is_visible(field)
  })
}

// ## Picking a clause

// Types `keys` between the two halves of a text, and picks "Leaving" from the list that opens.
fn pick_leaving(tab: BrowserTab, before: Str, keys: Str, after: Str) {
  tab.type("Text", "{before}{after}")
  for _ in after.chars { tab.press("left") }
  for key in keys.chars { tab.press("{key}") }
  tab.click(css("[role=option]", text: "6. Leaving"))
}

test "picking a clause inside a reference replaces it, and picking one before it doesn't" {
  play(() => {
    tab = lawyer_with_example().open_tab("/draft")
    tab.click("Edit Sharing")
    start = "We give Personal Data to Partners only for the purposes in"
    pick_leaving(tab, "{start} [[", "Lea", "]].")
    expect tab.value("Text") == "{start} [[Leaving]]."
    expect tab.texts(css(".preview .legal")) == ["{start} clause 6."]
    pick_leaving(tab, "See ", "[[Lea", " and [[Privacy]].")
    expect tab.value("Text") == "See [[Leaving]] and [[Privacy]]."
  })
}

table Stretch | text: Str {
  words       | " and so "
  bracketed   | " [sic] "
  nested      | " [a [b]] "
  reference   | " [[Your photos]] "
  strays      | " [[Privacy]]]] "
  next_line   | "\nb]] "
}

// What's been typed of the reference at the caret, and what's left of it after the caret.
table Spot   | opened: Str | keys: Str | rest: Str {
  new        | ""          | "[[Lea"   | ""
  emptied    | "[["        | "Lea"     | "]]"
  at_start   | "[["        | "Lea"     | "Privacy]]"
  in_word    | "[[L"       | "e"       | "xving]]"
  first_word | "[["        | "Lea"     | " may join]]"
}

type Stretches = List<Stretch> where it.size <= 3

test "a pick writes one whole reference, and leaves the rest of the text as it was" (
  before: Stretches,
  spot: Spot,
  after: Stretches,
) {
  set_time_limit(2m)
  play(() => {
    tab = lawyer_with_example().open_tab("/draft")
    tab.click("Edit Sharing")
    (start, end) = (before.map(it => it.text).join(""), after.map(it => it.text).join(""))
    pick_leaving(tab, "{start}{spot.opened}", spot.keys, "{spot.rest}{end}")
    expect tab.value("Text") == "{start}[[Leaving]]{end}"
  })
}
