import test_tabs { BrowserTab, css }
import server/scenarios { TestClient }
import ./account { signed_in }
import ./main { play }
import ./scenes {
  amend, lawyer_with, lawyer_with_edition, lawyer_with_example, move_before, press_publish,
  publish_draft, rewrite,
}

with scenarios, test_tabs

test "a lawyer sees how far each change reaches, marks it and publishes" {
  play(() => {
    lee = lawyer_with_edition()
    rewrite(lee, "Usage Data", "means where you are.")
    rewrite(lee, "Disputes", "Irish law applies.")
    move_before(lee, "Privacy", "Paying")
    tab = lee.open_tab("/draft")
    tab.click("Review 2 changes")
    expect tab.texts(css(".change h2, .reach"))
      == ["“Usage Data”", "Reaches clauses 3, 5, and 6", "7. Disputes"]
    expect tab.texts(css(".renumbering .badge")) == ["Privacy: 4 → 3", "Paying: 3 → 4"]

    tab.click("Mark Usage Data substantial")
    expect tab.is_disabled(css("button", text: "Publish edition 2"))
    tab.click("Mark Disputes minor")
    tab.click("Explain Usage Data")
    tab.type("In plain words", "We now record your location.")
    tab.click("Save")
    expect tab.texts(css("[aria-pressed=true], blockquote"))
      == ["We now record your location.", "Substantial", "Minor"]

    press_publish(tab)
    expect tab.address() == "/editions" and tab.is_visible("We collect more.")
  })
}

test "from the second edition on, the form takes a notice period, and refuses a wrong one" {
  play(() => {
    lee = lawyer_with_example()
    tab = lee.open_tab("/draft/publish")
    expect not tab.is_visible("Notice period in days")
    publish_draft(lee)
    amend(lee, "Fee", :substantial, "means $9.")
    tab.reload()
    expect tab.value("Notice period in days") == "30"
    tab.type("Summary for customers", "A new price.")
    for days in ["9", "366", "12.5", ""] {
      tab.type("Notice period in days", days)
      tab.click(css("button", text: "Publish edition 2"))
      expect tab.count(css("dialog, [name=notice_days]:not([aria-invalid=true])")) == 0
    }

    tab.type("Notice period in days", "10")
    press_publish(tab)
    expect tab.address() == "/editions"
  })
}

// ## Changes that reach no clause

const go_ahead = "Publish anyway"

// Both definitions have been reworded since edition 1, and marked substantial.
fn lawyer_with_unreached() -> TestClient {
  lee = lawyer_with(["Service(s)", "Fee"], ["You pay the Fee for the Services."])
  publish_draft(lee)
  for name in ["Service(s)", "Fee"] { amend(lee, name, :substantial, "means more.") }
  lee
}

fn is_held_back(tab: BrowserTab) -> Bool {
  tab.is_disabled(css("button", text: "Publish edition 2"))
}

test "a substantial change that reaches no clause is named, and waits for a tick" {
  play(() => {
    tab = lawyer_with_unreached().open_tab("/draft/publish")
    expect tab.texts(css(".unreached li")) == ["“Service(s)”"]
    expect tab.has_text(css(".unreached"), "may be spelled differently in the text")
    expect is_held_back(tab)
    tab.click(go_ahead)
    press_publish(tab)
    expect tab.address() == "/editions"
  })
}

test "there's no box for a minor change, or in a first edition" {
  play(() => {
    lee = lawyer_with(["Service(s)"], ["You may use the Services."])
    expect lee.open_tab("/draft/publish").count(css("[type=checkbox]")) == 0
    publish_draft(lee)
    amend(lee, "Service(s)", :substantial, "means more.")
    tab = lee.open_tab("/draft/publish")
    tab.click(go_ahead)
    tab.click("Mark Service(s) minor")
    expect tab.count(css(".unreached, [type=checkbox]")) == 0
    press_publish(tab)
    expect tab.address() == "/editions"
  })
}

test "the tick lapses when the list changes, even back again, and not when something else does" {
  play(() => {
    lee = lawyer_with_unreached()
    tab = lee.open_tab("/draft/publish")
    tab.type("Summary for customers", "More.")
    tab.click(go_ahead)
    tab.click("Mark Fee minor")
    expect tab.is_checked(go_ahead) and not is_held_back(tab)

    for weight in ["minor", "substantial"] { tab.click("Mark Service(s) {weight}") }
    expect not tab.is_checked(go_ahead) and is_held_back(tab)

    // A colleague's edit leaves the other definition unused too.
    tab.click("Mark Fee substantial")
    tab.click(go_ahead)
    amend(signed_in("admin"), "A", :minor, "You pay for the Services.")
    test_tabs.wait(10s)
    expect tab.texts(css(".unreached li")) == ["“Fee”", "“Service(s)”"]
    expect not tab.is_checked(go_ahead) and is_held_back(tab)
    expect tab.value("Summary for customers") == "More."

    tab.click(go_ahead)
    tab.reload()
    expect not tab.is_checked(go_ahead) and is_held_back(tab)
  })
}
