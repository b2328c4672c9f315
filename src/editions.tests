import codec
import sha256
import test_tabs { css, open_tab }
import server/scenarios { power_loss, start }
import ./account { joined }
import ./main { play }
import ./scenes { amend, change_usage_data, lawyer_with_edition, move_before, publish_draft }

with scenarios, test_tabs

test "a visitor is told when nothing has been published" {
  play(() => {
    expect open_tab("/editions").is_visible("No terms have been published yet.")
    expect open_tab("/editions/1").is_visible("There's no edition 1.")
  })
}

fn publish_three_editions() {
  lee = lawyer_with_edition()
  amend(lee, "Fee", :substantial, "means the weekly price that was shown when you chose your plan.")
  amend(lee, "Photo", :minor, "means a picture or a film that you upload.")
  amend(lee, "Service", :minor, "means the Harbor picture library, on the web and in our apps.")
  publish_draft(lee)
  move_before(lee, "Privacy", "Who may join")
  publish_draft(lee)
}

test "the list counts each edition's changes" {
  play(() => {
    publish_three_editions()
    expect open_tab("/editions").texts(css("main h2, main .badge")) == [
      "Edition 3", "Current", "Only renumbered", "Edition 2", "1 substantial", "2 minor",
      "Edition 1",
    ]
  })
}

test "an old edition reads as it did, after rewording, renumbering and a power cut" {
  play(() => {
    publish_three_editions()
    power_loss()
    start([])
    tab = open_tab("/editions/1")
    expect tab.texts(css("h3"))[3] == "4. Privacy" and tab.texts(css(".reference")) == ["clause 4"]
    expect tab.has_text(css(".paper"), "the monthly price")
    tab.click("Read the current one")
    expect tab.texts(css("h3"))[0] == "1. Privacy" and tab.texts(css(".reference")) == ["clause 1"]
    expect tab.has_text(css(".paper"), "the weekly price")
  })
}

test "only an edition that has been replaced says so, and leads to the current one" {
  play(() => {
    change_usage_data(lawyer_with_edition())
    tab = open_tab("/editions/1")
    expect tab.has_text(css("main"), "This edition has been replaced.")
    tab.click("Read the current one")
    expect tab.address() == "/editions/2" and not tab.has_text(css("main"), "has been replaced")
  })
}

test "the text that's downloaded has the fingerprint that's shown" {
  play(() => {
    publish_three_editions()
    tab = open_tab("/editions/1")
    tab.click("Download the text")
    text = tab.downloads()[0].text()
    expect text.starts_with(
      "Terms of service, edition 1\n\n1. Who may join\nYou may use the Service"
    )
    expect tab.texts(css("code")) == [codec.hex(sha256.sha256(text))]
  })
}

test "what a new customer reads is, word for word, the text that their consent names" {
  play(() => {
    publish_three_editions()
    tab = joined("ann").open_tab("/")
    shown = tab.texts(css(".sheet h2, .sheet h3, .sheet .legal")).join(" ")
    tab.click("I agree")
    tab.click("Your record")
    recorded = tab.texts(css("code"))
    tab.click("Agreed to edition 3")
    tab.click("Download the text")
    text = tab.downloads()[0].text()
    expect recorded == [codec.hex(sha256.sha256(text))]
    expect text.words().list().join(" ") == "Terms of service, edition 3 {shown}"
  })
}

test "any two editions can be compared" {
  play(() => {
    publish_three_editions()
    tab = open_tab("/editions")
    tab.click("Compare with edition 1")
    expect tab.texts(css("del")) == ["monthly", "video", "photo"]
    expect tab.texts(css("ins")) == ["weekly", "film", "picture"]
    tab.visit("/editions/3/since/2")
    expect not tab.texts(css("ins")).has("weekly")
    tab.type("Compare with", "Since edition 1")
    expect tab.texts(css("ins")).has("weekly")
  })
}
