import test_tabs { css }
import server/scenarios
import ./account { signed_in }
import ./main { play }
import ./scenes {
  amend, lawyer_with_customers, lawyer_with_edition, mark_as, publish_draft, rewrite,
}

test "a lawyer's preview is what customers are then shown" with scenarios, test_tabs {
  play(() => {
    (lee, bo) = (lawyer_with_customers(), signed_in("bo"))
    amend(lee, "Photo", :substantial, "means any file that you upload.")
    tab = lee.open_tab("/draft/publish")
    expect tab.texts(css(".audiences span, .audiences small, .audiences a")) == [
      "Edition 4", "0 customers", "2 clauses",
      "Edition 3", "1 customer", "2 clauses",
      "Edition 2", "1 customer", "3 clauses",
      "Edition 1", "1 customer", "5 clauses",
    ]

    tab.click("3 clauses")
    previewed = tab.texts(css(".definitions, .due"))
    expect tab.texts(css(".due h2")) == ["2. Your photos", "4. Paying", "6. Leaving"]
    expect bo.send(Server.previews.as_customer(2)) fails e and e.kind is :forbidden
    publish_draft(lee)
    expect bo.open_tab("/").texts(css(".definitions, .due")) == previewed
  })
}

test "a preview follows the marks, and is only of a published edition" with scenarios, test_tabs {
  play(() => {
    lee = lawyer_with_edition()
    rewrite(lee, "Fee", "means $9.")
    expect lee.open_tab("/draft/preview/1").is_visible("They wouldn't be asked anything.")
    mark_as(lee, "Fee", :minor)
    expect lee.open_tab("/draft/preview/1").is_visible("They wouldn't be asked anything.")
    mark_as(lee, "Fee", :substantial)
    expect lee.open_tab("/draft/preview/1").texts(css(".empty, .due h2")) == ["3. Paying"]
    for number in [0, 2] {
      expect lee.open_tab("/draft/preview/{number}").is_visible("There's no edition {number}.")
    }
  })
}
