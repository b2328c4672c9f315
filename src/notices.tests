import test_tabs { css }
import server/scenarios { set_peer }
import ./account { joined, signed_in }
import ./main { play }
import ./people { id_of }
import ./scenes {
  add_item, agree_to_latest, agreed, change_fee, change_usage_data, letters, mark_as, publish_draft,
  remove_item, tidy_disputes, two_customers,
}

with scenarios, test_tabs

test "a notice is recorded for each customer who is asked, and is dropped if they're inactive" {
  play(() => {
    ((lee, ann, _), _, _) = (two_customers(), joined("cy"), agreed("di"))
    lee.send(Server.people.set_disabled(id_of(lee, "di"), true))
    set_peer("smtp", :down)
    change_usage_data(lee)
    tidy_disputes(lee)
    expect letters("ann") == ["notice 2 waiting"] and letters("bo") == ["notice 2 waiting"]
    expect letters("cy") == [] and letters("di") == ["notice 2 dropped"] and letters("lee") == []
    for tab in [ann.open_tab("/record"), lee.open_tab("/customers/{id_of(lee, "ann")}")] {
      expect tab.texts(css(".letters li > *")) == ["Notice of edition 2", "Waiting"]
    }
  })
}

test "a waiting notice is dropped if they agree or become inactive, or a newer one replaces it" {
  play(() => {
    ((lee, ann, _), _, _) = (two_customers(), agreed("cy"), agreed("di"))
    set_peer("smtp", :down)
    change_usage_data(lee)
    agree_to_latest(ann)
    admin = signed_in("admin")
    for is_away in [true, false] {
      admin.send(Server.people.set_disabled(id_of(lee, "cy"), is_away))
      admin.send(
        Server.people.set_role(id_of(lee, "di"), if is_away { :lawyer } else { :customer })
      )
    }

    admin.send(Server.people.set_disabled(id_of(lee, "bo"), false))
    admin.send(Server.people.set_role(id_of(lee, "bo"), :customer))
    for name in ["ann", "cy", "di"] { expect letters(name) == ["notice 2 dropped"] }
    expect letters("bo") == ["notice 2 waiting"]
    change_fee(lee)
    expect letters("bo") == ["notice 2 dropped", "notice 3 waiting"]
  })
}

test "a waiting notice is dropped if an edition leaves nothing due" {
  play(() => {
    (lee, _, _) = two_customers()
    set_peer("smtp", :down)
    add_item(lee, :clause, "Ads", "We show ads.")
    publish_draft(lee)
    remove_item(lee, "Ads")
    mark_as(lee, "Ads", :substantial)
    publish_draft(lee)
    expect letters("ann") == ["notice 2 dropped"]
  })
}
