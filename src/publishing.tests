import tasks
import server/scenarios
import ./account { joined, signed_in }
import ./editions
import ./main { play }
import ./scenes {
  add_item, amend, change_titled, explain_change, lawyer_with_edition, lawyer_with_example, mark_as,
  publish_draft, rewrite, seen_draft, undo_change,
}

with scenarios

test "a draft isn't published while it's empty, unchanged or unmarked" {
  play(() => {
    expect publish_draft(signed_in("admin")) fails e and e.message.contains("at least one clause")
    lee = lawyer_with_edition()
    expect publish_draft(lee) fails e and e.message.contains("Nothing has changed")
    rewrite(lee, "Fee", "means $9.")
    expect publish_draft(lee) fails e and e.message.contains("Mark each change")
  })
}

test "a mark of minor doesn't carry over to words that its lawyer never saw" {
  play(() => {
    lee = lawyer_with_edition()
    rewrite(lee, "Fee", "means your plan's monthly price.")
    seen = Seen.of(change_titled(lee, "Fee"))
    mark_as(lee, "Fee", :minor)
    rewrite(signed_in("admin"), "Fee", "means any price that we choose.")
    expect lee.send(Server.publishing.mark(seen, :minor)) fails e and e.message.contains("changed")
    expect publish_draft(lee) fails e and e.message.contains("Mark each change")
  })
}

test "a change isn't undone if a colleague has added to it" {
  play(() => {
    lee = lawyer_with_edition()
    rewrite(lee, "Fee", "means $9.")
    seen = Seen.of(change_titled(lee, "Fee"))
    rewrite(signed_in("admin"), "Fee", "means $9, plus tax.")
    expect lee.send(Server.publishing.undo(seen)) fails e and e.message.contains("changed")
  })
}

test "an explanation doesn't outlast its change, whether that's published or undone" {
  play(() => {
    lee = lawyer_with_edition()
    amend(lee, "Fee", :substantial, "means $1.")
    explain_change(lee, "Fee", "It's cheaper.")
    if each(true, false) { publish_draft(lee) } else { undo_change(lee, "Fee") }
    rewrite(lee, "Fee", "means $90.")
    expect lee.send(Server.publishing.plan()).changes[0].note == ""
  })
}

test "a new clause can't be marked minor" {
  play(() => {
    lee = lawyer_with_edition()
    add_item(lee, :clause, "Ads", "We show ads.")
    expect mark_as(lee, "Ads", :minor) fails e and e.message.contains("can't be minor")
  })
}

test "a draft isn't published if its words or marks have changed since it was seen" {
  play(() => {
    (lee, admin) = (lawyer_with_edition(), signed_in("admin"))
    amend(lee, "Fee", :substantial, "means $9.")
    stale = Server.publishing.publish(seen_draft(lee), "A new price.")
    mark_as(admin, "Fee", :minor)
    expect lee.send(stale) fails e and e.message.contains("The draft has changed")
    amend(admin, "Fee", :substantial, "means $90.")
    expect lee.send(stale) fails e and e.message.contains("The draft has changed")
  })
}

test "a tick for one list of changes that reach no clause doesn't do for another" {
  play(() => {
    lee = lawyer_with_edition()
    var ticked = List<Unreached>()
    for title in ["Service(s)", "We, Us or Our"] {
      add_item(lee, :definition, title, "means more.")
      mark_as(lee, title, :substantial)
      expect lee.send(Server.publishing.publish(seen_draft(lee), "More.", ticked)) fails e
        and e.message.contains("tick the box")
      ticked = lee.send(Server.publishing.plan()).unreached
    }

    call = Server.publishing.publish(seen_draft(lee), "More.", ticked)
    expect joined("ann").send(call) fails e and e.kind is :forbidden
    expect lee.send(call) == 2
  })
}

test "the server takes a notice period of 10 to 365 whole days, and no other" {
  play(() => {
    lee = lawyer_with_edition()
    amend(lee, "Fee", :substantial, "means $9.")
    proposal = lee.post_call(Server.publishing.plan()).json_at("proposal")
    start = "\{\"seen\": {proposal}, \"summary\": \"A new price.\", \"notice_days\": "
    for days in ["9", "366", "12.5", "-30", "null"] {
      expect lee.post("/_calls/publishing/publish", "{start}{days}}").contains("notice_days")
    }

    expect lee.send(Server.editions.list()).size == 1
    expect lee.post("/_calls/publishing/publish", "{start}{each(10, 365)}}").status() == 200
  })
}

test "two lawyers who publish at once make one edition" {
  play(() => {
    lawyers = [lawyer_with_example(), signed_in("admin")]
    call = Server.publishing.publish(seen_draft(lawyers[0]), "Our first terms.")
    replies = tasks.map_index(2, index => lawyers[index].post_call(call))
    expect replies.count(it => it.contains("Edition 1 has already been published.")) == 1
    expect lawyers[0].send(Server.editions.list()).size == 1
  })
}

test "a customer can't mark, undo or publish" {
  play(() => {
    (lee, ann) = (lawyer_with_edition(), joined("ann"))
    amend(lee, "Fee", :substantial, "means $9.")
    seen = Seen.of(change_titled(lee, "Fee"))
    expect ann.send(Server.publishing.mark(seen, :minor)) fails e and e.kind is :forbidden
    expect ann.send(Server.publishing.undo(seen)) fails e and e.kind is :forbidden
    expect ann.send(Server.publishing.publish(seen_draft(lee), "Mine.")) fails e
      and e.kind is :forbidden
  })
}
