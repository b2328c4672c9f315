import tasks
import server/scenarios { TestClient, anonymous, power_loss, start, stored_rows }
import ./account { joined }
import ./drafting
import ./main { play }
import ./publishing
import ./scenes {
  add_item, agree_to_latest, agreed, amend, due, item_titled, lawyer_with_edition, mark_all,
  move_before, publish_draft, remove_item, rename, rewrite, seen_draft, standing_of,
}

with scenarios

test "customers who last agreed to different editions are asked about different clauses" {
  play(() => {
    (lee, ann) = (lawyer_with_edition(), agreed("ann"))
    amend(lee, "Usage Data", :substantial, "means where you are.")
    publish_draft(lee)
    bo = agreed("bo")
    amend(lee, "Fee", :substantial, "means $9.")
    publish_draft(lee)

    expect due(ann) == ["3. Paying", "4. Privacy", "5. Sharing", "6. Leaving"]
    expect due(bo) == ["3. Paying"]
    expect due(joined("cy")).size == 7
    agree_to_latest(ann)
    expect due(ann).is_empty() and due(bo) == ["3. Paying"]
  })
}

test "renumbering and minor changes ask nothing, and record nothing" {
  play(() => {
    (lee, ann) = (lawyer_with_edition(), agreed("ann"))
    move_before(lee, "Privacy", "Who may join")
    publish_draft(lee)
    amend(lee, "Usage Data", :minor, "means when you sign in, and on what kind of device.")
    publish_draft(lee)
    expect agree_to_latest(ann) fails e and e.message.contains("nothing new")
    expect due(ann).is_empty() and standing_of(ann).review.accepted == 1
  })
}

test "moving a clause by cutting and pasting it asks nothing" {
  play(() => {
    (lee, ann) = (lawyer_with_edition(), agreed("ann"))
    cut = item_titled(lee, "Paying")
    remove_item(lee, "Paying")
    add_item(lee, :clause, "Paying", cut.wording.text)
    mark_all(lee, :minor)
    publish_draft(lee)
    expect due(ann) == []
  })
}

table Part      | title: Str {
  joining       | "Who may join"
  privacy       | "Privacy"
  sharing       | "Sharing"
  partner       | "Partner"
  personal_data | "Personal Data"
}

type Retyping = cut_first | paste_first | set_aside
type Retypings = List<(Part, Retyping)> where it.size <= 3

fn replace_throughout(lawyer: TestClient, words: Str, new_words: Str) {
  shown = lawyer.send(Server.drafting.workspace())
  for it in (shown.clauses + shown.definitions).map(entry => entry.item.wording) {
    if it.text.contains(words) { rewrite(lawyer, it.title, it.text.replace(words, new_words)) }
  }
}

fn retype(lawyer: TestClient, title: Str, way: Retyping) {
  item = item_titled(lawyer, title)
  match way {
    :cut_first => {
      replace_throughout(lawyer, "[[{title}]]", "[to follow]")
      remove_item(lawyer, title)
      add_item(lawyer, item.kind, title, item.wording.text)
      replace_throughout(lawyer, "[to follow]", "[[{title}]]")
    }
    :paste_first => {
      add_item(lawyer, item.kind, "Copy", item.wording.text)
      replace_throughout(lawyer, "[[{title}]]", "[[Copy]]")
      remove_item(lawyer, title)
      rename(lawyer, "Copy", title)
    }
    :set_aside => {
      rename(lawyer, title, "Old {title}")
      add_item(lawyer, item.kind, title, item.wording.text)
      replace_throughout(lawyer, "Old {title}", title)
      remove_item(lawyer, "Old {title}")
    }
  }
}

test "an edition with the same words in another order asks nothing, however it was drafted" (
  steps: Retypings,
) {
  set_time_limit(2m)
  play(() => {
    (lee, ann) = (lawyer_with_edition(), agreed("ann"))
    for (part, way) in steps { retype(lee, part.title, way) }
    move_before(lee, "Disputes", "Paying")
    expect lee.send(Server.publishing.plan()).changes.map(it => it.change.kind) == []
    publish_draft(lee)
    expect due(ann) == []
  })
}

test "consent isn't recorded for an edition that's been replaced, or was never shown" {
  play(() => {
    (lee, ann) = (lawyer_with_edition(), joined("ann"))
    shown = standing_of(ann).offer
    amend(lee, "Fee", :substantial, "means $9.")
    publish_draft(lee)
    for edition in 0..=3 {
      call = Server.consenting.agree(Seen.of(Offer { ..shown, edition }))
      expect ann.send(call) fails e and e.message.contains("nothing was recorded")
    }

    expect stored_rows("consents").is_empty()
  })
}

test "a lawyer or a visitor can't agree" {
  play(() => {
    lee = lawyer_with_edition()
    call = Server.consenting.agree(Seen.of(standing_of(lee).offer))
    expect lee.send(call) fails e and e.kind is :forbidden
    expect anonymous().send(call) fails e and e.kind is :signed_out
  })
}

test "agreeing on two devices at once is recorded once, and outlasts a power cut" {
  play(() => {
    (_, ann) = (lawyer_with_edition(), joined("ann"))
    call = Server.consenting.agree(Seen.of(standing_of(ann).offer))
    _ = tasks.all(() => ann.send(call), () => ann.send(call))
    power_loss()
    start([])
    expect stored_rows("consents").size == 1 and due(ann).is_empty()
  })
}

test "a customer who agrees just as an edition is published isn't bound by it" {
  set_time_limit(2m)
  play(() => {
    (lee, ann) = (lawyer_with_edition(), joined("ann"))
    amend(lee, "Fee", :substantial, "means $9.")
    call = Server.consenting.agree(Seen.of(standing_of(ann).offer))
    publication = Server.publishing.publish(seen_draft(lee), "A new price.")
    simulate(only: [], () => {
      (reply, _) = tasks.all(() => ann.post_call(call), () => lee.send(publication))
      expect standing_of(ann).review.accepted == if reply.status() == 200 { 1 } else { 0 }
      expect due(ann).has("3. Paying")
    })
  })
}
