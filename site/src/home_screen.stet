// A customer's first screen, which has whatever they need to accept.
import calls
import icons { Icon }
import locale
import router
import widgets/toasts
import ../../src/account
import ../../src/consenting { Offer, Standing }
import ../../src/declining { DeclineReason }
import ../../src/editions { ListedEdition }
import ./decline_dialog { DeclineDialog }
import ./due_clauses { ChangedDefinitions, DueClauses }
import ./layout { Shell }
import ./paper { Paper }

// What they last agreed to or declined, until they've been told what came of it.
var unsettled: Offer? = none

view HomeScreen() at "/" in Shell {
  live standing = await Server.consenting.standing()
  live published = await Server.editions.list()
  live profile = await Server.account.profile()

  <title>"Your terms"</title>
  if @profile?.is_lawyer == true {
    <ToDraft/>
  } else if @standing is some(standing) {
    if standing.review.clauses.is_empty() {
      <UpToDate standing={standing}/>
    } else if standing.review.accepted == 0 {
      <FirstConsent standing={standing}/>
    } else {
      <FreshConsent standing={standing} published={@published}/>
    }
  } else {
    <h1>"Your terms"</h1>
    <p class="empty">"No terms have been published yet, so there's nothing to agree to."</p>
  }
}

// A lawyer has nothing to agree to, and starts at the draft.
view ToDraft() {
  task redirect { router.replace("/draft") }

  <a href="/draft">"Go to the draft"</a>
}

view FirstConsent(standing: Standing) {
  <hgroup>
    <h1>"Please read our terms"</h1>
    <p>
      "You only have to read all of this once. If it changes, we'll show you just what matters."
    </p>
  </hgroup>
  <Paper document={standing.review.after}/>
  <Agreement offer={standing.offer}>"Its exact text will stay in your record."</Agreement>
}

view FreshConsent(standing: Standing, published: List<ListedEdition>) {
  live review = standing.review
  live missed = published.filter(it => @review.accepted < it.number <= @review.edition).reversed()

  <hgroup>
    <h1>"{@review.clauses.size.with_noun("clause needs", "clauses need")} your consent"</h1>
    <p>{last_agreed(standing)}</p>
  </hgroup>
  if standing.position.status == :declined and standing.last_decline is some(last) {
    <p class="alert primary declined" role="status">
      "You declined edition {last.edition} on {locale.moment_date(last.at)}. You can still agree."
    </p>
  }
  if standing.position.deadline is some(deadline) {
    shown = locale.date_time(deadline)
    match standing.position.status {
      :overdue => <p class="alert danger deadline">
        "Your deadline was {shown}. You can still answer."
      </p>
      :declined => <p class="muted deadline">"Deadline: {shown}"</p>
      else => <p class="alert deadline">"Your deadline is {shown}."</p>
    }
  }

  // The summaries may be long, and mustn't push these off a phone's first screen.
  <ChangedDefinitions review={@review}/>
  <p class="eyebrow">"Since you agreed"</p>
  <ul class="missed">
    for edition in @missed {
      <li>
        <span class="badge">"Edition {edition.number}"</span>
        <span class="legal">{edition.summary}</span>
      </li>
    }
  </ul>
  <DueClauses review={@review}/>
  <Agreement
    offer={standing.offer}
    may_decline
    is_declined={standing.last_decline?.edition == standing.offer.edition}
  >
    "That includes any minor changes, which you can see among "
    <a href="/editions/{@review.edition}/since/{@review.accepted}">"all the differences"</a>"."
  </Agreement>
}

// If a new edition arrives while they're reading, their next press is stopped, and they're told.
view Agreement(
  offer: Offer,
  may_decline: Bool = false,
  is_declined: Bool = false,
  children: view(),
) {
  live decision = calls.deciding_on(offer)
  var is_declining = false
  var has_declined = false

  // Their decline is settled once they're shown it, with no newer edition.
  task settle {
    restart on (@has_declined, is_declined)

    if @has_declined and is_declined { (@unsettled, @has_declined) = (none, false) }
  }

  // `decision` doesn't stop for an edition that came with the answer to their own press. So the
  // next press only repeats that one. It's sent, since only then is the rest of a double click
  // dropped.
  fn agree() {
    pressed = copy (@unsettled else offer)
    is_repeat = pressed != offer
    @unsettled = pressed

    // allow(unchecked-edit): `pressed` was kept from a press, so no refresh can have changed it.
    seen = if is_repeat { calls.Seen.of(pressed) } else { @decision.seen }
    await Server.consenting.agree(seen) catch error {
      if error.code == "changed_elsewhere" { @unsettled = none }
      fail error
    }

    if is_repeat {
      @unsettled = none
      fail calls.invalid(
        "You've agreed to edition {pressed.edition}, but the terms have changed since. Please read the new edition."
      )
    }
  }

  // This follows `agree`, except that the server always refuses a repeat.
  fn decline(reason: DeclineReason) {
    pressed = copy (@unsettled else offer)
    @unsettled = pressed

    // allow(unchecked-edit): `pressed` was kept from a press, so no refresh can have changed it.
    seen = if pressed != offer { calls.Seen.of(pressed) } else { @decision.seen }
    await Server.declining.decline(seen, reason) catch error {
      if error.code == "changed_elsewhere" { (@unsettled, @is_declining) = (none, false) }
      fail error
    }

    (@is_declining, @has_declined) = (false, true)
    toasts.show("You've declined edition {pressed.edition}.")
  }

  <form class="card agreement" on.submit={await agree()}>
    <p>
      "You're agreeing to "
      <a href="/editions/{offer.edition}">"edition {offer.edition}"</a>
      " of the terms. "
      children()
    </p>
    <div class="row">
      if may_decline {
        <button type="button" disabled={is_declined} on.click={@is_declining = true}>
          if is_declined { "Declined" } else { "Decline" }
        </button>
      }
      <button class="primary">"I agree"</button>
    </div>
  </form>
  if @is_declining {
    <DeclineDialog
      edition={offer.edition}
      on.confirm={await decline(value)}
      on.close={@is_declining = false}
    />
  }
}

view UpToDate(standing: Standing) {
  live review = standing.review

  task settle { @unsettled = none }

  <div class="card stack settled" role="status">
    <Icon name={icons.badge_check}/>
    <h1>"You're up to date"</h1>
    <p>{last_agreed(standing)}</p>
    if @review.edition != @review.accepted {
      <p class="muted">
        "Edition {@review.edition} is now current, and nothing in it needs your consent. "
        <a href="/editions/{@review.edition}/since/{@review.accepted}">"See the differences"</a>
      </p>
    }
    <a class="button" href="/editions/{@review.accepted}">"Read what you agreed to"</a>
  </div>
}

fn last_agreed(standing: Standing) -> Text {
  at = standing.accepted_at else return ""
  "You agreed to edition {standing.review.accepted} on {locale.moment_date(at)}."
}
