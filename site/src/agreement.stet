// The buttons with which a customer answers an edition.
import calls
import storage
import widgets/toasts
import ../../src/consenting { Offer, Standing }
import ../../src/declining { DeclineReason }
import ./decline_dialog { DeclineDialog }

// By customer, the edition that this tab has given them to answer. The area outlasts a reload and a
// sign-out, and a new tab starts without it.
live unanswered = storage.slot("unanswered", Map<Text, Offer>(), area: :tab, shows_notice: false)

// For when they're shown that they've answered, or have nothing to answer.
pub fn settle(standing: Standing) {
  (id, shown) = (copy standing.customer_id, standing.offer.edition)
  @unanswered.change(it => it.retain((other, offer) => other != id or offer.edition > shown))
}

// What they're told after a press on an edition that's been replaced.
data Stop { offer: Offer, message: Text }

// A press answers the edition that they began reading, which the server refuses once it's been
// replaced. Only then do the buttons move on to the new one. Such a press is sent, and not just
// stopped here, since only then is the rest of a double click dropped.
pub view Agreement(standing: Standing, children: view()) {
  live offer = standing.offer
  live accepted = standing.review.accepted
  live is_declined = standing.last_decline?.edition == @offer.edition
  var reading = began_reading(standing)
  var is_declining = false
  var stopped: Stop? = none

  task note_shown {
    restart on (@offer, @is_declined)

    if @is_declined and @reading == @offer {
      settle(standing)
    } else if not @unanswered.value.has(standing.customer_id) {
      remember(@offer)
    }
  }

  fn remember(shown: Offer) {
    (id, kept) = (copy standing.customer_id, copy shown)
    @unanswered.change(it => it[id] = kept)
  }

  // The new edition may reach the page after the refusal does.
  task move_on {
    restart on (@stopped, @offer)

    if @stopped?.offer != @reading { return }
    await next_draw()  // If the dialog went any sooner, the page would repeat its refusal.
    (@reading, @is_declining) = (@offer, false)
    if @is_declined { settle(standing) } else { remember(@offer) }
    Window.focus("replaced")
    Window.scroll("html", 0, 0)
  }

  fn stop(pressed: Offer, message: Text) { @stopped = Stop { offer: pressed, message } }

  fn agree() {
    (pressed, is_replaced) = (copy @reading, @reading != @offer)
    @stopped = none

    // If they had declined it, it's unanswered again until they see this recorded.
    remember(pressed)

    // allow(unchecked-edit): No refresh changes `reading`.
    await Server.consenting.agree(calls.Seen.of(pressed)) catch error {
      if error.code != "changed_elsewhere" { fail error }
      return stop(pressed, error.message)
    }

    // The server lets them repeat a consent, and records nothing more.
    if is_replaced {
      stop(
        pressed,
        "You've agreed to edition {pressed.edition}, but the terms have changed since. Please read the new edition.",
      )
    }
  }

  fn decline(reason: DeclineReason) {
    pressed = copy @reading
    @stopped = none

    // allow(unchecked-edit): No refresh changes `reading`.
    await Server.declining.decline(calls.Seen.of(pressed), reason) catch error {
      if error.code != "changed_elsewhere" { fail error }
      return stop(pressed, error.message)
    }

    @is_declining = false
    toasts.show("You've declined edition {pressed.edition}.")
  }

  if @stopped is some(stopped) {
    <p id="replaced" class="alert warning" role="alert" tabindex="-1">{stopped.message}</p>
  }
  children()
  <form class="card agreement" on.submit={await agree()}>
    <p>
      "You're agreeing to "
      <a href="/editions/{@offer.edition}">"edition {@offer.edition}"</a>
      " of the terms. "
      if @accepted == 0 {
        "Its exact text will stay in your record."
      } else {
        "That includes any minor changes, which you can see among "
        <a href="/editions/{@offer.edition}/since/{@accepted}">"all the differences"</a>"."
      }
    </p>
    <div class="row">
      if @accepted > 0 {
        <button type="button" disabled={@is_declined} on.click={@is_declining = true}>
          if @is_declined { "Declined" } else { "Decline" }
        </button>
      }
      <button class="primary">"I agree"</button>
    </div>
  </form>
  if @is_declining {
    <DeclineDialog
      edition={@offer.edition}
      on.confirm={await decline(value)}
      on.close={@is_declining = false}
    />
  }
}

// Back may draw an older edition than the one that's remembered, and they can't answer one that
// isn't shown yet.
fn began_reading(standing: Standing) -> Offer {
  earlier = @unanswered.value.get(standing.customer_id) else return standing.offer
  if earlier.edition < standing.offer.edition { earlier } else { standing.offer }
}
