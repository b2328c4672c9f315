// Stops a customer's press if the edition that they were reading has been replaced, which is rule 5
// in NOTES.md. lawyer_look.stet does the same for Publish.
//
// Their *look* is the edition that this tab first gave them to answer. It's *outdated* once a newer
// one is on the screen. A press always answers the look, so the server records nothing if that's
// outdated, and the press is *stopped*. Only when they've been told is the look *taken afresh*.
//
// Three things hold that, and only this file changes them.
// - `look` is what a press answers, for as long as the screen stays. It begins as the kept look, if
//   there is one, and only `take_afresh` changes it.
// - `kept_looks` carries the look over a link, a reload or a sign-out. It's kept from when an
//   edition is shown, and forgotten once they've seen their answer recorded. `look` outlasts that,
//   so someone who declines and stays on the screen is still stopped.
// - `stop` is what they're told. It lasts from a stopped press until the next press.
import calls
import storage
import ../../src/consenting { Standing }
import ../../src/declining { DeclineReason }
import ../../src/offers { Offer }

// By customer. The area outlasts a reload and a sign-out, and a new tab starts without it.
live kept_looks = storage.slot("unanswered", Map<Text, Offer>(), area: :tab, shows_notice: false)

fn keep(take customer_id: Text, take look: Offer) {
  @kept_looks.change(it => it[customer_id] = look)
}

// For when they're shown that they've answered, or have nothing to answer.
pub fn forget(standing: Standing) {
  (id, shown) = (copy standing.customer_id, standing.offer.edition)
  @kept_looks.change(it => it.retain((other, look) => other != id or look.edition > shown))
}

// Back may draw an older edition than the one that's kept, and they can't answer one that isn't
// shown yet.
fn first_look(standing: Standing) -> Offer {
  kept = @kept_looks.value.get(standing.customer_id) else return standing.offer
  if kept.edition < standing.offer.edition { kept } else { standing.offer }
}

pub type Answer = agree | decline(DeclineReason)

data Stop { outdated: Offer, message: Text }

// For the screen that's showing `standing`. `on.stop` is called once its warning has been drawn.
pub helper watching(standing: Standing, on.stop) {
  live shown = standing.offer
  pub live is_declined = standing.last_decline?.edition == @shown.edition
  var look = first_look(standing)
  var stop: Stop? = none
  live is_outdated = @look != @shown
  pub live warning = @stop?.message

  task keep_until_answered {
    restart on (@shown, @is_declined)

    if @is_declined and not @is_outdated {
      forget(standing)
    } else if not @kept_looks.value.has(standing.customer_id) {
      keep(standing.customer_id, @shown)
    }
  }

  // Returns the edition that they've answered, or none if the press was stopped. An outdated press
  // is sent, and not just stopped here, since only then is the rest of a double click dropped.
  pub fn press(answer: Answer) -> Int? {
    (pressed, was_outdated) = (copy @look, @is_outdated)
    @stop = none

    // If they had declined it, it's unanswered again until they see their consent recorded.
    if answer == :agree { keep(standing.customer_id, pressed) }

    if await send(answer, pressed, was_outdated) is some(message) {
      @stop = Stop { outdated: pressed, message }
      return none
    }

    pressed.edition
  }

  // The new edition may reach the page after the refusal does, and this then runs again.
  task take_afresh {
    restart on (@stop, @shown)

    if @stop?.outdated != @look { return }
    await next_draw()  // If the dialog went any sooner, the page would repeat its refusal.
    @look = @shown
    if @is_declined { forget(standing) } else { keep(standing.customer_id, @shown) }
    on.stop()
  }
}

// Returns what to tell them, if the edition has been replaced.
fn send(answer: Answer, look: Offer, is_outdated: Bool) -> Text? {
  // allow(unchecked-edit): No refresh changes the look.
  seen = calls.Seen.of(look)
  {
    match answer {
      :agree => await Server.consenting.agree(seen)
      :decline(reason) => await Server.declining.decline(seen, reason)
    }
  } catch error {
    if error.code != "changed_elsewhere" { fail error }
    return error.message
  }

  // The server lets them repeat a consent, even an outdated one, and records nothing more.
  if answer == :agree and is_outdated {
    return "You've agreed to edition {look.edition}, but the terms have changed since. Please read the new edition."
  }

  none
}
