// The buttons with which a customer answers an edition. customer_look.stet decides which edition a
// press answers, and when it's stopped.
import widgets/toasts
import ../../src/consenting { Standing }
import ../../src/declining { DeclineReason }
import ./customer_look
import ./decline_dialog { DeclineDialog }

pub view Agreement(standing: Standing, children: view()) {
  live offer = standing.offer
  live accepted = standing.review.accepted
  var is_declining = false
  live look = customer_look.watching(standing, on.stop: go_to_warning())

  fn go_to_warning() {
    @is_declining = false
    Window.focus("replaced")
    Window.scroll("html", 0, 0)
  }

  fn decline(reason: DeclineReason) {
    edition = await @look.press(:decline(reason)) else return
    @is_declining = false
    toasts.show("You've declined edition {edition}.")
  }

  if @look.warning is some(warning) {
    <p id="replaced" class="alert warning" role="alert" tabindex="-1">{warning}</p>
  }
  children()
  <form class="card agreement" on.submit={_ = await @look.press(:agree)}>
    <p>
      "You're agreeing to "
      <a href="/editions/{@offer.edition}">"edition {@offer.edition}"</a>
      " of the terms. "
      if @accepted == 0 {
        "Its exact text will stay in your record."
      } else {
        "That includes any minor changes, which you can see among "
        <a href="/editions/{@offer.edition}/since/{@accepted}">"all the differences"</a>"."
      }
    </p>
    <div class="row">
      if @accepted > 0 {
        <button type="button" disabled={@look.is_declined} on.click={@is_declining = true}>
          if @look.is_declined { "Declined" } else { "Decline" }
        </button>
      }
      <button class="primary">"I agree"</button>
    </div>
  </form>
  if @is_declining {
    <DeclineDialog
      edition={@offer.edition}
      on.confirm={await decline(value)}
      on.close={@is_declining = false}
    />
  }
}
