// Stops a lawyer's press of Publish if the draft has changed since they looked it over, which is
// rule 9 in NOTES.md. customer_look.stet does the same for a customer's answer.
//
// Their *look* is the draft as the publishing screen first showed it, with their own changes since.
// It's *outdated* once someone else's change has come, even if that's then undone, and their next
// press is *stopped*. Only when they've been told is the look *taken afresh*. The page has to stop
// it, since it sends the draft that's on the screen. The server only refuses a change that hasn't
// reached the page yet.
//
// Three things hold that, and only this file changes them.
// - `look` lasts through other screens and a sign-in. It's forgotten at the draft, or once they've
//   published.
// - `has_been_away` says whether they've left the screen since they opened it. If not, a reload
//   takes the look afresh.
// - `was_saving` tells their own change from a colleague's.
import calls
import json { Json }
import router
import storage
import ../../share/refusals
import ../../src/publishing

type Look = not_taken | taken(digest: Text) | outdated
Look is Json

live look = storage.slot("look", Look.not_taken, area: :session, shows_notice: false)

// Signing in may load the page afresh, and only this tells that from a reload. It's set while
// nobody is signed in, so it can't be the account's own.
live has_been_away = storage.slot("away", false, area: :tab, shows_notice: false)

pub fn forget() {
  @look.set(:not_taken)
  @has_been_away.set(false)
}

// For the layout, so that it sees every screen.
pub view Whereabouts(is_signed_in: Bool) {
  task note_screen {
    restart on (router.segments(), is_signed_in)

    match router.segments() {
      ["draft"] => forget()
      ["draft", "publish"] if is_signed_in => {}
      else => @has_been_away.set(true)
    }
  }
}

// For the publishing screen, which is showing the proposal with that digest.
pub helper watching(digest: Text) {
  live is_saving = not Server.publishing.mark.pending.is_empty()
    or not Server.publishing.explain.pending.is_empty()
    or not Server.publishing.undo.pending.is_empty()
    or not Server.publishing.publish.pending.is_empty()

  var was_saving = false
  live is_outdated = @look.value is not :not_taken and @look.value != :taken(digest)

  task take_first_look {
    if not @has_been_away.value or @look.value is :not_taken { take_afresh() }
  }

  // What comes with the answer to their own press is their own change, or one that it tells them
  // of.
  task note_changes {
    restart on (digest, @is_saving)

    if @look.value is :taken(seen) and seen != digest {
      if @was_saving { take_afresh() } else { @look.set(:outdated) }
    }

    @was_saving = @is_saving
  }

  // Fails with what they're told, if the press is stopped.
  pub fn stop_if_outdated() {
    if not @is_outdated { return }
    take_afresh()
    fail calls.invalid(refusals.draft_has_changed)
  }

  fn take_afresh() { @look.set(:taken(digest)) }
}
