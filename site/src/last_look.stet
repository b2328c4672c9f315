// Whether the draft is still the one that a lawyer looked over, for as long as they're publishing
// it.
import json { Json }
import router
import storage
import ../../src/publishing

// It's outdated once someone else's change has come, even if that's then undone.
type Look = not_taken | taken(digest: Text) | outdated
Look is Json

live look = storage.slot("look", Look.not_taken, area: :session, shows_notice: false)

// Signing in may load the page afresh, and only this tells that from a reload. It's set while
// nobody is signed in, so it can't be the account's own.
live has_been_away = storage.slot("away", false, area: :tab, shows_notice: false)

// For the layout. The look lasts through other screens and a sign-in, and ends at the draft.
pub view Whereabouts(is_signed_in: Bool) {
  task follow {
    restart on (router.segments(), is_signed_in)

    match router.segments() {
      ["draft"] => forget()
      ["draft", "publish"] if is_signed_in => {}
      else => @has_been_away.set(true)
    }
  }
}

pub fn forget() {
  @look.set(:not_taken)
  @has_been_away.set(false)
}

// For the publishing screen, which is showing the proposal with that digest.
pub helper watching(digest: Text) {
  live is_saving = not Server.publishing.mark.pending.is_empty()
    or not Server.publishing.explain.pending.is_empty()
    or not Server.publishing.undo.pending.is_empty()
    or not Server.publishing.publish.pending.is_empty()

  var was_saving = false
  pub live has_changed = @look.value is not :not_taken and @look.value != :taken(digest)

  task begin {
    if not @has_been_away.value or @look.value is :not_taken { take_afresh() }
  }

  // What comes with the answer to their own press is their own change, or one that it tells them
  // of.
  task follow {
    restart on (digest, @is_saving)

    if @look.value is :taken(seen) and seen != digest {
      if @was_saving { take_afresh() } else { @look.set(:outdated) }
    }

    @was_saving = @is_saving
  }

  pub fn take_afresh() { @look.set(:taken(digest)) }
}
