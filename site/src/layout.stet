// What the screens share.
import avatar { Avatar }
import icons { Icon }
import router
import widgets/dialog
import widgets/toasts
import widgets/tooltips
import ../../src/account { Profile }
import ./lawyer_look { Whereabouts }
import ./sign_in { SignInAgain }

// Goes around every screen, including the sign-in form.
pub view Layout(children: view()) {
  <title>"Fresh Consent"</title>
  if Server.session_ended { <SignInAgain/> }

  // An invisible screen keeps its typing and its scroll position.
  <div class.signed-out={Server.session_ended}>children()</div>
  <dialog.ConfirmDialog/>
  <toasts.ToastList/>
  <tooltips.Tooltips popup_class="tip"/>

  // The last title wins, and the screen's may be private.
  if Server.session_ended { <title>"Sign in again"</title> }
}

// Adds the bar along the top, with the links that suit whoever is looking.
pub view Shell(children: view()) in Layout {
  live profile = await Server.account.profile()

  <Whereabouts is_signed_in={@profile is not none and not Server.session_ended}/>
  <div class="shell">
    <header>
      <a class="brand" href="/"><Icon name={icons.scale}/>"Fresh Consent"</a>
      <nav aria-label="Main">
        if @profile?.is_lawyer == true {
          <NavLink section="draft"><Icon name={icons.pen_line}/>"Draft"</NavLink>
          <NavLink section="customers"><Icon name={icons.users}/>"Customers"</NavLink>
        } else if @profile is not none {
          <NavLink section=""><Icon name={icons.file_check}/>"Your terms"</NavLink>
          <NavLink section="record"><Icon name={icons.history}/>"Your record"</NavLink>
        }
        <NavLink section="editions"><Icon name={icons.library}/>"Editions"</NavLink>
        if @profile?.is_lawyer == true {
          <NavLink section="people"><Icon name={icons.key_round}/>"People"</NavLink>
        }
      </nav>
      <div class="row">
        if @profile is some(profile) {
          <SignedIn profile={profile}/>
        } else {
          <a class="button" href="/">"Sign in or join"</a>
        }
      </div>
    </header>
    <main class="flow">children()</main>
  </div>
}

view NavLink(section: Str, children: view()) {
  live is_current = (router.segments().first() else "") == section

  <a
    href={if section.is_empty() { "/" } else { "/{section}" }}
    aria-current={if @is_current { "page" }}
  >
    children()
  </a>
}

view SignedIn(profile: Profile) {
  // This brings in a colleague's edit, or a new edition, as soon as it's saved.
  task live { await Server.follow_changes() }

  <a class="button ghost" href="/account" aria-label="Your account">
    <Avatar name={profile.name}/>
    <span class="wide-only">{profile.name}</span>
  </a>
  <button class="ghost" on.click={Server.sign_out("/")}>"Sign out"</button>
}

// An input and its label. If what's typed is refused, Stet puts the reason after the label, inside
// the div.
pub view Field(label: Str, ...input) {<div><label>{label} <input .../></label></div>}
