// What a visitor sees in place of any screen that needs an account.
import ./sign_in { SignInForm }

pub view Welcome() {
  <div class="welcome">
    <div class="stack">
      <h1>"When the terms change, read only what changed for you."</h1>
      <p class="muted">
        "We show you each clause that needs your consent again, beside the words that you last accepted, and tell you why."
      </p>
      <a href="/editions">"Read the terms without signing in"</a>
    </div>
    <SignInForm/>
  </div>
}
