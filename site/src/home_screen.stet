// A customer's first screen, which has whatever they need to accept.
import icons { Icon }
import locale
import router
import ../../src/account
import ../../src/consenting { Standing }
import ../../src/editions { ListedEdition }
import ./agreement { Agreement }
import ./customer_look
import ./due_clauses { ChangedDefinitions, DueClauses }
import ./layout { Shell }
import ./paper { Paper }

view HomeScreen() at "/" in Shell {
  live standing = await Server.consenting.standing()
  live published = await Server.editions.list()
  live profile = await Server.account.profile()

  <title>"Your terms"</title>
  if @profile?.is_lawyer == true {
    <ToDraft/>
  } else if @standing is some(standing) {
    if standing.review.clauses.is_empty() {
      <UpToDate standing={standing}/>
    } else {
      <Agreement standing={standing}>
        if standing.review.accepted == 0 {
          <FirstConsent standing={standing}/>
        } else {
          <FreshConsent standing={standing} published={@published}/>
        }
      </Agreement>
    }
  } else {
    <h1>"Your terms"</h1>
    <p class="empty">"No terms have been published yet, so there's nothing to agree to."</p>
  }
}

// A lawyer has nothing to agree to, and starts at the draft.
view ToDraft() {
  task redirect { router.replace("/draft") }

  <a href="/draft">"Go to the draft"</a>
}

view FirstConsent(standing: Standing) {
  <hgroup>
    <h1>"Please read our terms"</h1>
    <p>
      "You only have to read all of this once. If it changes, we'll show you just what matters."
    </p>
  </hgroup>
  <Paper document={standing.review.after}/>
}

view FreshConsent(standing: Standing, published: List<ListedEdition>) {
  live review = standing.review
  live missed = published.filter(it => @review.accepted < it.number <= @review.edition).reversed()

  <hgroup>
    <h1>"{@review.clauses.size.with_noun("clause needs", "clauses need")} your consent"</h1>
    <p>{last_agreed(standing)}</p>
  </hgroup>
  if standing.position.status == :declined and standing.last_decline is some(last) {
    <p class="alert primary declined" role="status">
      "You declined edition {last.edition} on {locale.moment_date(last.at)}. You can still agree."
    </p>
  }
  if standing.position.deadline is some(deadline) {
    shown = locale.date_time(deadline)
    match standing.position.status {
      :overdue => <p class="alert danger deadline">
        "Your deadline was {shown}. You can still answer."
      </p>
      :declined => <p class="muted deadline">"Deadline: {shown}"</p>
      else => <p class="alert deadline">"Your deadline is {shown}."</p>
    }
  }

  // The summaries may be long, and mustn't push these off a phone's first screen.
  <ChangedDefinitions review={@review}/>
  <p class="eyebrow">"Since you agreed"</p>
  <ul class="missed">
    for edition in @missed {
      <li>
        <span class="badge">"Edition {edition.number}"</span>
        <span class="legal">{edition.summary}</span>
      </li>
    }
  </ul>
  <DueClauses review={@review}/>
}

view UpToDate(standing: Standing) {
  live review = standing.review

  task forget_look { customer_look.forget(standing) }

  <div class="card stack settled" role="status">
    <Icon name={icons.badge_check}/>
    <h1>"You're up to date"</h1>
    <p>{last_agreed(standing)}</p>
    if @review.edition != @review.accepted {
      <p class="muted">
        "Edition {@review.edition} is now current, and nothing in it needs your consent. "
        <a href="/editions/{@review.edition}/since/{@review.accepted}">"See the differences"</a>
      </p>
    }
    <a class="button" href="/editions/{@review.accepted}">"Read what you agreed to"</a>
  </div>
}

fn last_agreed(standing: Standing) -> Text {
  at = standing.accepted_at else return ""
  "You agreed to edition {standing.review.accepted} on {locale.moment_date(at)}."
}
