// Where lawyers mark the draft's changes, and publish it.
import calls
import router
import widgets/dialog
import widgets/toasts
import ../../src/previews
import ../../src/publishing { NoticeDays, Plan, Summary, Unreached }
import ./change_card { ChangeCard }
import ./lawyer_look
import ./layout { Shell }
import ./preview_screen { Audiences }

view PublishScreen() at "/draft/publish" in Shell {
  live plan = await Server.publishing.plan()
  live audiences = await Server.previews.audiences()
  live proposal = @plan.proposal

  <title>"Publish edition {@proposal.edition}"</title>
  <header>
    <hgroup>
      <h1>"Publish edition {@proposal.edition}"</h1>
      <p>"A substantial change asks for fresh consent to every clause that it reaches."</p>
    </hgroup>
    <a class="button ghost" href="/draft">"Back to the draft"</a>
  </header>
  <div class="with-aside">
    <div class="stack">
      if @proposal.edition == 1 {
        <p class="empty">
          "There's nothing to mark in a first edition. Customers accept all of it."
        </p>
      } else {
        if @plan.changes.is_empty() { <p class="empty">"No wording has changed."</p> }
        for listed in @plan.changes key listed.change.id {
          <ChangeCard listed={listed} before={@plan.published} after={@proposal.document}/>
        }
        <Renumbering plan={@plan}/>
      }
    </div>
    <aside class="stack"><Audiences audiences={@audiences}/><PublishForm plan={@plan}/></aside>
  </div>
}

view Renumbering(plan: Plan) {
  live document = plan.proposal.document
  live moves = @document.order.filter_map(id => {
    (was, now) = (try plan.published.number_of(id), try @document.number_of(id))
    if was == now { none } else { some("{@document.provision(id).title}: {was} → {now}") }
  })

  if @moves.is_empty() { return }
  <div class="card stack renumbering">
    <hgroup>
      <h2>"Renumbered"</h2><p>"References follow by themselves, and nobody is asked about this."</p>
    </hgroup>
    <div class="row">
      for move in @moves { <span class="badge">{move}</span> }
    </div>
  </div>
}

view PublishForm(plan: Plan) {
  live look = lawyer_look.watching(plan.digest)
  live unreached = plan.unreached
  var ticked: List<Unreached> = []
  live may_go_ahead = @unreached.is_empty() or @ticked == @unreached

  task lapse {
    restart on @unreached

    @ticked = []
  }

  fn publish(summary: Summary, notice_days: NoticeDays) {
    question = "Publish edition {plan.proposal.edition}?"
    detail = "Customers will see it at once, and it can never be changed."
    if not await dialog.confirm(question, detail: detail, accept: "Publish") { return }
    @look.stop_if_outdated()

    // allow(unchecked-edit): `look` has just stopped for any change that a refresh has brought.
    seen = calls.Seen.of(plan.proposal)
    number = await Server.publishing.publish(seen, summary, @ticked, notice_days)
    lawyer_look.forget()
    toasts.show("Edition {number} is published.", kind: :success)
    router.push("/editions")
  }

  <form class="card" on.submit={await publish(form)}>
    <div>
      <label>
        "Summary for customers"
        <textarea
          name="summary"
          required
          placeholder="What's different, in a sentence or two"
        ></textarea>
      </label>
    </div>
    <div hidden={plan.proposal.edition == 1}>
      <label>
        "Notice period in days"
        <input name="notice_days" inputmode="numeric" value="30" required/>
      </label>
    </div>
    if plan.obstacle is some(reason) { <p class="alert warning">{reason}</p> }
    if not @unreached.is_empty() {
      <div class="alert warning stack unreached">
        <p>"These definitions have a substantial change that reaches no clause:"</p>
        <ul>
          for it in @unreached { <li>"“{it.name}”"</li> }
        </ul>
        <p>
          "A name may be spelled differently in the text. If so, nobody will be asked about the clauses that use it."
        </p>
        <label>
          <input
            type="checkbox"
            data-never-store=""
            checked={@may_go_ahead}
            on.change={@ticked = if checked { @unreached } else { [] }}
          />
          "Publish anyway"
        </label>
      </div>
    }
    <button class="primary" disabled={plan.obstacle is not none or not @may_go_ahead}>
      "Publish edition {plan.proposal.edition}"
    </button>
  </form>
}
