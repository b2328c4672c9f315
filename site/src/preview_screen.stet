// Lets a lawyer see the draft as customers would, before it's published.
import ../../src/previews { Audience }
import ./due_clauses { ChangedDefinitions, DueClauses }
import ./layout { Shell }

view PreviewScreen(accepted: Int) at "/draft/preview/{accepted}" in Shell {
  live review = await Server.previews.as_customer(accepted)

  <title>"Preview"</title>
  <header>
    <hgroup>
      <h1>"Preview for customers on edition {accepted}"</h1>
      <p>"This is what they'd be asked, going by the changes that are marked so far."</p>
    </hgroup>
    <a class="button" href="/draft/publish">"Back to publishing"</a>
  </header>
  if @review.clauses.is_empty() { <p class="empty">"They wouldn't be asked anything."</p> }
  <ChangedDefinitions review={@review}/>
  <DueClauses review={@review}/>
}

pub view Audiences(audiences: List<Audience>) {
  if audiences.is_empty() { return }
  <div class="card stack audiences">
    <hgroup><h2>"Who will be asked"</h2><p>"By the edition that they last agreed to."</p></hgroup>
    <ul class="list">
      for audience in audiences {
        <li>
          <div>
            <span>"Edition {audience.accepted}"</span>
            <small>{audience.customer_count.with_noun("customer", "customers")}</small>
          </div>
          <a href="/draft/preview/{audience.accepted}">
            {audience.due_count.with_noun("clause", "clauses")}
          </a>
        </li>
      }
    </ul>
  </div>
}
