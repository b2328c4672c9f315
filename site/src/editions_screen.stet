// Every edition that has been published, newest first.
import locale
import ../../src/editions { ListedEdition }
import ./layout { Shell }

view EditionsScreen() at "/editions" in Shell {
  live published = await Server.editions.list()

  <title>"Editions"</title>
  <hgroup>
    <h1>"Editions"</h1>
    <p>"Each edition of the terms stays here, exactly as it was published."</p>
  </hgroup>
  if @published.is_empty() { <p class="empty">"No terms have been published yet."</p> }
  <ol class="timeline">
    for edition in @published {
      <li class="stack">
        <div class="row">
          <h2><a href="/editions/{edition.number}">"Edition {edition.number}"</a></h2>
          if edition.number == @published.size { <span class="badge success">"Current"</span> }
          <small class="muted">{locale.moment_date(edition.published_at)}</small>
        </div>
        <p class="legal">{edition.summary}</p>
        if edition.number > 1 { <ChangeCounts edition={edition}/> }
      </li>
    }
  </ol>
}

view ChangeCounts(edition: ListedEdition) {
  <div class="row">
    if edition.substantial_count > 0 {
      <span class="badge warning">"{edition.substantial_count} substantial"</span>
    }
    if edition.minor_count > 0 { <span class="badge">"{edition.minor_count} minor"</span> }
    if edition.substantial_count + edition.minor_count == 0 {
      <span class="badge">"Only renumbered"</span>
    }
    <a href="/editions/{edition.number}/since/{edition.number - 1}">
      "Compare with edition {edition.number - 1}"
    </a>
  </div>
}
