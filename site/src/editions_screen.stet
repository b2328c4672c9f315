// Every edition that has been published, newest first.
import locale
import ../../src/editions
import ./layout { Shell }

view EditionsScreen() at "/editions" in Shell {
  live published = await Server.editions.list()

  <title>"Editions"</title>
  <hgroup>
    <h1>"Editions"</h1>
    <p>"Each edition of the terms stays here, exactly as it was published."</p>
  </hgroup>
  if @published.is_empty() { <p class="empty">"No terms have been published yet."</p> }
  <ul class="list">
    for edition in @published {
      <li>
        <div>
          <h2>"Edition {edition.number}"</h2>
          <p>{edition.summary}</p>
          <small>"Published {locale.moment_date(edition.published_at)}"</small>
        </div>
      </li>
    }
  </ul>
}
