// One edition in full, and how it differs from an earlier one.
import browser
import icons { Icon }
import locale
import router
import ../../src/editions
import ./layout { Shell }
import ./paper { Paper }
import ./redline { DocumentRedline }

view EditionScreen(number: Int) at "/editions/{number}" in Shell {
  live edition = await Server.editions.whole(number)

  <title>"Edition {number}"</title>
  <header>
    <hgroup>
      <h1>"Terms of service, edition {number}"</h1>
      <p>"Published {locale.date_time(@edition.published_at)}"</p>
    </hgroup>
    <button on.click={Files.download(File([@edition.text], "terms-edition-{number}.txt"))}>
      <Icon name={icons.download}/>"Download the text"
    </button>
  </header>
  if number != @edition.latest_number {
    <p class="alert warning">
      "This edition has been replaced. "
      <a href="/editions/{@edition.latest_number}">"Read the current one"</a>
    </p>
  }
  <Paper document={@edition.document}/>
  <small class="muted fingerprint">
    "The SHA-256 of this edition's text is " <code>{@edition.fingerprint}</code>
  </small>
}

view ComparisonScreen(number: Int, earlier: Int) at "/editions/{number}/since/{earlier}" in Shell {
  live after = await Server.editions.whole(number)
  live before = await Server.editions.whole(earlier)

  <title>"Editions {earlier} and {number}"</title>
  <header>
    <hgroup>
      <h1>"From edition {earlier} to edition {number}"</h1>
      <p>
        "Every difference, however small. Added words are underlined, and removed ones are struck out."
      </p>
    </hgroup>
    if number > 2 {
      <select
        aria-label="Compare with"
        value={earlier}
        on.change={router.push("/editions/{number}/since/{value}")}
      >
        for other in 1..number { <option value={other}>"Since edition {other}"</option> }
      </select>
    }
  </header>
  <div class="card sheet"><DocumentRedline before={@before.document} after={@after.document}/></div>
}
