// A customer's record, as they see it and as a lawyer does.
import locale
import ../../src/consenting { Receipt }
import ../../src/customers
import ../../src/notices { Letter }
import ./layout { Shell }

view OwnRecordScreen() at "/record" in Shell {
  live receipts = await Server.consenting.record()
  live letters = await Server.notices.record()

  <title>"Your record"</title>
  <hgroup>
    <h1>"Your record"</h1>
    <p>"Each time that you've agreed, and the exact text that you agreed to."</p>
  </hgroup>
  <Receipts receipts={@receipts}/>
  <Letters letters={@letters}/>
}

view CustomerRecordScreen(id: Text) at "/customers/{id}" in Shell {
  live record = await Server.customers.record(id)

  <title>{@record.name}</title>
  <hgroup><h1>{@record.name}</h1><p>{@record.email}</p></hgroup>
  <Receipts receipts={@record.receipts}/>
  <Letters letters={@record.letters}/>
}

view Receipts(receipts: List<Receipt>) {
  if receipts.is_empty() { <p class="empty">"No consent has been given yet."</p> }
  <ol class="timeline">
    for index, receipt in receipts key receipt.edition {
      <li class="stack">
        <div class="row">
          <h2><a href="/editions/{receipt.edition}">"Agreed to edition {receipt.edition}"</a></h2>
          <small class="muted">{locale.date_time(receipt.at)}</small>
        </div>
        <p class="legal">
          if index == receipts.size - 1 {
            "Shown in full."
          } else {
            "Asked about: {receipt.clauses.join("; ")}."
          }
        </p>
        <small class="muted fingerprint">"SHA-256 " <code>{receipt.fingerprint}</code></small>
      </li>
    }
  </ol>
}

view Letters(letters: List<Letter>) {
  if letters.is_empty() { return }
  <section class="letters">
    <h2>"Notices and reminders"</h2>
    <ul class="list">
      for letter in letters key "{letter.purpose.name} {letter.edition}" {
        <li>
          <div>"{letter.purpose.title} of edition {letter.edition}"</div>
          match letter.delivery {
            :waiting => <span class="status warning">"Waiting"</span>
            :dropped => <span class="status muted">"Dropped"</span>
            :failed => <span class="status danger">"Failed"</span>
            :sent(at) => <span class="status success">"Sent {locale.date_time(at)}"</span>
          }
        </li>
      }
    </ul>
  </section>
}
