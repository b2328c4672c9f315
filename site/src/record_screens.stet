// A customer's record, as they see it and as a lawyer does.
import locale
import ../../src/consenting { Receipt }
import ../../src/customers
import ../../src/declining { DeclineReceipt }
import ../../src/letters { ListedLetter }
import ../../src/new_deadlines { ListedDeadline }
import ../../src/notices
import ./deadline_card { DeadlineCard }
import ./layout { Shell }

view OwnRecordScreen() at "/record" in Shell {
  live receipts = await Server.consenting.record()
  live declines = await Server.declining.record()
  live deadlines = await Server.new_deadlines.record()
  live letters = await Server.notices.record()

  <title>"Your record"</title>
  <hgroup>
    <h1>"Your record"</h1>
    <p>"Each time that you've agreed or declined, and the exact text that you answered."</p>
  </hgroup>
  <Answers receipts={@receipts} declines={@declines}/>
  <NewDeadlines deadlines={@deadlines}/>
  <Letters letters={@letters}/>
}

view CustomerRecordScreen(id: Text) at "/customers/{id}" in Shell {
  live record = await Server.customers.record(id)

  <title>{@record.name}</title>
  <hgroup><h1>{@record.name}</h1><p>{@record.email}</p></hgroup>
  <DeadlineCard customer_id={id} position={@record.position}/>
  <Answers receipts={@record.receipts} declines={@record.declines}/>
  <NewDeadlines deadlines={@record.new_deadlines}/>
  <Letters letters={@record.letters}/>
}

data Answer { key title: Text, edition: Int, at: Moment, detail: Text, fingerprint: Text }

// Gives the newest first. Nobody can decline an edition after agreeing to it.
fn answers(receipts: [Receipt], declines: [DeclineReceipt]) -> List<Answer> {
  first = receipts.last()?.edition
  agreed = receipts.map(it => Answer {
    title: "Agreed to edition {it.edition}",
    edition: it.edition,
    at: it.at,
    detail: if it.edition == first {
      "Shown in full."
    } else {
      "Asked about: {it.clauses.join("; ")}."
    },
    fingerprint: it.fingerprint,
  })

  declined = declines.map(it => Answer {
    title: "Declined edition {it.edition}",
    edition: it.edition,
    at: it.at,
    detail: if it.reason.is_blank() { "No reason was given." } else { "Reason: {it.reason}" },
    fingerprint: it.fingerprint,
  })

  (agreed + declined).sorted_by(it => -it.edition)
}

view Answers(receipts: List<Receipt>, declines: List<DeclineReceipt>) {
  if receipts.is_empty() { <p class="empty">"No consent has been given yet."</p> }
  <ol class="timeline">
    for answer in answers(receipts, declines) {
      <li class="stack">
        <div class="row">
          <h2><a href="/editions/{answer.edition}">{answer.title}</a></h2>
          <small class="muted">{locale.date_time(answer.at)}</small>
        </div>
        <p class="legal">{answer.detail}</p>
        <small class="muted fingerprint">"SHA-256 " <code>{answer.fingerprint}</code></small>
      </li>
    }
  </ol>
}

view NewDeadlines(deadlines: List<ListedDeadline>) {
  if deadlines.is_empty() { return }
  <section class="new-deadlines">
    <h2>"New deadlines"</h2>
    <ul class="list">
      for it in deadlines {
        <li>
          <div>{locale.date_time(it.deadline)}</div>
          <small class="muted">"Set {locale.date_time(it.set_at)}"</small>
        </li>
      }
    </ul>
  </section>
}

view Letters(letters: List<ListedLetter>) {
  if letters.is_empty() { return }
  <section class="letters">
    <h2>"Notices and reminders"</h2>
    <ul class="list">
      for index, letter in letters key index {
        <li>
          <div>"{letter.purpose.title} of edition {letter.edition}"</div>
          match letter.delivery {
            :waiting => <span class="status warning">"Waiting"</span>
            :dropped => <span class="status muted">"Dropped"</span>
            :failed => <span class="status danger">"Failed"</span>
            :sent(at) => <span class="status success">"Sent {locale.date_time(at)}"</span>
          }
        </li>
      }
    </ul>
  </section>
}
