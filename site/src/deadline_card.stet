// Shows a lawyer where one customer stands, and takes a new deadline for them.
import calls
import locale
import widgets/toasts
import ../../src/deadlines { Position }
import ../../src/new_deadlines { Days, Replaced }
import ./customers_screen { StatusLabel }

pub view DeadlineCard(customer_id: Text, position: Position) {
  live replaced = Replaced { customer_id, deadline: position.deadline }
  live decision = calls.deciding_on(@replaced)

  fn set_deadline(days: Days) {
    // If they've just agreed, `decision` would only say that something has changed.
    // allow(unchecked-edit): The server always refuses one with no deadline, and says why.
    seen = if position.deadline is none { calls.Seen.of(@replaced) } else { @decision.seen }
    await Server.new_deadlines.set(seen, days)
    toasts.show("The new deadline is set. No mail was sent.", kind: :success)
  }

  <div class="card stack position">
    <dl class="row">
      <div><dt class="eyebrow">"Status"</dt><dd><StatusLabel status={position.status}/></dd></div>
      <div>
        <dt class="eyebrow">"Deadline"</dt>
        <dd>{position.deadline.map(at => locale.date_time(at)) else "None"}</dd>
      </div>
    </dl>
    <form on.submit={await set_deadline(form)}>
      <div>
        <label>"Days from now" <input name="days" inputmode="numeric" value="14" required/></label>
      </div>
      <button class="primary">"Set a new deadline"</button>
    </form>
  </div>
}
