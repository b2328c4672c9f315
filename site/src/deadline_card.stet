// Shows a lawyer where one customer stands.
import locale
import ../../src/deadlines { Position }
import ./customers_screen { StatusLabel }

pub view DeadlineCard(position: Position) {
  <div class="card stack position">
    <dl class="row">
      <div><dt class="eyebrow">"Status"</dt><dd><StatusLabel status={position.status}/></dd></div>
      <div>
        <dt class="eyebrow">"Deadline"</dt>
        <dd>{position.deadline.map(at => locale.date_time(at)) else "None"}</dd>
      </div>
    </dl>
  </div>
}
