// The clauses that a customer has to accept again, each with its reasons.
import icons { Icon }
import ../../src/reasons { Reason }
import ../../src/review { DueClause, Review }
import ./side_by_side { SideBySide }

pub view DueClauses(review: Review) {
  for clause in review.clauses { <DueCard review={review} clause={clause}/> }
}

view DueCard(review: Review, clause: DueClause) {
  // A definition may have changed in several editions, but is shown once.
  live definitions = Set.of(clause.reasons.filter_map(reason => reason.trail.last()?.id)).keys()

  <article class="card stack due">
    <h2>
      if review.after.provisions.has(clause.id) {
        "{review.after.heading_of(clause.id)}"
      } else {
        "{review.before.provision(clause.id).title} (removed)"
      }
    </h2>
    for index, reason in clause.reasons key index {
      <div class="reason">
        <Icon name={icons.corner_down_right}/>
        <div>
          <p class="why">{explanation(review, clause, reason)}</p>
          if not reason.note.is_blank() { <p class="muted note">"In our words: {reason.note}"</p> }
        </div>
      </div>
    }
    <SideBySide review={review} id={clause.id}/>
    for id in @definitions if review.before.provisions.has(id) or review.after.provisions.has(id) {
      <SideBySide review={review} id={id}/>
    }
  </article>
}

fn explanation(review: Review, clause: DueClause, reason: Reason) -> Text {
  uses = reason.trail.map(term => "uses “{term.name}”, which ").join("")
  event = match reason.change {
    :added => if reason.trail.is_empty() { "was added" } else { "was first defined" }
    :reworded => "changed substantially"
    :removed => "was removed"
  }

  changed = reason.trail.last()?.id else clause.id
  is_undone = review.before.provisions.get(changed) == review.after.provisions.get(changed)
  sequel = if is_undone { " That has since been undone." } else { "" }
  "This clause {uses}{event} in edition {reason.edition}.{sequel}"
}
