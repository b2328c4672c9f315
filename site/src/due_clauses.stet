// The clauses that a customer has to accept again, each with its reasons, and the definitions
// whose changes reached them.
import icons { Icon }
import ../../src/review { DueClause, Review }
import ./explanations { explanation, has_same_words }
import ./namesakes { namesake_of }
import ./side_by_side { SideBySide }

// A definition may have reached several clauses, and changed in several editions, but is shown
// once.
pub view ChangedDefinitions(review: Review) {
  live reasons = review.clauses.flat_map(clause => clause.reasons)
  live ids = Set.of(
    @reasons.filter_map(reason => reason.trail.last().map(it => namesake_of(review, it.id)))
  )
    .keys()
    .filter(id => review.before.provisions.has(id) or review.after.provisions.has(id))

  if @ids.is_empty() { return }
  <article class="card stack definitions">
    <h2>
      if @ids.size == 1 { "Changed definition" } else { "Changed definitions" }
    </h2>
    for id in @ids { <SideBySide review={review} id={id}/> }
  </article>
}

pub view DueClauses(review: Review) {
  for clause in review.clauses { <DueCard review={review} clause={clause}/> }
}

view DueCard(review: Review, clause: DueClause) {
  <article class="card stack due">
    <h2>{review.after.heading_since(review.before, clause.id)}</h2>
    if has_same_words(review, clause.id) {
      <div><span class="badge same-words">"Same words as you accepted"</span></div>
    }
    for index, reason in clause.reasons key index {
      <div class="reason">
        <Icon name={icons.corner_down_right}/>
        <div>
          <p class="why">{explanation(review, clause, reason)}</p>
          if not reason.note.is_blank() { <p class="muted note">"In our words: {reason.note}"</p> }
        </div>
      </div>
    }
    <SideBySide review={review} id={clause.id}/>
  </article>
}
