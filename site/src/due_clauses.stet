// The clauses that a customer has to accept again, each with its reasons, and the definitions
// whose changes reached them.
import icons { Icon }
import ../../share/document { Document, Id, read_alike }
import ../../src/reasons { Reason, Term }
import ../../src/review { DueClause, Review }
import ./side_by_side { SideBySide }

// A definition may have reached several clauses, and changed in several editions, but is shown
// once.
pub view ChangedDefinitions(review: Review) {
  live reasons = review.clauses.flat_map(clause => clause.reasons)
  live ids = Set.of(@reasons.filter_map(reason => reason.trail.last()?.id))
    .keys()
    .filter(id => review.before.provisions.has(id) or review.after.provisions.has(id))

  if @ids.is_empty() { return }
  <article class="card stack definitions">
    <h2>
      if @ids.size == 1 { "Changed definition" } else { "Changed definitions" }
    </h2>
    for id in @ids { <SideBySide review={review} id={id}/> }
  </article>
}

pub view DueClauses(review: Review) {
  for clause in review.clauses { <DueCard review={review} clause={clause}/> }
}

view DueCard(review: Review, clause: DueClause) {
  <article class="card stack due">
    <h2>
      if review.after.provisions.has(clause.id) {
        "{review.after.heading_of(clause.id)}"
      } else {
        "{review.before.provision(clause.id).title} (removed)"
      }
    </h2>
    if has_same_words(review, clause.id) {
      <div><span class="badge same-words">"Same words as you accepted"</span></div>
    }
    for index, reason in clause.reasons key index {
      <div class="reason">
        <Icon name={icons.corner_down_right}/>
        <div>
          <p class="why">{explanation(review, clause, reason)}</p>
          if not reason.note.is_blank() { <p class="muted note">"In our words: {reason.note}"</p> }
        </div>
      </div>
    }
    <SideBySide review={review} id={clause.id}/>
  </article>
}

fn has_same_words(review: Review, id: Id) -> Bool {
  review.before.provisions.get(id) is some(accepted)
    and review.after.provisions.get(id) is some(current)
    and read_alike(accepted, current)
}

fn explanation(review: Review, clause: DueClause, reason: Reason) -> Text {
  event = match reason.change {
    :added => if reason.trail.is_empty() { "was added" } else { "was first defined" }
    :reworded => "changed substantially"
    :removed => "was removed"
  }

  is_undone = has_same_words(review, reason.trail.last()?.id else clause.id)
  sequel = if is_undone { " The wording is now back to what you accepted." } else { "" }
  "This clause {links(review.after, clause.id, reason.trail)}{event} in edition {reason.edition}.{sequel}"
}

// Spells out a trail. A link that's no longer in the text is put in the past.
fn links(document: Document, clause: Id, trail: [Term]) -> Text {
  var words = "", user = clause
  for term in trail {
    is_current = document.provisions.get(user) is some(provision) and provision.terms().has(term.id)
    words.add(if is_current { "uses" } else { "used" })
    words.add(" “{term.name}”, which ")
    user = term.id
  }

  words
}
