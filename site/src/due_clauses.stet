// The clauses that a customer has to accept again, each with its reasons, and the definitions
// whose changes reached them.
import icons { Icon }
import ../../share/document { Document, Id, read_alike }
import ../../src/namesakes { Namesake }
import ../../src/reasons { Reason, Term }
import ../../src/review { DueClause, Review }
import ./side_by_side { SideBySide, accepted_id }

// A definition may have reached several clauses, and changed in several editions, but is shown
// once.
pub view ChangedDefinitions(review: Review) {
  live reasons = review.clauses.flat_map(clause => clause.reasons)
  live ids = Set.of(
    @reasons.filter_map(reason => reason.trail.last().map(it => successor(review, it.id)))
  )
    .keys()
    .filter(id => review.before.provisions.has(id) or review.after.provisions.has(id))

  if @ids.is_empty() { return }
  <article class="card stack definitions">
    <h2>
      if @ids.size == 1 { "Changed definition" } else { "Changed definitions" }
    </h2>
    for id in @ids { <SideBySide review={review} id={id}/> }
  </article>
}

pub view DueClauses(review: Review) {
  for clause in review.clauses { <DueCard review={review} clause={clause}/> }
}

view DueCard(review: Review, clause: DueClause) {
  <article class="card stack due">
    <h2>
      if review.after.provisions.has(clause.id) {
        "{review.after.heading_of(clause.id)}"
      } else {
        "{review.before.provision(clause.id).title} (removed)"
      }
    </h2>
    if has_same_words(review, clause.id) {
      <div><span class="badge same-words">"Same words as you accepted"</span></div>
    }
    for index, reason in clause.reasons key index {
      <div class="reason">
        <Icon name={icons.corner_down_right}/>
        <div>
          <p class="why">{explanation(review, clause, reason)}</p>
          if not reason.note.is_blank() { <p class="muted note">"In our words: {reason.note}"</p> }
        </div>
      </div>
    }
    <SideBySide review={review} id={clause.id}/>
  </article>
}

fn has_same_words(review: Review, id: Id) -> Bool {
  review.before.provisions.get(accepted_id(review, id)) is some(accepted)
    and review.after.provisions.get(id) is some(current)
    and read_alike(accepted, current)
}

fn explanation(review: Review, clause: DueClause, reason: Reason) -> Text {
  source = source_of(clause, reason)
  comeback = comeback_of(review, source)
  (event, edition) = match reason.change {
    :added if comeback is some(it) => ("was brought back", it.edition)
    :added if reason.trail.is_empty() => ("was added", reason.edition)
    :added if review.namesakes.has(source) => ("was defined afresh", reason.edition)
    :added => ("was first defined", reason.edition)
    :reworded => ("changed substantially", reason.edition)
    :removed => ("was removed", reason.edition)
  }

  var words =
    "This clause {links(review.after, clause.id, reason.trail)}{event} in edition {edition}."
  if comeback is some(it) and not tells_of_arrival(clause, successor(review, source)) {
    words.add(
      " “{review.before.provision(it.accepted).title}” was brought back in edition {it.edition}."
    )
  }

  if has_same_words(review, source) { words.add(" The wording is now back to what you accepted.") }
  words
}

// The clause or the definition that changed.
fn source_of(clause: DueClause, reason: Reason) -> Id { reason.trail.last()?.id else clause.id }

// No reason does if it came as a minor change, or if this is the clause that it replaces.
fn tells_of_arrival(clause: DueClause, id: Id) -> Bool {
  clause.reasons.any(it => it.change == :added and source_of(clause, it) == id)
}

// If what they accepted has been removed and then brought back, this is its new id.
fn successor(review: Review, id: Id) -> Id {
  if review.after.provisions.has(id) { return id }
  review.namesakes.keys()
      .last_where(it => accepted_id(review, it) == id and review.after.provisions.has(it))
    else id
}

// A title isn't brought back if what had it has only been renamed.
fn comeback_of(review: Review, id: Id) -> Namesake? {
  namesake = try review.namesakes.get(successor(review, id))
  if review.after.provisions.has(namesake.accepted) { none } else { namesake }
}

// Spells out a trail. A link that's no longer in the text is put in the past.
fn links(document: Document, clause: Id, trail: [Term]) -> Text {
  var words = "", user = clause
  for term in trail {
    is_current = document.provisions.get(user) is some(provision) and provision.terms().has(term.id)
    words.add(if is_current { "uses" } else { "used" })
    words.add(" “{term.name}”, which ")
    user = term.id
  }

  words
}
