// Puts a reason why a clause is due into words.
import ../../share/document { Document, Id, read_alike }
import ../../src/changes { ChangeKind }
import ../../src/reasons { Reason, Term }
import ../../src/review { DueClause, Review }
import ./namesakes { Title }

pub fn explanation(review: Review, clause: DueClause, reason: Reason) -> Text {
  source = source_of(clause, reason)
  title = namesakes.title_of(review, source)
  sentences: List<Text?> = [
    what_changed(review, clause, reason, title),
    when_brought_back(review, clause, title),
    if has_same_words(review, source) {
      "The wording is now back to what you accepted."
    } else {
      none
    },
  ]

  sentences.filter_map(it => it).join(" ")
}

pub fn has_same_words(review: Review, id: Id) -> Bool {
  review.before.provisions.get(namesakes.original_of(review, id)) is some(accepted)
    and review.after.provisions.get(id) is some(current)
    and read_alike(accepted, current)
}

// The clause or the definition that changed.
fn source_of(clause: DueClause, reason: Reason) -> Id { reason.trail.last()?.id else clause.id }

fn what_changed(review: Review, clause: DueClause, reason: Reason, title: Title) -> Text {
  // A namesake may have been added under another title, and only taken this one later.
  edition = match (reason.change, title) {
    (:added, :brought_back(_, _, edition)) => edition
    else => reason.edition
  }

  happened = event(reason.change, title, reason.trail.is_empty())
  "This clause {links(review.after, clause.id, reason.trail)}{happened} in edition {edition}."
}

table event(change: ChangeKind, title: Title, is_clause: Bool) -> Str {
  :reworded | _                      | _     => "changed substantially"
  :removed  | _                      | _     => "was removed"
  :added    | :brought_back(_, _, _) | _     => "was brought back"
  :added    | _                      | true  => "was added"
  :added    | :freed_by_renaming     | false => "was defined afresh"
  :added    | :no_namesake           | false => "was first defined"
}

// Spells out a trail. A link that's no longer in the text is put in the past.
fn links(document: Document, clause: Id, trail: [Term]) -> Text {
  var words = "", user = clause
  for term in trail {
    is_current = document.provisions.get(user) is some(provision) and provision.terms().has(term.id)
    words.add(if is_current { "uses" } else { "used" })
    words.add(" “{term.name}”, which ")
    user = term.id
  }

  words
}

// This is only needed if none of the clause's reasons says so. That's when the namesake was added
// as a minor change, or when this clause is its original.
fn when_brought_back(review: Review, clause: DueClause, title: Title) -> Text? {
  :brought_back(namesake, original, edition) = title else return none
  if clause.reasons.any(it => it.change == :added and source_of(clause, it) == namesake) {
    return none
  }

  "“{review.before.provision(original).title}” was brought back in edition {edition}."
}
