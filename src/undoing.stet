// Undo, which puts a provision of the draft back as it was published. `undo` lists the steps.
import calls
import ../share/document { Document, Id, Piece, Provision, read_alike }
import ./draft { check_title_is_free }
import ./renaming { Renaming, Rewriter }

// What the draft becomes. Its texts still have to be carried over to the names in `document`.
pub data Undone { returned: List<Id>, document: Document, untouched: Map<Id, List<Id>> }

// One press of Undo on `id`, whose circle is `returning`.
data Undo {
  id: Id,
  returning: List<Id>,
  published: read Document,
  draft: read Document,
  renamed_before: Renaming,  // every renaming since the draft was last published
  renamed_after: Renaming,   // those that will be left once this is undone
}

// `id` has to have been published. This fails with words for the lawyer if it can't come back.
pub fn undo(id: Id, published: Document, draft: Document, untouched: Map<Id, List<Id>>) -> Undone {
  returning = circle_of(id, published, draft)
  check_titles_are_free(returning, published, draft)
  check_references_are_there(returning, published, draft)

  var document = put_back(returning, published, draft)
  press = Undo {
    id,
    returning,
    published,
    draft,
    renamed_before: Renaming.between(published.provisions, draft.provisions),
    renamed_after: Renaming.between(published.provisions, document.provisions),
  }

  restarted = press.restart_texts(edit document, untouched)
  press.check_texts_keep_their_terms(document, restarted)
  Undone { returned: returning, document, untouched: press.left_untouched(untouched) }
}

// ## What comes back, and where

// The removed clauses whose published references lead to `id` and back, in their published order.
// None of them can come back without the rest. Anything else is a circle by itself.
fn circle_of(id: Id, published: Document, draft: Document) -> List<Id> {
  if draft.provisions.has(id) or not published.order.has(id) { return [id] }
  needed = needed_by(id, published, draft)
  published.order.filter(it => needed.has(it) and needed_by(it, published, draft).has(id))
}

// That provision, then the removed clauses that it refers to, and then those that they lead to.
fn needed_by(id: Id, published: Document, draft: Document) -> Set<Id> {
  var found = Set.of([id]), waiting: List<Id> = [id]
  while waiting.pop() is some(next) {
    for cited in published.provision(next).references() {
      if found.has(cited) or draft.provisions.has(cited) { continue }
      found.add(cited)
      waiting.push(cited)
    }
  }

  found
}

fn check_titles_are_free(circle: [Id], published: Document, draft: Document) {
  for id in circle {
    provision = published.provision(id)
    check_title_is_free(draft, id, provision.kind, provision.title) catch refusal {
      if circle.size == 1 { fail refusal }
      fail calls.invalid("{refusal.message} Give it another heading first.")
    }
  }
}

fn check_references_are_there(circle: [Id], published: Document, draft: Document) {
  missing = needed_by(circle[0], published, draft).keys().filter(it => not circle.has(it))
  if missing.is_empty() { return }
  (who_needs, named) = if circle.size == 1 {
    ("This refers to", missing[0])
  } else {
    // The one that needs the fewest waits for nothing outside its own circle.
    fewest = missing.min_by(it => needed_by(it, published, draft).size) else panic("it isn't empty")
    ("This and the clauses that come back with it need", fewest)
  }

  fail calls.invalid("{who_needs} “{published.provision(named).title}”. Put that back first.")
}

// A removed clause returns to just after the last of those that came before it.
fn put_back(circle: [Id], published: Document, draft: Document) -> Document {
  var document = copy draft
  for id in circle { document.provisions[id] = published.provision(id) }
  for index, clause in published.order {
    if not circle.has(clause) or document.order.has(clause) { continue }
    earlier = published.order[..index].filter_map(other => document.number_of(other))
    document.order.insert(earlier.last() else 0, clause)
  }

  document
}

// ## What becomes of each text

// Renaming a term back would also rewrite the words that had its new name all along. So a text that
// only renaming has touched starts again from what was published, as one that's returning does.
// This returns the ids of both.
fn Undo.restart_texts(self, edit document: Document, untouched: Map<Id, List<Id>>) -> Set<Id> {
  var restarted = Set<Id>()
  for id, edit now in document.provisions {
    was = @published.provisions.get(id) else continue
    has_no_renaming_left = untouched.get(id) is some(renamed)
      and renamed.all(term => term == @id)
      and @renamed_after.terms_in(was).is_empty()
    if @returning.has(id)
        or has_no_renaming_left
        or has_words(now, @renamed_before.rewrite(was.body)) {
      now.body = @renamed_after.rewrite(was.body)
      restarted.add(id)
    }
  }

  restarted
}

// Undo is refused where renaming would be, except by a text that gets its published words back.
fn Undo.check_texts_keep_their_terms(self, document: Document, restarted: Set<Id>) {
  rewriter = Rewriter.between(@draft.provisions, document.provisions)
  for id, text in document.provisions {
    now = Provision { ..text, body: rewriter.carry_over(text.body) }
    if has_words_in(@published, id, now.body) { continue }
    if restarted.has(id) and has_words_in(@draft, id, now.body) { continue }
    found = if @returning.has(id) {
      @renamed_after.snag(@published.provision(id), now)
    } else if restarted.has(id) {
      @renamed_before.lost_term(@draft.provision(id), now)
    } else {
      rewriter.renaming.snag(text, now)
    }

    snag = found else continue
    advice = if @returning.has(snag.term) {
      "Reword that first."
    } else {
      "Undo that renaming first."
    }

    fail calls.invalid("{snag.message(document, id)} {advice}")
  }
}

// The term that's undone is no longer renamed in any text, and what has returned is untouched
// again.
fn Undo.left_untouched(self, take untouched: Map<Id, List<Id>>) -> Map<Id, List<Id>> {
  for _, edit renamed in untouched { renamed.retain(term => term != @id) }
  for id in @returning {
    untouched[id] = @renamed_after.terms_in(@published.provision(id))
  }

  untouched
}

fn has_words(text: Provision, take body: List<Piece>) -> Bool {
  read_alike(text, Provision { ..text, body })
}

fn has_words_in(document: Document, id: Id, body: [Piece]) -> Bool {
  document.provisions.get(id) is some(text) and has_words(text, body)
}
