// The next edition, while lawyers are working on it. Each edit either fails with words for the
// lawyer, or leaves a whole document.
import calls
import server/store
import ../share/document { Document, Id, Kind, Provision, Provisions, reads_the_same }
import ../share/glossary { Glossary }
import ../share/markup
import ./changes { Mark, Marks, Note, Weight, change_of }
import ./renaming { Rewriter }
import ./undoing { Undone }

const max_title_chars = 100
const max_text_chars = 20_000

// A provision as it's typed.
pub data Wording { title: Text, text: Text }

// A weight is a judgment of one wording, so it goes when that changes. A note stays to be used
// again.
pub type Draft {
  pub readonly document: Document = Document {},
  weights: Map<Id, Weight> = Map(),
  notes: Map<Id, Note> = Map(),
  next_id: Id = 1,

  // Each published text that nobody has retyped, with the terms that have been renamed in it.
  untouched: Map<Id, List<Id>> = Map(),
}
  // This covers every edit, even one that's added later.
  claim every method { drops_stale_weights(old self, self) }

spec fn drops_stale_weights(before: Draft, after: Draft) -> Bool {
  every id: Id {
    if after.weights.has(id) {
      match (before.document.provisions.get(id), after.document.provisions.get(id)) {
        (some(was), some(now)) => reads_the_same(was, now)
        (none, none) => true
        else => false
      }
    }
  }
}

pub Draft is store.Row

pub fn Draft.new() -> Draft { Draft {} }

pub fn Draft.wording_of(self, id: Id) -> Wording {
  Wording { title: @existing(id).title, text: markup.write(@document, id) }
}

pub fn Draft.existing(self, id: Id) -> read Provision {
  @document.provisions.get(id) else fail calls.not_found("That has been removed from the draft.")
}

// ## Editing

pub fn Draft.add(edit self, kind: Kind, wording: Wording) -> Id {
  id = @next_id
  var document = copy @document
  document.provisions[id] = @read_wording(id, kind, wording)
  if kind == :clause { document.order.push(id) }
  @revise(document)
  @next_id += 1
  id
}

pub fn Draft.reword(edit self, id: Id, wording: Wording) {
  var document = copy @document
  document.provisions[id] = @read_wording(id, @existing(id).kind, wording)
  if document.provision(id).title != @existing(id).title { @check_mentions_follow(document) }
  if document.provision(id).body != @existing(id).body { _ = @untouched.swap_remove(id) }
  @revise(document)
}

pub fn Draft.remove(edit self, id: Id) {
  var document = copy @document
  document.provisions.retain((other, _) => other != id)
  document.order.retain(other => other != id)
  for other, provision in document.provisions {
    if provision.references().has(id) {
      fail calls.invalid("{@document.heading_of(other)} refers to this clause. Reword that first.")
    }
  }

  _ = @untouched.swap_remove(id)
  @revise(document)
}

// Puts a clause just before another, or else last.
pub fn Draft.move(edit self, id: Id, before: Id?) {
  // Renumbering changes no wording, and no mark.
  claim identical(@document.provisions, old @document.provisions)
  claim identical(@weights, old @weights)

  var order = copy @document.order
  from = order.find(id) else fail calls.not_found("That clause has been removed from the draft.")
  _ = order.remove(from)
  to = if before is some(other) { order.find(other) } else { some(order.size) }
  order.insert(to else fail calls.invalid("The clauses have changed. Try moving it again."), id)
  @document.order = order
}

// To a customer, what's been removed and then added under the same title is one provision. So it
// gets its published id back.
pub fn Draft.reclaim_ids(edit self, published: Provisions) {
  for id, was in published {
    invariant drops_stale_weights(old self, self)

    if @document.provisions.has(id) { continue }
    newcomer = @document.find(was.kind, was.title) else continue

    // A name with other capitals may not be found where the old one was, so that stays a removal.
    if published.has(newcomer) or @document.provision(newcomer).title != was.title { continue }
    @change_id(newcomer, id)
  }
}

fn Draft.change_id(edit self, from: Id, to: Id) {
  claim drops_stale_weights(old self, self)
  claim every id: Id {
    if @weights.has(id) { (old @weights).has(id) }
  }

  var document = copy @document
  document.provisions[to] = @document.provision(from)
  document.provisions.retain((id, _) => id != from)
  document.order = document.order.map(id => if id == from { to } else { id })
  for _, edit provision in document.provisions {
    for edit piece in provision.body {
      if piece == :reference(from) { piece = :reference(to) }
    }
  }

  @revise(document)
  @notes[to] = @note_on(from)
}

fn Draft.read_wording(self, id: Id, kind: Kind, wording: Wording) -> Provision {
  typed = markup.tidy_line(wording.title)
  title = if kind == :clause { typed[..] } else { markup.unquoted(typed) }
  if title.is_empty() or title.char_count() > max_title_chars or title.has('[') or title.has(']') {
    fail calls.invalid(
      "Use 1 to {max_title_chars} characters, and no square brackets.",
      field: "title",
    )
  }

  if markup.tidy_line(wording.text).is_empty() or wording.text.char_count() > max_text_chars {
    fail calls.invalid("Write 1 to {max_text_chars.with_commas()} characters.", field: "text")
  }

  check_title_is_free(@document, id, kind, title)
  body = markup.parse(@document, wording.text) catch mistake {
    fail calls.invalid(mistake.message(), field: "text")
  }

  Provision { kind, title, body: Glossary.of(@document.provisions).link(body) }
}

pub fn check_title_is_free(document: Document, id: Id, kind: Kind, title: Str) {
  if document.find(kind, title) is some(other) and other != id {
    fail calls.invalid("Another {kind.name} is already called “{title}”.", field: "title")
  }
}

fn Draft.check_mentions_follow(self, renamed: Document) {
  rewriter = Rewriter.between(@document.provisions, renamed.provisions)
  for id, was in renamed.provisions {
    if rewriter.renaming.terms_in(was).is_empty() { continue }
    now = Provision { ..was, body: rewriter.carry_over(was.body) }
    if rewriter.renaming.snag(was, now) is some(snag) {
      fail calls.invalid("{snag.message(renamed, id)} Reword that first.", field: "title")
    }
  }
}

// Every change of wording ends here. One new name can make a term of words anywhere, so all of the
// text is linked again.
fn Draft.revise(edit self, take document: Document) {
  rewriter = Rewriter.between(@document.provisions, document.provisions)
  for id, edit provision in document.provisions {
    if edit @untouched.get(id) is some(renamed) {
      renamed.append(rewriter.renaming.terms_in(provision))
    }

    provision.body = rewriter.carry_over(provision.body)
  }

  before = replace(edit @document, document)
  reworded = changes.changed_ids(before.provisions, @document.provisions)
  @weights.retain((id, _) => not reworded.has(id))
}

// ## Undoing

// Puts a provision back as it was published, and returns all that came back with it. One that was
// never published is removed.
pub fn Draft.restore(edit self, id: Id, published: Document) -> ignorable List<Id> {
  if not published.provisions.has(id) {
    @remove(id)
    return []
  }

  Undone { returned, document, untouched } = undoing.undo(id, published, @document, @untouched)
  @revise(document)
  @untouched = untouched
  @notes.retain((other, _) => not returned.has(other))
  returned
}

// ## Marking

// A new clause is always substantial, and so is everything in the first edition.
pub fn Draft.may_be_minor(self, id: Id, published: Provisions) -> Bool {
  is_new_clause = @document.order.has(id) and not published.has(id)
  not is_new_clause and not published.is_empty()
}

pub fn Draft.weight_of(self, id: Id, published: Provisions) -> Weight? {
  if @may_be_minor(id, published) { @weights.get(id) } else { :substantial }
}

pub fn Draft.note_on(self, id: Id) -> Note { @notes.get(id) else "" }
pub fn Draft.set_weight(edit self, id: Id, weight: Weight) { @weights[id] = weight }
pub fn Draft.set_note(edit self, id: Id, note: Note) { @notes[id] = note }

// This leaves out the changes that nobody has marked yet.
pub fn Draft.marks(self, published: Provisions) -> Marks {
  // Nothing is minor unless a lawyer said so, and no lawyer's "substantial" is lost.
  claim every id, mark in result { mark.weight == :substantial or @weights.get(id) == :minor }
  claim every id: Id {
    if @weights.get(id) == :substantial
        and change_of(published, @document.provisions, id) is not none {
      result.get(id)?.weight == :substantial
    }
  }

  var marks = Marks()
  changed = changes.changed_ids(published, @document.provisions)
  for at, id in changed {
    invariant every earlier in 0..at {
      if @weights.get(changed[earlier]) == :substantial {
        marks.get(changed[earlier])?.weight == :substantial
      }
    }

    if @weight_of(id, published) is some(weight) { marks[id] = Mark { weight, note: @note_on(id) } }
  }

  marks
}

// For when it has just been published.
pub fn Draft.begin_next_edition(edit self) {
  @weights.clear()
  @notes.clear()
  @untouched = Map.of(@document.provisions.keys(), id => (id, List<Id>()))
}
