// Decides which clauses a customer has to accept. This is the rule that the app exists for.
import ../share/document { Id, Provisions }
import ./changes { Marks }
import ./reliance { reached, relies_on }

// What matters here about an edition. It has no clause numbers.
pub data Revision { edition: Int, provisions: Provisions, marks: Marks }

// The terms that a customer last accepted, which are empty for a new customer, and every edition
// since, oldest first.
pub data History { accepted: Provisions, since: List<Revision> }

// The terms as they stood after the first `count` of those editions.
pub fn History.after(self, count: Int) -> read Provisions {
  if count == 0 { @accepted } else { @since[count - 1].provisions }
}

pub fn History.latest(self) -> read Provisions { @after(@since.size) }

pub fn History.clauses_due(self) -> Set<Id> {
  claim every id: Id { result.has(id) == @is_due(id) }

  (accepted, latest) = (clauses_in(@accepted), clauses_in(@latest()))
  var touched = Set<Id>()
  for index in 0..@since.size {
    invariant every id: Id {
      touched.has(id) == any at in 0..index { @is_touched(at, id) }
    }

    touched.add_all(@touched_at(index))
  }

  touched.intersection(accepted).union(latest.difference(accepted))
}

// A clause that the customer has accepted is due if any edition since has touched it, even one that
// has gone. Any other is due if it's in the latest edition.
pub spec fn History.is_due(self, id: Id) -> Bool {
  if @accepted.get(id)?.kind == :clause {
    any at in 0..@since.size { @is_touched(at, id) }
  } else {
    @latest().get(id)?.kind == :clause
  }
}

// An edition touches whatever relies on something that has changed substantially by then, and
// whatever relied on something that it substantially removes.
pub spec fn History.is_touched(self, at: Int, id: Id) -> Bool {
  (any source: Id {
    @has_changed_by(at, source) and relies_on(@since[at].provisions, id, source)
  })
    or (any source: Id {
      @since[at].removes(source) and relies_on(@after(at), id, source)
    })
}

pub spec fn History.has_changed_by(self, at: Int, id: Id) -> Bool {
  any earlier in 0..=at { @since[earlier].is_substantial(id) }
}

pub fn Revision.is_substantial(self, id: Id) -> Bool { @marks.get(id)?.weight == :substantial }

pub fn Revision.removes(self, id: Id) -> Bool { @is_substantial(id) and not @provisions.has(id) }

fn History.touched_at(self, index: Int) -> Set<Id> {
  require 0 <= index < @since.size
  claim every id: Id { result.has(id) == @is_touched(index, id) }

  revision = @since[index]
  removed = Set.of(revision.marks.keys().filter(id => revision.removes(id)))
  prove every id: Id { removed.has(id) == revision.removes(id) }
  by_changes = reached(revision.provisions, @changed_by(index))
  by_removals = reached(@after(index), removed)
  prove every id: Id, source: Id {
    if @has_changed_by(index, source) and relies_on(revision.provisions, id, source) {
      by_changes.has(id)
    }
  }

  prove every id: Id, source: Id {
    if revision.removes(source) and relies_on(@after(index), id, source) { by_removals.has(id) }
  }

  by_changes.union(by_removals)
}

fn History.changed_by(self, index: Int) -> Set<Id> {
  require 0 <= index < @since.size
  claim every id: Id { result.has(id) == @has_changed_by(index, id) }

  var changed = Set<Id>()
  for at in 0..=index {
    invariant every id: Id { changed.has(id) == @has_changed_by(at - 1, id) }

    revision = @since[at]
    changed.extend(revision.marks.keys().filter(id => revision.is_substantial(id)))
  }

  changed
}

pub fn clauses_in(provisions: Provisions) -> Set<Id> {
  claim every id: Id { result.has(id) == (provisions.get(id)?.kind == :clause) }

  Set.of(provisions.keys().filter(id => provisions.get(id)?.kind == :clause))
}

// ## What must never happen to a customer

// They're never left to be bound by a clause whose meaning has substantially changed under them.
pub proof fn no_change_slips_past(history: History, clause: Id, source: Id, at: Int) {
  require history.latest().get(clause)?.kind == :clause
  require relies_on(history.latest(), clause, source)
  require 0 <= at < history.since.size
  require history.since[at].marks.get(source) is some(mark) and mark.weight == :substantial
  claim history.clauses_due().has(clause)

  prove history.has_changed_by(history.since.size - 1, source)
}

// Nor by one that has lost a definition, if that's substantial.
pub proof fn no_removal_slips_past(history: History, clause: Id, source: Id, at: Int) {
  require history.accepted.get(clause)?.kind == :clause
  require 0 <= at < history.since.size
  require relies_on(history.after(at), clause, source)
  require not history.since[at].provisions.has(source)
  require history.since[at].marks.get(source) is some(mark) and mark.weight == :substantial
  claim history.clauses_due().has(clause)

  prove history.is_touched(at, clause)
}

// They're never asked again about a clause if every change since has been minor.
pub proof fn minor_changes_ask_nothing(history: History, clause: Id) {
  require history.accepted.get(clause)?.kind == :clause
  require every revision in history.since {
    every _, mark in revision.marks { mark.weight == :minor }
  }

  claim not history.clauses_due().has(clause)
}

// Nor about anything, after editions that only renumber, however many there are.
pub proof fn renumbering_asks_nothing(history: History) {
  require every revision in history.since {
    (every id: Id {
      identical(revision.provisions.get(id), history.accepted.get(id))
    }) and changes.marks_fit(history.accepted, revision.provisions, revision.marks)
  }

  claim every id: Id { not history.clauses_due().has(id) }
}
