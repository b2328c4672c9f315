// What differs between two sets of terms, and the marks that lawyers give those changes.
import ../share/document { Document, Id, Provisions, read_alike, reads_the_same }

pub type Weight = minor | substantial
pub type Note = Text where it.char_count() <= 500, "Keep the explanation to 500 characters."

// `note` explains the change to customers, and may be empty.
pub data Mark { weight: Weight, note: Note = "" }

pub type Marks = Map<Id, Mark>

pub type ChangeKind = added | reworded | removed

pub fn change_of(before: Provisions, after: Provisions, id: Id) -> ChangeKind? {
  claim if before.get(id) == after.get(id) { result is none }
  claim (result == :added) == (after.has(id) and not before.has(id))
  claim (result == :removed) == (before.has(id) and not after.has(id))
  claim if before.get(id) is some(earlier) and after.get(id) is some(later) {
    (result is none) == reads_the_same(earlier, later)
  }

  was = before.get(id) else return if after.has(id) { :added } else { none }
  now = after.get(id) else return :removed
  if was == now or read_alike(was, now) { none } else { :reworded }
}

pub fn changed_ids(before: Provisions, after: Provisions) -> List<Id> {
  claim every id: Id { result.has(id) == (change_of(before, after, id) is not none) }

  ids = after.keys() + before.keys().filter(id => not after.has(id))
  ids.filter(id => change_of(before, after, id) is not none)
}

// What has changed, with the definitions before the clauses that they affect.
pub fn in_reading_order(before: Document, after: Document) -> List<Id> {
  ids = Set.of(after.definitions() + before.definitions() + after.order + before.order)
  ids.keys().filter(id => change_of(before.provisions, after.provisions, id) is not none)
}

// Whether every change has a mark, and nothing else has.
pub fn marks_fit(before: Provisions, after: Provisions, marks: Marks) -> Bool {
  claim result == every id: Id { marks.has(id) == (change_of(before, after, id) is not none) }

  changed = changed_ids(before, after)
  changed.all(id => marks.has(id)) and marks.all((id, _) => changed.has(id))
}
