// Rewrites the mentions of terms that have been renamed.
import ../share/document { Id, Piece, Provision, Provisions }
import ../share/glossary { Glossary }

// `names` has each renamed term's old and new name. `new_names` finds just the new ones.
pub type Renaming { names: Map<Id, (Text, Text)>, new_names: Glossary }

pub fn Renaming.between(before: Provisions, after: Provisions) -> Renaming {
  var names = Map<Id, (Text, Text)>(), renamed = Provisions()
  for id, now in after {
    if before.get(id) is some(was) and was.title != now.title {
      names[id] = (was.title, now.title)
      renamed[id] = now
    }
  }

  Renaming { names, new_names: Glossary.of(renamed) }
}

// The renamed terms that it mentions.
pub fn Renaming.terms_in(self, provision: Provision) -> List<Id> {
  @names.keys().filter(id => provision.terms().has(id))
}

// A mention that's already part of a new name is left as it is.
pub fn Renaming.rewrite(self, take body: List<Piece>) -> List<Piece> {
  outdated = mentions_in(body).filter(it => @names.has(it.id))
  if outdated.is_empty() { return body }

  already_new = mentions_in(@new_names.link(body))
  for mention in outdated {
    nearest = already_new.get(already_new.partition_point(it => it.end <= mention.start))
    if nearest is some(name) and mention.is_part_of(name) { continue }
    if body[mention.index] is :term(id, written) and @names.get(id) is some((was, now)) {
      body[mention.index] = Piece.term(id, glossary.respelled(written, was, now))
    }
  }

  body
}

// `index` is its place in the body. `start` and `end` count bytes, leaving out references.
data Mention { id: Id, index: Int, start: Int, end: Int }

fn mentions_in(body: [Piece]) -> List<Mention> {
  var mentions = List<Mention>(), start = 0
  for index, piece in body {
    if piece is :term(id, written) {
      mentions.push(Mention { id, index, start, end: start + written.size })
    }

    if piece is :words(written) | :term(_, written) { start += written.size }
  }

  mentions
}

// If another term has taken over just these words, the mention still has to follow its own.
fn Mention.is_part_of(self, name: Mention) -> Bool {
  if (@start, @end) == (name.start, name.end) { return @id == name.id }
  name.start <= @start and @end <= name.end
}
