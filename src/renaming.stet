// Rewrites the mentions of terms that have been renamed.
import ../share/document { Document, Id, Mention, Piece, Provision, Provisions }
import ../share/glossary { Glossary, first_word }
import ../share/plurals { last_word }

// `names` has each renamed term's old and new name. `new_names` finds just the new ones.
pub type Renaming { names: Map<Id, (Text, Text)>, new_names: Glossary, remaining: Set<Id> }

pub fn Renaming.between(before: Provisions, after: Provisions) -> Renaming {
  var names = Map<Id, (Text, Text)>(), renamed = Provisions()
  for id, now in after {
    if before.get(id) is some(was) and was.title != now.title {
      names[id] = (was.title, now.title)
      renamed[id] = now
    }
  }

  Renaming { names, new_names: Glossary.of(renamed), remaining: Set.of(after.keys()) }
}

// The renamed terms that it mentions.
pub fn Renaming.terms_in(self, provision: Provision) -> List<Id> {
  @names.keys().filter(id => provision.terms().has(id))
}

// What's rewritten is left as plain words, to be linked again.
pub fn Renaming.rewrite(self, take body: List<Piece>) -> List<Piece> {
  for index, splices in @splices(body) {
    written = body[index].written()
    var text = "", done = 0
    for splice in splices {
      if done < splice.start { text.add(written[done..splice.start]) }
      text.add(splice.text)
      done = splice.end
    }

    body[index] = Piece.words("{text}{written[done..]}")
  }

  body
}

// Carries texts over from one set of provisions to another.
pub type Rewriter { pub readonly renaming: Renaming, terms: Glossary }

pub fn Rewriter.between(before: Provisions, after: Provisions) -> Rewriter {
  Rewriter { renaming: Renaming.between(before, after), terms: Glossary.of(after) }
}

// The text with the new names in it, and its mentions found afresh.
pub fn Rewriter.carry_over(self, take body: List<Piece>) -> List<Piece> {
  @terms.link(@renaming.rewrite(body))
}

// Why a text can't follow a term's new name.
pub data Snag { term: Id, trouble: Trouble }

pub table Trouble | message: Str {
  shared          | "would replace words that are also part of another name"
  taken           | "would be taken for another term"
}

// Tells a lawyer what's wrong with that text of the document.
pub fn Snag.message(self, document: Document, id: Id) -> Text {
  name = document.provision(@term).title
  "In {document.heading_of(id)}, the name “{name}” {@trouble.message}."
}

// `now` is what `was` comes to, once it's rewritten and linked again. A change to a definition
// would miss that text if this renaming broke up its name, or made it spell another.
pub fn Renaming.snag(self, was: Provision, now: Provision) -> Snag? {
  for _, splices in @splices(was.body) {
    if splices.first_where(it => it.is_shared) is some(splice) {
      return Snag { term: splice.id, trouble: :shared }
    }
  }

  @lost_term(was, now)
}

pub fn Renaming.lost_term(self, was: Provision, now: Provision) -> Snag? {
  Snag { term: try @terms_in(was).first_where(id => not now.terms().has(id)), trouble: :taken }
}

// A term's new text for a piece's bytes from `start` up to `end`, which another mention may share.
data Splice { id: Id, start: Int, end: Int, text: Text, is_shared: Bool }

// Gives them by their piece's index. A mention that's already part of a new name is left as it is.
fn Renaming.splices(self, body: [Piece]) -> Map<Int, List<Splice>> {
  var splices = Map<Int, List<Splice>>(), offset = 0
  if not mentions_in(body).any(it => @names.has(it.id)) { return splices }

  already_new = mentions_in(@new_names.link(body))
  for index, piece in body {
    // A published text may share words with a term that has since been removed.
    (written, mentions) = (piece.written(), piece.mentions().filter(it => @remaining.has(it.id)))
    for at, mention in mentions {
      (was, now) = @names.get(mention.id) else continue
      if is_part_of_any(shifted(mention, offset), already_new) { continue }
      text = glossary.respelled(written[mention.start..mention.end], was, now)
      splices.get_or_insert(index, []).push(splice_for(written, mentions, at, text))
    }

    offset += written.size
  }

  splices
}

// This leaves alone the words that the mention shares with its neighbors, if `text` has them too.
fn splice_for(written: Str, mentions: [Mention], at: Int, text: Str) -> Splice {
  mention = mentions[at]
  start = max(mention.start, mentions[..at].last()?.end else 0)
  end = min(mention.end, mentions.get(at + 1)?.start else written.size)
  own = between_words(written[mention.start..start], text, written[end..mention.end])
  if start <= end and own is some(middle) {
    return Splice { id: mention.id, start, end, text: middle, is_shared: false }
  }

  Splice { id: mention.id, start: mention.start, end: mention.end, text, is_shared: true }
}

// The rest of `text`, if it begins with the whole words `first` and ends with the whole words
// `last`.
fn between_words(first: Str, text: Str, last: Str) -> Text? {
  (after, before) = (try text.strip_prefix(first), try text.strip_suffix(last))
  if not first.is_empty() and not first_word(after).is_empty() { return none }
  if not last.is_empty() and not last_word(before).is_empty() { return none }
  try after.strip_suffix(last)
}

// These count bytes from the start of the body, leaving out references.
fn mentions_in(body: [Piece]) -> List<Mention> {
  var mentions = List<Mention>(), offset = 0
  for piece in body {
    mentions.append(piece.mentions().map(it => shifted(it, offset)))
    offset += piece.written().size
  }

  mentions
}

fn shifted(mention: Mention, offset: Int) -> Mention {
  Mention { ..mention, start: mention.start + offset, end: mention.end + offset }
}

// If another term has taken over just these words, the mention still has to follow its own.
fn is_part_of_any(mention: Mention, names: [Mention]) -> Bool {
  name = names.get(names.partition_point(it => it.end < mention.end)) else return false
  if (mention.start, mention.end) == (name.start, name.end) { return mention.id == name.id }
  name.start <= mention.start
}
