// A set of terms, which is made of numbered clauses and the definitions that they use.
import bytes { Bytes }
import unicode
import ./glossary { Glossary }

// A provision keeps its id from one edition to the next, and no other is ever given that id.
pub type Id = Int

pub type Kind = clause | definition

// A reference holds its clause's id and not its number, so renumbering doesn't touch any text.
// An overlap has the words of several names once, since each shares some with the next.
pub type Piece =
  | words(Text)
  | term(id: Id, written: Text)
  | reference(Id)
  | overlap(mentions: List<Mention>, written: Text)

// `start` and `end` count bytes. No mention lies inside another, so a list is in the order of both.
pub data Mention { id: Id, start: Int, end: Int }

// A reference has no words of its own.
pub fn Piece.written(self) -> Str {
  match self {
    :words(written) | :term(_, written) | :overlap(_, written) => written
    :reference(_) => ""
  }
}

// The names that stand in those words.
pub fn Piece.mentions(self) -> List<Mention> {
  match self {
    :term(id, written) => [Mention { id, start: 0, end: written.size }]
    :overlap(mentions, _) => mentions
    :words(_) | :reference(_) => []
  }
}

// A clause under its heading, or a definition under the term that it defines.
pub data Provision { kind: Kind, title: Text, body: List<Piece> }

pub type Provisions = Map<Id, Provision>

// A clause's number is its place in `order`. The rules about consent are given only `provisions`,
// so they can't tell when a number has changed.
pub data Document { provisions: Provisions = Map(), order: List<Id> = [] }

// A document is saved with the mentions that were found in it. So a change to what's recognized
// needs a new version, whose upgrade finds them again in the same words.
pub Document is Bytes<bytes.InStore> {
  version = 4

  fn upgrade(take saved: DocumentV3) -> Document {
    // What was published reads as it did.
    claim result.order == (old saved).order
    claim every id: Id { result.provisions.has(id) == (old saved).provisions.has(id) }
    claim every id, was in (old saved).provisions {
      result.provisions.get(id) is some(now) and reads_the_same(was, now)
    }

    terms = Glossary.of(saved.provisions)
    for _, edit provision in saved.provisions { provision.body = terms.link(provision.body) }
    Document { provisions: saved.provisions, order: saved.order }
  }
}

data DocumentV3 { provisions: Provisions = Map(), order: List<Id> = [] }

pub DocumentV3 is Bytes<bytes.InStore> {
  version = 3

  // Only the last upgrade has to find the mentions.
  fn upgrade(take saved: DocumentV2) -> DocumentV3 {
    claim identical(result.provisions, (old saved).provisions) and result.order == (old saved).order

    DocumentV3 { provisions: saved.provisions, order: saved.order }
  }
}

data DocumentV2 { provisions: Provisions = Map(), order: List<Id> = [] }

pub DocumentV2 is Bytes<bytes.InStore> {
  version = 2

  fn upgrade(take saved: DocumentV1) -> DocumentV2 {
    claim identical(result.provisions, (old saved).provisions) and result.order == (old saved).order

    DocumentV2 { provisions: saved.provisions, order: saved.order }
  }
}

data DocumentV1 { provisions: Provisions = Map(), order: List<Id> = [] }

pub DocumentV1 is Bytes<bytes.InStore>

// What a text is made of, whichever of its words are taken for terms.
pub type Symbol = byte(u8) | reference(Id)

pub spec fn reads_the_same(a: Provision, b: Provision) -> Bool {
  a.kind == b.kind and a.title == b.title and wording(a.body) == wording(b.body)
}

// Two texts have the same wording just when this is the same for both.
pub spec fn wording(body: [Piece]) -> [Symbol] { body.flat_map(piece => piece_wording(piece)) }

pub spec fn piece_wording(piece: Piece) -> [Symbol] {
  match piece {
    :words(written) | :term(_, written) | :overlap(_, written) => spelled(written)
    :reference(id) => [Symbol.reference(id)]
  }
}

pub spec fn spelled(text: [u8]) -> [Symbol] { text.map(byte => Symbol.byte(byte)) }

// The definitions that its own text mentions.
pub fn Provision.terms(self) -> List<Id> {
  // The rules about consent and their claims both call this, so only this would notice a slip here.
  claim every id: Id {
    result.has(id) == any piece in @body { piece.names(id) }
  }

  var terms = List<Id>()
  for piece in @body {
    match piece {
      :term(id, _) => terms.push(id)
      :overlap(mentions, _) => terms.append(mentions.map(it => it.id))
      :words(_) | :reference(_) => {}
    }
  }

  terms
}

spec fn Piece.names(self, wanted: Id) -> Bool {
  (self is :term(id, _) and id == wanted)
    or (self is :overlap(mentions, _) and any mention in mentions { mention.id == wanted })
}

// The clauses that it refers to.
pub fn Provision.references(self) -> List<Id> {
  @body.filter_map(piece => if piece is :reference(id) { some(id) } else { none })
}

// Its text, with each reference written as `cite` says.
pub fn Provision.text(self, cite: fn(Id) -> Text) -> Text {
  var text = ""
  for piece in @body {
    match piece {
      :words(written) | :term(_, written) | :overlap(_, written) => text.add(written)
      :reference(id) => text.add(cite(id))
    }
  }

  text
}

// Words become a term when someone defines them. That's the definition's change, and not theirs.
pub fn read_alike(a: Provision, b: Provision) -> Bool {
  a.kind == b.kind and a.title == b.title and a.symbols() == b.symbols()
}

fn Provision.symbols(self) -> List<Symbol> {
  claim result == wording(@body)

  var symbols = List<Symbol>()
  for piece in @body {
    match piece {
      :words(written) | :term(_, written) | :overlap(_, written) =>
        symbols.append(written.bytes.map(byte => Symbol.byte(byte)))
      :reference(id) => symbols.push(:reference(id))
    }
  }

  symbols
}

pub fn Document.number_of(self, id: Id) -> Int? { @order.find(id).map(index => index + 1) }

// The numbers of those that are clauses, in order.
pub fn Document.numbers_of(self, ids: Set<Id>) -> List<Int> {
  claim result.is_empty() == every id in @order { not ids.has(id) }

  ids.filter_map(id => @number_of(id)).sorted()
}

pub fn Document.provision(self, id: Id) -> read Provision {
  @provisions.get(id) else panic("that id isn't in this document")
}

pub fn Document.find(self, kind: Kind, title: Str) -> Id? {
  wanted = unicode.name_key(title)
  for id, provision in @provisions {
    if provision.kind == kind and unicode.name_key(provision.title) == wanted { return id }
  }

  none
}

// Definitions have no numbers, and are listed alphabetically.
pub fn Document.definitions(self) -> List<Id> {
  claim every id: Id { result.has(id) == (@provisions.get(id)?.kind == :definition) }

  ids = @provisions.keys().filter(id => @provision(id).kind == :definition)
  ids.sorted_by(id => unicode.name_key(@provision(id).title))
}

// How a reference to a clause reads.
pub fn Document.cite(self, id: Id) -> Text {
  "clause {@number_of(id) else panic("a reference always leads to a clause")}"
}

pub fn Document.text_of(self, id: Id) -> Text {
  claim result == @provision(id).body.flat_map(piece => @printed(piece))

  @provision(id).text(other => @cite(other))
}

spec fn Document.printed(self, piece: Piece) -> [u8] {
  match piece {
    :words(written) | :term(_, written) | :overlap(_, written) => written.bytes
    :reference(id) => "clause ".bytes + signed_decimal((@order.find(id) else -1) + 1)
  }
}

// A clause's heading follows its number, and a definition's is its term in quotes.
pub fn Document.heading_of(self, id: Id) -> Text {
  title = @provision(id).title
  if @number_of(id) is some(number) { "{number}. {title}" } else { "“{title}”" }
}

// How a clause is listed for someone who accepted `earlier`, even if it has since been removed.
pub fn Document.heading_since(self, earlier: Document, id: Id) -> Text {
  if @provisions.has(id) { @heading_of(id) } else { "{earlier.provision(id).title} (removed)" }
}

// Whether each clause has one number, and each reference and term leads to what it should.
pub fn Document.is_whole(self) -> Bool {
  claim if result { @numbers_its_clauses() }
  claim if result {
    every _, provision in @provisions {
      every piece in provision.body {
        if piece is :reference(id) { @provisions.get(id)?.kind == :clause }
      }
    }
  }

  clauses = @provisions.keys().filter(id => @provision(id).kind == :clause)
  prove every id: Id { clauses.has(id) == (@provisions.get(id)?.kind == :clause) }
  clauses.sorted() == @order.sorted() and @provisions.all((_, provision) => {
    provision.references().all(id => @order.has(id))
      and provision.terms().all(id => @provisions.get(id)?.kind == :definition)
  })
}

pub spec fn Document.numbers_its_clauses(self) -> Bool {
  opaque
  every id: Id { @order.has(id) == (@provisions.get(id)?.kind == :clause) }
}

// Whether its mentions are just those that would be found in its words today.
pub fn Document.is_linked(self) -> Bool {
  terms = Glossary.of(@provisions)
  @provisions.all((_, provision) => terms.link(provision.body) == provision.body)
}

pub fn Document.plain_text(self) -> Text {
  // A fingerprint covers the words of every clause and every definition.
  claim every id in @order { result.contains("{@heading_of(id)}\n{@text_of(id)}\n") }
  claim every id in @definitions() { result.contains("{@heading_of(id)} {@text_of(id)}\n") }

  clauses = @order.map(id => "{@heading_of(id)}\n{@text_of(id)}\n")
  definitions = @definitions().map(id => "{@heading_of(id)} {@text_of(id)}\n")
  if definitions.is_empty() { return clauses.join("\n") }
  "{clauses.join("\n")}\nDefinitions\n\n{definitions.join("\n")}"
}
