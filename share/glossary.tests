import ./document { Provision }

fn glossary_of(names: [Str]) -> Glossary {
  var provisions = Provisions()
  for id, name in names {
    provisions[id] = Provision { kind: :definition, title: name, body: [] }
  }

  Glossary.of(provisions)
}

// Shows each term that's found in brackets, after its place in `names`.
fn linked(names: [Str], text: Str) -> Text {
  pieces = glossary_of(names).link([:words(text)])
  shown = pieces.map(piece => match piece {
    :words(words) => "{words}"
    :term(id, written) => "<{id} {written}>"
    :reference(id) => "#{id}"
    :overlap(mentions, written) =>
      "<{mentions.map(it => "{it.id} {written[it.start..it.end]}").join("|")}>"
  })

  shown.join("")
}

test "a term is found as whole words, with its own capitals" {
  expect linked(["Fee"], "Fee, fee, Feedback, NoFee, (Fee)")
    == "<0 Fee>, fee, Feedback, NoFee, (<0 Fee>)"
  expect linked(["Caf"], "Café “Caf” Caf’s") == "Café “<0 Caf>” <0 Caf>’s"
}

test "the longest name wins" {
  expect linked(["Customer", "Data", "Customer Data"], "Customer Data and Customer Database")
    == "<2 Customer Data> and <0 Customer> Database"
}

test "names that only overlap all count, and one that's inside them doesn't" {
  expect linked(["Late Fee", "Fee", "Fee Cap", "Cap Rate"], "A Late Fee Cap Rate, a Fee")
    == "A <0 Late Fee|2 Fee Cap|3 Cap Rate>, a <1 Fee>"
}

test "a term is found in the plural and in the singular" {
  (one, many) = each(
    ("Fee", "Fees"),
    ("Third Party", "Third Parties"),
    ("Day", "Days"),
    ("Tax", "Taxes"),
    ("Loss", "Losses"),
    ("Cookie", "Cookies"),
    ("Purchase", "Purchases"),
  )
  expect linked([each(one, many)], "{one}, {many}") == "<0 {one}>, <0 {many}>"
}

test "a term's own name wins over another's plural" {
  expect linked(["Term", "Terms"], "Terms, Term") == "<1 Terms>, <0 Term>"
}

test "a term's own name wins over another's variant, in capitals or with a typeset hyphen too" {
  expect linked(["COMPANY", "Companies"], "COMPANIES") == "<1 COMPANIES>"
  expect linked(["account", "accounts"], "Accounts, Account") == "<1 Accounts>, <0 Account>"
  expect linked(["Set Off", "Set-Off"], "Set\u{2011}Offs, Set\nOff")
    == "<1 Set\u{2011}Offs>, <0 Set\nOff>"
}

test "names that differ only in their apostrophes are told apart" {
  expect linked(["Lee's Fee", "Lee\u{2019}s Fee"], "Lee\u{2019}s Fees, Lee's Fee")
    == "<1 Lee\u{2019}s Fees>, <0 Lee's Fee>"
}

test "a plural may fall before a preposition that's between hyphens" {
  expect linked(["Attorney-in-Fact"], "Attorneys-in-Fact") == "<0 Attorneys-in-Fact>"
}

test "a plural before “of” is part of the longer name" {
  expect linked(["Statement", "Work", "Statement of Work"], "Statements of Work")
    == "<2 Statements of Work>"
}

test "words that only look like a form of a term aren't found" {
  (name, text) = each(
    ("Right of Access to Data", "Right of Accesses to Data"),
    ("Head Office Fee", "Heads Office Fee"),
    ("Tax on Sale", "Taxes on Sale"),
    ("late fee", "Late Fee"),
    ("Child", "Children"),
    ("Loss", "Los Angeles"),
    ("LOSS", "LOS ANGELES"),
    ("Uses", "Us, in the US"),
    ("US", "USES, in the U.K."),
  )
  expect linked([name], text) == text
}

test "initials take either plural" {
  expect linked(["API", "SMS", "SKUs"], "APIs, APIS, SMSs, SKU")
    == "<0 APIs>, <0 APIS>, <1 SMSs>, <2 SKU>"
}

test "a term is found across a line break" {
  expect linked(["Personal Data"], "Personal\nData") == "<0 Personal\nData>"
}

test "a name doesn't run on into a list or a new paragraph, or begin on the line before" {
  names: [Str] = ["Customer", "Data", "Customer Data"]
  gap = each("\n- ", "\n\n", " -\n", " pre-\n")
  expect linked(names, "Customer{gap}Data") == "<0 Customer>{gap}<1 Data>"
}

test "a name that can't be seen is never found" {
  expect linked(["\u{2060}"], "It's, so") == "It's, so"
}

test "a term is found in a disclaimer that's all in capitals, and with a hyphen" {
  expect linked(["Service", "Third Party"], "THE SERVICES, and Third-Party apps")
    == "THE <0 SERVICES>, and <1 Third-Party> apps"
}

test "a mention keeps its number when its term is renamed" {
  expect respelled("Partner", "Partner", "Third Party") == "Third Party"
  expect respelled("Partners", "Partner", "Third Party") == "Third Parties"
  expect respelled("Fee", "Fee", "Fees") == "Fee"
  expect respelled("FEES", "Fee", "Levy") == "LEVIES"
  expect respelled("API", "API", "Interface") == "Interface"
}

test "a mention keeps its number, even if only one of the names is a plural" {
  expect respelled("Bonus", "Bonuses", "Reward") == "Reward"
  expect respelled("Reward", "Rewards", "Bonuses") == "Bonus"
  expect respelled("Orders", "Order", "Terms of Sale") == "Terms of Sale"
}

test "a renamed mention keeps the capitals that didn't come from the old name" {
  expect respelled("Accounts", "account", "user profile") == "User profiles"
  expect respelled("EVENTS OF DEFAULT", "Event of Default", "Breach") == "BREACHES"
  expect respelled("COMPANIES", "COMPANY", "Seller") == "Sellers"
}

test "linking never changes the words" (name: Text, between: List<Text>) {
  text = between.join(name)
  body = glossary_of([name]).link([:words(text), :reference(7), :term(9, name)])
  expect Provision { kind: :clause, title: "", body }.text(id => "#{id}") == "{text}#7{name}"
}

// ## A slow model
// The store checks an edition's mentions with a Glossary too, so it can't notice a slip in one.

pub type Word = late | fee | cap | annual
pub type Phrase = List<Word> where 1 <= it.size <= 3

pub fn typed_out(words: [Word]) -> Text { words.map(it => Text(it.name)).join(" ") }

// A name, and the words from `start` up to `end` that spell it.
pub data Use { id: Id, start: Int, end: Int }

// Every name counts wherever it stands, unless it lies wholly inside a longer one there.
pub fn uses_in(names: [Phrase], words: [Word]) -> List<Use> {
  var all = List<Use>()
  for start in 0..words.size {
    for end in start + 1..=words.size {
      if names.find_where(name => name == words[start..end]) is some(id) {
        all.push(Use { id, start, end })
      }
    }
  }

  all.filter(
    it => not all.any(other => other != it and other.start <= it.start and it.end <= other.end)
  )
}

fn linked_slowly(names: [Phrase], words: [Word]) -> Text {
  uses = uses_in(names, words)
  var shown = List<Text>(), start = 0
  for end in 1..=words.size {
    if uses.any(it => it.start < end < it.end) { continue }
    here = uses.filter(it => start <= it.start < end).map(it => "{it.id} {typed_out(names[it.id])}")
    shown.push(if here.is_empty() { typed_out(words[start..end]) } else { "<{here.join("|")}>" })
    start = end
  }

  shown.join(" ")
}

fn expect_as_modeled(names: [Phrase], words: [Word], gap: Gap) {
  titles = names.map(name => typed_out(name))
  found = linked(titles.map(it => it[..]), typed_out(words).replace(" ", gap.text))
  expect found.replace(gap.text, " ") == linked_slowly(names, words)
}

test "names that overlap or contain each other are found as a slow model finds them" (
  names: List<Phrase>,
  words: List<Word>,
  gap: Gap,
) {
  expect_as_modeled(names, words, gap)
}

// Drawn names seldom overlap, so these are cut from the text itself.
pub fn cut_from(words: [Word], cuts: [(u8, u8)]) -> List<Phrase> {
  if words.is_empty() { return [] }
  cuts.filter_map(((place, extra)) => {
    start = Int(place) % words.size
    Phrase.of(words[start..min(start + 1 + Int(extra) % 3, words.size)])
  })
}

test "names that are cut from a text are found as a slow model finds them" (
  words: List<Word>,
  cuts: List<(u8, u8)>,
  gap: Gap,
) {
  expect_as_modeled(cut_from(words, cuts), words, gap)
}

test "linking again finds the same mentions, whatever the text" (name: Text, between: List<Text>) {
  terms = glossary_of([name, "{name} {name}"])
  body = terms.link([:words(between.join(name)), :reference(7), :words(name)])
  expect terms.link(body) == body
}

// ## Drawn names
// These build a name's forms from words whose plurals are written out, so they share no rule of
// spelling with the code.

table Noun | one: Str   | many: Str {
  fee      | "Fee"      | "Fees"
  party    | "Party"    | "Parties"
  attorney | "Attorney" | "Attorneys"
  cookie   | "Cookie"   | "Cookies"
  tax      | "Tax"      | "Taxes"
  loss     | "Loss"     | "Losses"
  bonus    | "Bonus"    | "Bonuses"
  gas      | "Gas"      | "Gases"
  cause    | "Cause"    | "Causes"
  use      | "Use"      | "Uses"
  menu     | "Menu"     | "Menus"
  taxi     | "Taxi"     | "Taxis"
  breach   | "Breach"   | "Breaches"
  tranche  | "Tranche"  | "Tranches"
  epoch    | "Epoch"    | "Epochs"
  hash     | "Hash"     | "Hashes"
  waltz    | "Waltz"    | "Waltzes"
  quiz     | "Quiz"     | "Quizzes"
  embargo  | "Embargo"  | "Embargoes"
  photo    | "Photo"    | "Photos"
  emigre   | "Émigré"   | "Émigrés"
}

table Preposition | text: Str {
  small_of        | "of"
  small_in        | "in"
  small_for       | "for"
  small_to        | "to"
  titled_of       | "Of"
  capital_for     | "FOR"
}

pub table Gap  | text: Str {
  space        | " "
  line_break   | "\n"
  hyphen       | "-"
  typeset      | "\u{2010}"
  non_breaking | "\u{2011}"
  en_dash      | "\u{2013}"
  wrapped      | "-\n"
}

// Such as "Fee", or "Customer's Fee for Use".
data Name { has_owner: Bool, head: Noun, tail: (Preposition, Noun)? }

data Typing { gap: Gap, is_curly: Bool }
type Plural = nowhere | on_head | on_last
type Lettering = titled | small | all

fn Name.typed(self, plural: Plural, lettering: Lettering, typing: Typing) -> Text {
  var words = List<Text>()
  if @has_owner {
    words.push(if typing.is_curly { "Customer\u{2019}s" } else { "Customer's" })
  }

  is_head_plural = plural == :on_head or (plural == :on_last and @tail is none)
  words.push(if is_head_plural { @head.many } else { @head.one })
  if @tail is some((preposition, noun)) {
    words.push(preposition.text)
    words.push(if plural == :on_last { noun.many } else { noun.one })
  }

  text = words.join(typing.gap.text)
  match lettering {
    :titled => text
    :small => unicode.lower(text)
    :all => unicode.upper(text)
  }
}

pub type Place = mid_sentence | sentence_start | disclaimer

pub fn Place.write(self, text: Str) -> Text {
  first = text.first_chars(1)
  match self {
    :mid_sentence => text
    :sentence_start => "{unicode.upper(first)}{text[first.size..]}"
    :disclaimer => unicode.upper(text)
  }
}

test "a term is found in every form, however it was defined, and keeps its characters" (
  name: Name,
  lettering: Lettering,
  plural: Plural,
  is_defined_plural: Bool,
  typings: (Typing, Typing),
  place: Place,
) {
  (one, many) =
    (name.typed(:nowhere, lettering, typings.0), name.typed(plural, lettering, typings.1))
  title = if is_defined_plural { many[..] } else { one[..] }
  for mention in [place.write(one), place.write(many)] {
    expect linked([title], "It’s – {mention}. {mention}") == "It’s – <0 {mention}>. <0 {mention}>"
    expect linked([title], "Un{mention} {mention}ful") == "Un{mention} {mention}ful"
    if lettering != :small {
      expect not linked([title], unicode.lower(mention)).contains("<")
    }
  }
}

test "of two terms that are named alike, each is found by its own name" (
  name: Name,
  first: (Plural, Lettering, Typing),
  second: (Plural, Lettering, Typing),
) {
  (a, b) = (name.typed(first.0, first.1, first.2), name.typed(second.0, second.1, second.2))
  if a != b { expect linked([a, b], "{a}, {b}") == "<0 {a}>, <1 {b}>" }
}

// ## Typesetting

table Invisible | text: Str {
  left_to_right | "\u{200e}"
  word_joiner   | "\u{2060}"
  non_joiner    | "\u{200c}"
  end_of_run    | "\u{202c}"
  selector      | "\u{fe0f}"
}

// It changes a text's characters, and not how it reads. Each invisible one has a place to go.
data Typesetting { has_ligatures: Bool, invisible: List<(u8, Invisible)> }

const ligatures: List<(Text, Text)> = [
  ("ffi", "\u{fb03}"),
  ("ffl", "\u{fb04}"),
  ("ff", "\u{fb00}"),
  ("fi", "\u{fb01}"),
  ("fl", "\u{fb02}"),
  ("st", "\u{fb06}"),
]

fn Typesetting.apply(self, take text: Text) -> Text {
  if @has_ligatures {
    for (letters, ligature) in ligatures { text = text.replace(letters, ligature) }
  }

  for (place, character) in @invisible {
    start = text.first_chars(Int(place) % (text.char_count() + 1))
    text = "{start}{character.text}{text[start.size..]}"
  }

  text
}

fn as_read(take text: Text) -> Text {
  for (letters, ligature) in ligatures { text = text.replace(ligature, letters) }
  for character in Invisible.all { text = text.replace(character.text, "") }
  text
}

test "names and texts that read the same have the same mentions" (
  of_names: Typesetting,
  of_text: Typesetting,
) {
  names =
    ["Affiliate", "file", "Beneficiary", "Cost of Staff", "Cost"].map(it => of_names.apply(it))
  text = of_text.apply("Files, profiles, Beneficiaries, Costs of Staff, Costly AFFILIATES, Cost")
  expect as_read(linked(names.map(it => it[..]), text))
    == "<1 Files>, profiles, <2 Beneficiaries>, <3 Costs of Staff>, Costly <0 AFFILIATES>, <4 Cost>"
}
