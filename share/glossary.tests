import ./document { Provision }

fn glossary_of(names: [Str]) -> Glossary {
  var provisions = Provisions()
  for id, name in names {
    provisions[id] = Provision { kind: :definition, title: name, body: [] }
  }

  Glossary.of(provisions)
}

// Shows each term that's found in brackets, after its place in `names`.
fn linked(names: [Str], text: Str) -> Text {
  pieces = glossary_of(names).link([:words(text)])
  shown = pieces.map(piece => match piece {
    :words(words) => "{words}"
    :term(id, written) => "<{id} {written}>"
    :reference(id) => "#{id}"
  })

  shown.join("")
}

test "a term is found as whole words, with its own capitals" {
  expect linked(["Fee"], "Fee, fee, Feedback, NoFee, (Fee)")
    == "<0 Fee>, fee, Feedback, NoFee, (<0 Fee>)"
  expect linked(["Caf"], "Café “Caf” Caf’s") == "Café “<0 Caf>” <0 Caf>’s"
}

test "the longest name wins" {
  expect linked(["Customer", "Data", "Customer Data"], "Customer Data and Customer Database")
    == "<2 Customer Data> and <0 Customer> Database"
}

test "a term is found in the plural and in the singular" {
  (one, many) = each(
    ("Fee", "Fees"),
    ("Third Party", "Third Parties"),
    ("Day", "Days"),
    ("Tax", "Taxes"),
    ("Loss", "Losses"),
    ("Cookie", "Cookies"),
    ("Purchase", "Purchases"),
  )
  expect linked([each(one, many)], "{one}, {many}") == "<0 {one}>, <0 {many}>"
}

test "a term's own name wins over another's plural" {
  expect linked(["Term", "Terms"], "Terms, Term") == "<1 Terms>, <0 Term>"
}

test "a term is found across a line break" {
  expect linked(["Personal Data"], "Personal\nData") == "<0 Personal\nData>"
}

test "a term is found in a disclaimer that's all in capitals, and with a hyphen" {
  expect linked(["Service", "Third Party"], "THE SERVICES, and Third-Party apps")
    == "THE <0 SERVICES>, and <1 Third-Party> apps"
}

test "a mention keeps its number when its term is renamed" {
  expect respelled("Partner", "Partner", "Third Party") == "Third Party"
  expect respelled("Partners", "Partner", "Third Party") == "Third Parties"
  expect respelled("Fee", "Fee", "Fees") == "Fee"
  expect respelled("FEES", "Fee", "Levy") == "LEVIES"
  expect respelled("API", "API", "Interface") == "Interface"
}

test "linking never changes the words" (name: Text, between: List<Text>) {
  text = between.join(name)
  body = glossary_of([name]).link([:words(text), :reference(7), :term(9, name)])
  expect Provision { kind: :clause, title: "", body }.text(id => "#{id}") == "{text}#7{name}"
}
