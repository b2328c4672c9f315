import ./document { Provision }

fn with_clause(typed: Str) -> Document {
  var document = Document { order: [4] }
  document.provisions[4] = Provision { kind: :clause, title: "Late fees", body: [] }
  body = parse(document, typed)
  document.provisions[4] = Provision { kind: :clause, title: "Late fees", body }
  document
}

test "a reference is typed by its heading, and is read by its number" {
  document = with_clause("See [[ late  Fees ]] [sic].")
  expect document.text_of(4) == "See clause 1 [sic]."
  expect write(document, 4) == "See [[Late fees]] [sic]."
}

test "a reference that leads nowhere is refused" {
  expect with_clause("See [[Refunds]].") fails Mistake.unknown_clause("Refunds")
  expect with_clause("See [[Late fees.") fails Mistake.unclosed_reference
}

test "pasted text is tidied, and keeps its lines" {
  pasted = " Per\u{ad}sonal\u{a0} Da\u{feff}ta \r\n\r\n(a)\tcafe\u{301}\n"
  expect with_clause(pasted).text_of(4) == "Personal Data\n\n(a) café"
}

test "numbers that were typed by hand are found" {
  expect typed_numbers("See (clause 4.2), Clauses 7 and [[Fees]], in 30 days.")
    == ["clause 4", "Clauses 7"]
  expect typed_numbers("").is_empty()
}
