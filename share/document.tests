fn small_document(take order: List<Id>) -> Document {
  var provisions = Provisions()
  provisions[1] = Provision { kind: :definition, title: "Fee", body: [:words("means $5.")] }
  provisions[2] = Provision {
    kind: :clause,
    title: "Paying",
    body: [:words("Pay the "), :term(1, "Fee")],
  }

  provisions[3] = Provision {
    kind: :clause,
    title: "Leaving",
    body: [:words("See "), :reference(2)],
  }

  provisions[4] = Provision { kind: :definition, title: "Day", body: [:words("means a weekday.")] }
  Document { provisions, order }
}

test "the plain text has the clauses in order, and then the definitions alphabetically" {
  expect small_document([3, 2]).plain_text() == """
    1. Leaving
    See clause 2

    2. Paying
    Pay the Fee

    Definitions

    “Day” means a weekday.

    “Fee” means $5.

    """
}

test "a reference follows its clause's number" {
  expect small_document([2, 3]).text_of(3) == "See clause 1"
  expect small_document([3, 2]).text_of(3) == "See clause 2"
}

test "a title is found whatever its capitals, but only in its own kind" {
  expect small_document([2, 3]).find(:clause, "PAYING") == 2
  expect small_document([2, 3]).find(:definition, "Paying") is none
}

test "a document isn't whole if a number is wrong, or something that it mentions is missing" {
  expect small_document([2, 3]).is_whole()
  expect not small_document([2]).is_whole()
  expect not small_document([2, 3, each(1, 2, 9)]).is_whole()

  missing = each(1, 2)
  var document = small_document([2, 3].filter(id => id != missing))
  _ = document.provisions.swap_remove(missing)
  expect not document.is_whole()
}
