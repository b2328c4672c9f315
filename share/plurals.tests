test "the likeliest form is the one that a lawyer would write" {
  (one, many) = each(
    ("Day", "Days"),
    ("Bonus", "Bonuses"),
    ("Clause", "Clauses"),
    ("Photo", "Photos"),
    ("Prize", "Prizes"),
    ("Right of Access to Data", "Rights of Access to Data"),
    ("Attorney-in-Fact", "Attorneys-in-Fact"),
    ("Plug-in", "Plug-ins"),
    ("Sign-in Code", "Sign-in Codes"),
    ("COMPANY", "COMPANIES"),
    ("TAX", "TAXES"),
    ("LATE FEE", "LATE FEES"),
    ("EVENT OF DEFAULT", "EVENTS OF DEFAULT"),
    ("ACT OF GOD", "ACTS OF GOD"),
    ("API", "APIs"),
    ("Public API", "Public APIs"),
  )
  name = each(one, many)
  expect likeliest(name, :singular) == one and likeliest(name, :plural) == many
}

test "initials don't lose their last letter" { expect likeliest("AWS", :singular) == "AWS" }
