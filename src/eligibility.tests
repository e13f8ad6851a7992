import ./fixtures { attempt_of, catalog_of }

test "an attempt has to meet every minimum that applies to it" {
  catalog = catalog_of(`
    "min_grade": "C", "min_transfer_grade": "B", "pass_counts_as": "C",
    "requirements": [
      {"name": "Lax", "places": 1, "courses": ["X"], "min_grade": "D"},
      {"name": "Strict", "places": 1, "courses": ["Y"], "min_grade": "A-"}
    ]
    `)
  for (word, meets_lax, meets_strict) in [
    ("X:C-", false, false),
    ("X:C", true, false),
    ("X:P", true, false),
    ("X:A-", true, true),
    ("X:B-:transfer", false, false),
    ("X:P:transfer", false, false),
    ("X:B:transfer", true, false),
    ("X:A-:transfer", true, true),
  ] {
    expect meets_minimum(catalog, attempt_of(word), catalog.requirements[0]) == meets_lax
    expect meets_minimum(catalog, attempt_of(word), catalog.requirements[1]) == meets_strict
  }
}
