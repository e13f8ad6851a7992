import ./fixtures { catalog_of, outline, transcript_of }

fn small_degree() -> Catalog {
  catalog_of(`
    "max_transfer_places": 1,
    "equivalents": [["CS1", "OLD1"]],
    "requirements": [
      {"name": "Core", "places": 1, "courses": ["CS1"], "min_grade": "C"},
      {"name": "Electives", "places": 2, "courses": ["CS1", "CS2", "CS3", "CS4"]}
    ]
    `)
}

test "an empty transcript is missing everything" {
  report = audit(small_degree(), [])
  expect (report.is_complete, report.filled, report.missing) == (false, 0, 3)
  expect report.requirements[0].choices == ["CS1"]
}

test "a finished degree is missing nothing" {
  report = audit(small_degree(), transcript_of("CS3:P OLD1:C CS2:D-:transfer"))
  expect (report.is_complete, report.filled, report.missing) == (true, 3, 0)
  expect report.requirements[0].filled_by == transcript_of("OLD1:C")
  expect report.requirements[1].choices.is_empty()
}

test "a retaken course counts once, by its best attempt" {
  report = audit(small_degree(), transcript_of("CS2:C CS2:A CS2:F CS2:A CS2:A+:transfer"))
  expect report.filled == 1
  expect report.requirements[1].filled_by == transcript_of("CS2:A")
  expect report.requirements[1].choices == ["CS1", "CS3", "CS4"]
}

test "a P comes after every letter that the requirement accepts, whatever it's worth" {
  (minimum, expected) = each(("D-", "Core(X:D) repeated(X:P)"), ("C", "Core(X:P) repeated(X:D)"))
  catalog = catalog_of("""
    "pass_counts_as": "B",
    "requirements": [\{"name": "Core", "places": 1, "courses": ["X"], "min_grade": "{minimum}"}]
    """)
  expect outline(catalog, "X:P X:D") == expected
}

test "a course and its equivalent count once" {
  expect audit(small_degree(), transcript_of("CS1:A OLD1:A:transfer")).filled == 1
}
