import ./fixtures { catalog_of, limit_member, transcript_of, word_for }

fn small_degree() -> Catalog {
  catalog_of(`
    "max_transfer_places": 1,
    "equivalents": [["CS1", "OLD1"]],
    "requirements": [
      {"name": "Core", "places": 1, "courses": ["CS1"], "min_grade": "C"},
      {"name": "Electives", "places": 2, "courses": ["CS1", "CS2", "CS3", "CS4"]}
    ]
    `)
}

test "an empty transcript is missing everything" {
  report = audit(small_degree(), [])
  expect (report.is_complete, report.filled, report.missing) == (false, 0, 3)
  expect report.requirements[0].choices == ["CS1"]
}

test "a finished degree is missing nothing" {
  report = audit(small_degree(), transcript_of("CS3:P OLD1:C CS2:D-:transfer"))
  expect (report.is_complete, report.filled, report.missing) == (true, 3, 0)
  expect report.requirements[0].filled_by == transcript_of("OLD1:C")
  expect report.requirements[1].choices.is_empty()
}

test "a retaken course counts once, by its best attempt" {
  report = audit(small_degree(), transcript_of("CS2:C CS2:A CS2:F CS2:A CS2:A+:transfer"))
  expect report.filled == 1
  expect report.requirements[1].filled_by == transcript_of("CS2:A")
  expect report.requirements[1].choices == ["CS1", "CS3", "CS4"]
}

test "a course and its equivalent count once" {
  expect audit(small_degree(), transcript_of("CS1:A OLD1:A:transfer")).filled == 1
}

// Core needs a B in X, and the electives take any grade.
fn required_course_degree(
  degree_limit: Int? = none,
  core_limit: Int? = none,
  more: Str = "",
) -> Catalog {
  catalog_of("""
    {limit_member(degree_limit)}
    "requirements": [
      \{"name": "Electives", "places": 1, "courses": ["X", "Y"]},
      \{"name": "Core", "places": 1, "courses": ["X"], {limit_member(core_limit)} "min_grade": "B"}
      {more}
    ]
    """)
}

// Gives each requirement's attempts, and then each unused attempt with its reason.
fn outline(catalog: Catalog, transcript: Str) -> Text {
  report = audit(catalog, transcript_of(transcript))
  places = report.requirements.map(each => "{each.name}({each.filled_by.map(word_for).join(" ")})")
  (places + report.unused.map(each => "{each.reason}({word_for(each.attempt)})")).join(" ")
}

test "a lower grade at home doesn't take a transfer out of a required place" {
  transcript = each("X:A:transfer X:C", "X:C X:A:transfer")
  expect outline(required_course_degree(), transcript)
    == "Electives() Core(X:A:transfer) repeated(X:C)"

  report = audit(required_course_degree(), transcript_of(transcript))
  expect (report.filled, report.requirements.map(each => each.missing)) == (1, [1, 0])
}

test "a course stays among the electives if no transfer may fill the required place" {
  catalog = each(required_course_degree(degree_limit: 0), required_course_degree(core_limit: 0))
  expect outline(catalog, "X:A:transfer X:C") == "Electives(X:C) Core() repeated(X:A:transfer)"
}

test "a required place only gets a transfer that the degree's limit has to spare" {
  (degree_limit, expected) = each(
    (1, "Electives(X:C) Core() Art(Z:A:transfer) repeated(X:A:transfer)"),
    (2, "Electives() Core(X:A:transfer) Art(Z:A:transfer) repeated(X:C)"),
  )
  catalog = required_course_degree(
    degree_limit,
    more: `, {"name": "Art", "places": 1, "courses": ["Z", "W"]}`,
  )
  expect outline(catalog, "X:A:transfer X:C Z:A:transfer") == expected
}

test "the last transfer goes to the requirement with the fewest courses to spare" {
  catalog = catalog_of(`
    "max_transfer_places": 1,
    "requirements": [
      {"name": "Electives", "places": 2, "courses": ["W", "X", "Y", "Z"]},
      {"name": "Upper", "places": 1, "courses": ["X", "V"], "min_grade": "B"},
      {"name": "Core", "places": 1, "courses": ["Y"], "min_grade": "B"}
    ]
    `)
  expect outline(catalog, "X:C X:A:transfer Y:C Y:B:transfer")
    == "Electives(X:C) Upper() Core(Y:B:transfer) repeated(X:A:transfer) repeated(Y:C)"
}

test "a course that a limit held back moves once another has given up a transfer" {
  catalog = catalog_of(`
    "max_transfer_places": 3,
    "requirements": [
      {"name": "R0", "places": 1, "courses": ["W"], "min_grade": "A"},
      {"name": "R1", "places": 1, "courses": ["W", "X"], "min_grade": "B"},
      {"name": "R2", "places": 1, "courses": ["X", "Y", "S"]},
      {"name": "R3", "places": 1, "courses": ["Y", "S", "T", "U"], "min_grade": "A"},
      {"name": "Upper", "places": 1, "courses": ["Z", "S"], "min_grade": "A"},
      {"name": "Electives", "places": 1, "courses": ["Z", "S", "T"]}
    ]
    `)

  // W and X each move up by a transfer, which reaches the limit. Then Y moves up and frees one.
  transcript = transcript_of("W:B X:C Y:C Z:C W:A:transfer X:A:transfer Y:A:transfer Z:A:transfer")
  expect audit(catalog, transcript).requirements.map(each => each.filled_by)
    == ["W:A:transfer", "X:A:transfer", "Y:C", "", "Z:A:transfer", ""].map(transcript_of)
}
