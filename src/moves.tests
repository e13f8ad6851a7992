import ./audit { audit }
import ./fixtures { catalog_of, limit_member, outline, transcript_of }

// ---- Toward a requirement with fewer courses to spare ----

// Core needs a B in X, and the electives take any grade.
fn required_course_degree(
  degree_limit: Int? = none,
  core_limit: Int? = none,
  more: Str = "",
) -> Catalog {
  catalog_of("""
    {limit_member(degree_limit)}
    "requirements": [
      \{"name": "Electives", "places": 1, "courses": ["X", "Y"]},
      \{"name": "Core", "places": 1, "courses": ["X"], {limit_member(core_limit)} "min_grade": "B"}
      {more}
    ]
    """)
}

test "a lower grade at home doesn't take a transfer out of a required place" {
  transcript = each("X:A:transfer X:C", "X:C X:A:transfer")
  expect outline(required_course_degree(), transcript)
    == "Electives(_) Core(X:A:transfer) repeated(X:C)"

  report = audit(required_course_degree(), transcript_of(transcript))
  expect (report.filled, report.requirements.map(each => each.missing)) == (1, [1, 0])
}

test "a course stays among the electives if no transfer may fill the required place" {
  catalog = each(required_course_degree(degree_limit: 0), required_course_degree(core_limit: 0))
  expect outline(catalog, "X:A:transfer X:C") == "Electives(X:C) Core(_) repeated(X:A:transfer)"
}

test "a required place only gets a transfer that the degree's limit has to spare" {
  (degree_limit, expected) = each(
    (1, "Electives(X:C) Core(_) Art(Z:A:transfer) repeated(X:A:transfer)"),
    (2, "Electives(_) Core(X:A:transfer) Art(Z:A:transfer) repeated(X:C)"),
  )
  catalog = required_course_degree(
    degree_limit,
    more: `, {"name": "Art", "places": 1, "courses": ["Z", "W"]}`,
  )
  expect outline(catalog, "X:A:transfer X:C Z:A:transfer") == expected
}

test "the last transfer goes to the requirement with the fewest courses to spare" {
  catalog = catalog_of(`
    "max_transfer_places": 1,
    "requirements": [
      {"name": "Electives", "places": 2, "courses": ["W", "X", "Y", "Z"]},
      {"name": "Upper", "places": 1, "courses": ["X", "V"], "min_grade": "B"},
      {"name": "Core", "places": 1, "courses": ["Y"], "min_grade": "B"}
    ]
    `)
  expect outline(catalog, "X:C X:A:transfer Y:C Y:B:transfer")
    == "Electives(X:C _) Upper(_) Core(Y:B:transfer) repeated(X:A:transfer) repeated(Y:C)"
}

test "a course that a limit held back moves once another has given up a transfer" {
  catalog = catalog_of(`
    "max_transfer_places": 3,
    "requirements": [
      {"name": "R0", "places": 1, "courses": ["W"], "min_grade": "A"},
      {"name": "R1", "places": 1, "courses": ["W", "X"], "min_grade": "B"},
      {"name": "R2", "places": 1, "courses": ["X", "Y", "S"]},
      {"name": "R3", "places": 1, "courses": ["Y", "S", "T", "U"], "min_grade": "A"},
      {"name": "Upper", "places": 1, "courses": ["Z", "S"], "min_grade": "A"},
      {"name": "Electives", "places": 1, "courses": ["Z", "S", "T"]}
    ]
    `)

  // W and X each move up by a transfer, which reaches the limit. Then Y moves up and frees one.
  transcript = transcript_of("W:B X:C Y:C Z:C W:A:transfer X:A:transfer Y:A:transfer Z:A:transfer")
  expect audit(catalog, transcript).requirements.map(each => each.filled_by)
    == ["W:A:transfer", "X:A:transfer", "Y:C", "", "Z:A:transfer", ""].map(transcript_of)
}

test "a course moves to a required place by its approved transfer" {
  catalog = catalog_of(`
    "requirements": [
      {"name": "Core", "places": 1, "courses": ["X"], "min_grade": "B"},
      {"name": "Electives", "places": 1, "courses": ["Y", "Z"]}
    ]
    `)
  expect outline(catalog, "Q:C>Electives Q:A:transfer>Core")
    == "Core(Q:A:transfer>Core) Electives(_) repeated(Q:C>Electives)"
}

// ---- From an approved place to a listed one ----

const lab = `{"name": "Lab", "places": 1, "courses": ["Y"]}`

// The members are Core's, apart from its name and its one place.
fn lab_then_core(members: Str) -> Catalog {
  catalog_of("\"requirements\": [{lab}, \{\"name\": \"Core\", \"places\": 1, {members}}]")
}

test "with equally many courses to spare, a course goes where it's listed, in either order" {
  core = `{"name": "Core", "places": 1, "courses": ["X"]}`
  (requirements, expected) =
    each(("{lab}, {core}", "Lab(_) Core(X:A>Lab)"), ("{core}, {lab}", "Core(X:A>Lab) Lab(_)"))
  catalog = catalog_of("\"requirements\": [{requirements}]")
  expect outline(catalog, "X:A>Lab") == expected
  expect audit(catalog, transcript_of("X:A>Lab")).helpful.map(each => each.course) == ["Y"]
}

test "a course may use another attempt to go where it's listed" {
  expect outline(lab_then_core(`"courses": ["X"], "min_grade": "B"`), "X:C>Lab X:A:transfer")
    == "Lab(_) Core(X:A:transfer) repeated(X:C>Lab)"
}

test "an approved course stays if its place has fewer courses to spare, or a limit keeps it there" {
  expect outline(lab_then_core(`"courses": ["X", "Z"]`), "X:A>Lab") == "Lab(X:A>Lab) Core(_)"
  expect outline(lab_then_core(`"courses": ["X"], "max_transfer_places": 0`), "X:A:transfer>Lab")
    == "Lab(X:A:transfer>Lab) Core(_)"
}

test "the place that an approved course leaves goes to an attempt at home before a transfer" {
  catalog = catalog_of(`
    "requirements": [
      {"name": "Lab", "places": 1, "courses": ["Y"]},
      {"name": "Core", "places": 1, "courses": ["X"], "min_grade": "B"},
      {"name": "Electives", "places": 1, "courses": ["Y", "Z"]}
    ]
    `)
  expect outline(catalog, "X:C>Lab X:A:transfer Y:C Y:A:transfer")
    == "Lab(Y:C) Core(X:A:transfer) Electives(_) repeated(Y:A:transfer) repeated(X:C>Lab)"
}
