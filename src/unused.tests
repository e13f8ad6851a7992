import ./audit { audit }
import ./fixtures { attempt_of, catalog_of, transcript_of }

test "each unused attempt has its reason" {
  catalog = catalog_of(`
    "max_transfer_places": 0,
    "equivalents": [["X", "OLD"], ["ART1", "ART2"]],
    "requirements": [
      {"name": "Full", "places": 1, "courses": ["X", "Y"]},
      {"name": "Empty", "places": 1, "courses": ["Z"], "min_grade": "B"}
    ]
    `)
  (word, reason) = each(
    ("X:F", Reason.not_passed),
    ("Z:IP", Reason.not_passed),
    ("ART1:A", Reason.not_in_degree),
    ("z:A", Reason.not_in_degree),
    ("X:A", Reason.repeated),
    ("OLD:A:transfer", Reason.repeated),
    ("OLD:B", Reason.repeated),
    ("Z:B-", Reason.grade_too_low),
    ("Z:A:transfer", Reason.transfer_limit),
    ("Y:A:transfer", Reason.not_needed),
  )
  expect audit(catalog, transcript_of("X:A {word}")).unused
    == [Unused { attempt: attempt_of(word), reason }]
}

const electives = `{"name": "Electives", "places": 1, "courses": ["X", "Y"]}`
const core = `{"name": "Core", "places": 1, "courses": ["X"], "min_grade": "B"}`

test "a required course that has to be retaken has too low a grade" {
  catalog = catalog_of(`"requirements": ` + "[{electives}, {core}]")
  report = audit(catalog, transcript_of("X:C Y:A"))
  expect report.requirements.map(each => each.filled_by) == [transcript_of("Y:A"), []]
  expect report.requirements[1].missing == 1
  expect report.unused == [Unused { attempt: attempt_of("X:C"), reason: :grade_too_low }]
  expect audit(catalog, transcript_of("X:A Y:A")).is_complete
}

test "a spare elective isn't needed" {
  report = audit(catalog_of(`"requirements": ` + "[{electives}]"), transcript_of("X:A Y:A"))
  expect report.unused.map(each => each.reason) == [:not_needed]
}

test "a transfer that a limit keeps out of one place is told so, though another wants more" {
  home = `{"name": "Home", "places": 1, "courses": ["X", "Z"], "max_transfer_places": 0}`
  catalog = catalog_of(`"requirements": ` + "[{core}, {home}]")
  report = audit(catalog, transcript_of("X:C:transfer"))
  expect report.unused.map(each => each.reason) == [:transfer_limit]
}
