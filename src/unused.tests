import ./audit { audit }
import ./fixtures { attempt_of, catalog_of, transcript_of }

test "each unused attempt has its reason" {
  catalog = catalog_of(`
    "max_transfer_places": 0,
    "equivalents": [["X", "OLD"], ["ART1", "ART2"]],
    "requirements": [
      {"name": "Full", "places": 1, "courses": ["X", "Y"]},
      {"name": "Empty", "places": 1, "courses": ["Z"], "min_grade": "B"}
    ]
    `)
  (word, reason) = each(
    ("X:F", Reason.not_passed),
    ("Z:IP", Reason.not_passed),
    ("ART1:A", Reason.not_in_degree),
    ("z:A", Reason.not_in_degree),
    ("X:A", Reason.repeated),
    ("OLD:A:transfer", Reason.repeated),
    ("OLD:B", Reason.repeated),
    ("Z:B-", Reason.grade_too_low),
    ("Z:A:transfer", Reason.transfer_limit),
    ("Y:A:transfer", Reason.not_needed),
  )
  expect audit(catalog, transcript_of("X:A {word}")).unused
    == [Unused { attempt: attempt_of(word), reason }]
}
