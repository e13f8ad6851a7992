import ./fixtures { catalog_of, transcript_of }

test "the check refuses an assignment that breaks any one limit" {
  catalog = catalog_of(`
    "max_transfer_places": 2,
    "requirements": [
      {"name": "R1", "places": 2, "courses": ["X", "Y", "Z"], "max_transfer_places": 1},
      {"name": "R2", "places": 2, "courses": ["V", "W"]}
    ]
    `)
  (transcript, is_kept) = each(
    ("X:A Y:A:transfer V:A:transfer", true),
    ("X:A X:B", false),
    ("X:A Y:A Z:A", false),
    ("X:A:transfer Y:A:transfer", false),
    ("X:A:transfer V:A:transfer W:A:transfer", false),
  )
  expect keeps_limits(catalog, candidates(catalog, transcript_of(transcript))) == is_kept
}
