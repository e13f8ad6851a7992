import ./audit { audit }
import ./fixtures { catalog_of, transcript_of }

fn small_degree() -> Catalog {
  catalog_of(`
    "max_transfer_places": 1,
    "requirements": [
      {"name": "Core", "places": 1, "courses": ["X"], "min_grade": "B"},
      {"name": "Elective", "places": 1, "courses": ["X", "Y", "Z"]}
    ]
    `)
}

fn advice_for(transcript: Str) -> Text {
  audit(small_degree(), transcript_of(transcript)).helpful
    .map(each => "{each.course}:{each.min_grade}" + if each.is_retake { ":retake" } else { "" })
    .join(" ")
}

test "a finished degree needs nothing" { expect advice_for("X:A Y:A") == "" }

test "a course is suggested with the lowest grade that helps" {
  expect advice_for("Y:A") == "X:B"
  expect advice_for("X:C Y:A") == "X:B:retake"
}

test "a course helps if it frees some of the transfer limit" {
  expect advice_for("X:A:transfer Y:A:transfer") == "X:B:retake Y:D-:retake Z:D-"
}

test "where only two courses together would help, the choices show the way" {
  // Retaking X would empty the elective, and another elective has no place until X moves.
  expect advice_for("X:C") == ""
  expect audit(small_degree(), transcript_of("X:C")).requirements[0].choices == ["X"]
  expect advice_for("X:C X:B") == "Y:D- Z:D-"
}

test "a course helps if it takes both of its places to free enough transfers" {
  catalog = catalog_of(`
    "max_transfer_places": 2,
    "requirements": [
      {"name": "Arts", "places": 1, "courses": ["S", "U", "Z"]},
      {"name": "Writing", "places": 1, "courses": ["T", "V", "Z"]},
      {"name": "Core", "places": 1, "courses": ["X"], "min_grade": "B"},
      {"name": "Elective", "places": 1, "courses": ["X", "Y"]}
    ],
    "double_counting": [{"courses": ["Z"], "requirements": ["Writing"]}]
    `)

  // Filling both Core and Elective takes two transfers, and U or V would only free one.
  report = audit(catalog, transcript_of("S:A:transfer T:A:transfer X:C X:A:transfer Y:A:transfer"))
  expect report.helpful.map(each => each.course) == ["Z"]
}
