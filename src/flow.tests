import ./fixtures { catalog_of, transcript_of }
import ./placement { candidates }

// Describes the choice as "COURSE>REQUIREMENT ...".
fn chosen(catalog: Catalog, transcript: Str) -> Text {
  propose(catalog, candidates(catalog, transcript_of(transcript))).chosen
    .map(each => "{each.attempt.course}>{catalog.requirements[each.requirement].name}")
    .sorted()
    .join(" ")
}

test "earlier choices are moved along to make room" {
  catalog = catalog_of(`
    "requirements": [
      {"name": "R1", "places": 1, "courses": ["X", "Z"]},
      {"name": "R2", "places": 1, "courses": ["X", "Y"]},
      {"name": "R3", "places": 1, "courses": ["Y", "V", "W"]}
    ]
    `)
  expect chosen(catalog, "X:A Y:A Z:A") == "X>R2 Y>R3 Z>R1"
}

test "a course goes where there are the fewest alternatives" {
  catalog = catalog_of(`
    "requirements": [
      {"name": "Elective", "places": 1, "courses": ["X", "Y"]},
      {"name": "Core", "places": 3, "courses": ["X", "V", "W"]}
    ]
    `)
  expect chosen(catalog, each("X:A", "X:A:transfer", "X:C X:A X:B:transfer")) == "X>Core"
}

test "a requirement's transfer limit leaves its other places to home courses" {
  catalog = catalog_of(`
    "requirements": [
      {"name": "Core", "places": 2, "courses": ["X", "Y", "Z"], "max_transfer_places": 1},
      {"name": "Other", "places": 1, "courses": ["Y", "Z"]}
    ]
    `)
  expect chosen(catalog, "X:A:transfer Y:A:transfer Z:A") == "X>Core Y>Other Z>Core"
  expect chosen(catalog, "X:A:transfer Y:A:transfer Z:A:transfer").words().count() == 2
}

test "the degree's transfer limit is spent where a home attempt won't do" {
  catalog = catalog_of(`
    "max_transfer_places": 1,
    "requirements": [
      {"name": "Lax", "places": 1, "courses": ["X"]},
      {"name": "Strict", "places": 1, "courses": ["Y"], "min_grade": "B"}
    ]
    `)
  expect chosen(catalog, "X:A:transfer X:C Y:A:transfer Y:C") == "X>Lax Y>Strict"
  expect chosen(catalog, "X:A:transfer Y:A:transfer Y:C").words().count() == 1
}

test "a permit gives its own courses one more place, among its own requirements" {
  catalog = catalog_of(`
    "requirements": [
      {"name": "Core", "places": 2, "courses": ["X", "Y"]},
      {"name": "Elective", "places": 1, "courses": ["X", "Y"]},
      {"name": "Writing", "places": 2, "courses": ["X", "Y", "Z"]},
      {"name": "Ethics", "places": 1, "courses": ["X", "Y", "W"]}
    ],
    "double_counting": [{"courses": ["X"], "requirements": ["Writing", "Ethics"], "only_one": true}]
    `)
  expect chosen(catalog, "X:A X:B Y:A") == "X>Core X>Writing Y>Core"
}
