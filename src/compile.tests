import json
import ./fixtures { catalog_of }

test "a requirement accepts its own courses and its groups', each once" {
  catalog = catalog_of(`
    "groups": {"math": ["M1", "M2"], "logic": ["M2", "OLD1"]},
    "equivalents": [["OLD1", "CS1"]],
    "requirements": [{"name": "R", "places": 2, "courses": ["CS1"], "groups": ["math", "logic"]}]
    `)
  expect catalog.requirements[0].courses.values() == ["CS1", "M1", "M2"]
}

test "equivalence carries through a shared code" {
  catalog = catalog_of(`
    "equivalents": [["A", "B"], ["C", "D"], [], ["X", "Y"], ["D", "B"]],
    "requirements": [{"name": "R", "places": 1, "courses": ["A", "Z"]}]
    `)
  expect catalog.course_of(each("B", "C", "D")) == catalog.course_of("A")
  expect Set.of(["A", "X", "Z"].filter_map(code => catalog.course_of(code))).size == 3
  expect catalog.course_of("a") is none
}

test "mistakes in a catalog are refused" {
  expect catalog_of(`"requirements": []`) fails Problem.no_requirements
  expect catalog_of(
    `"requirements": [{"name": "R", "places": 1}, {"name": "R", "places": 1}]`
  ) fails Problem.repeated_requirement("R")
  expect catalog_of(
    `"requirements": [{"name": "R", "places": 1, "groups": ["art"]}]`
  ) fails Problem.unknown_group("art")
  expect catalog_of(
    `"requirements": [{"name": "R", "places": 2, "courses": ["X", "X"]}]`
  ) fails Problem.too_few_courses("R")
}

test "a value that's out of range is refused" {
  members = each(
    `"places": 0`,
    `"places": 1, "max_transfer_places": -1`,
    `"places": 1, "min_grade": "F"`,
    `"places": 1, "courses": [" "]`,
  )
  expect catalog_of(`"requirements": [{"name": "R", ` + members + `}]`) fails json.Error { .. }
}
