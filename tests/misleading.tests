// Catalogs that would give verdicts that the registrar didn't mean, and the ways to mend them.

import json
import /src/audit { audit }
import /src/catalog { Catalog, Problem }
import /src/fixtures { catalog_of, transcript_of }

// The names of the requirements that an A in X fills.
fn filled_by_x(catalog: Catalog) -> Text {
  audit(catalog, transcript_of("X:A")).requirements
    .filter(each => each.missing == 0)
    .map(each => each.name)
    .join(" ")
}

fn with_permit_for_x(members: Str) -> Catalog {
  requirements = `
    "requirements": [
      {"name": "Core", "places": 1, "courses": ["X", "Y"]},
      {"name": "Writing", "places": 1, "courses": ["X", "Z"]},
      {"name": "Electives", "places": 1, "courses": ["X", "W"]}
    ],
    `
  catalog_of(requirements + `"double_counting": [{"courses": ["X"], ` + members + `}]`)
}

const names_both = `"requirements": ["Core", "Writing"]`

test "a permit that reads as counting for both is refused, with both ways out" {
  expect with_permit_for_x(
    names_both + each("", `, "only_one": false`)
  ) fails Problem.ambiguous_permit(["Core", "Writing"])
  expect Problem.ambiguous_permit(["Core", "Writing"]).text()
    == `a permit names "Core" and "Writing", but would count a course in only one of them: `
      + `name just one to count a course there and elsewhere too, or add "only_one": true`
}

test "with only_one, a course fills one of the permit's requirements, and one elsewhere" {
  expect filled_by_x(with_permit_for_x(names_both + `, "only_one": true`)) is "Core Electives"
    | "Writing Electives"
}

test "only_one is true or false" {
  expect with_permit_for_x(
    names_both + `, "only_one": ` + each("null", "1", `"true"`)
  ) fails json.Error { .. }
}

test "a permit that names one requirement counts there and elsewhere, whatever only_one says" {
  names = each(`"requirements": ["Writing"]`, `"requirements": ["Writing", "Writing"]`)
  filled = filled_by_x(with_permit_for_x(names))
  expect filled is "Core Writing" | "Writing Electives"
  expect filled_by_x(with_permit_for_x(names + `, "only_one": ` + each("true", "false"))) == filled
}

fn with_permit_for_writing(members: Str) -> Catalog {
  start = `
    "groups": {"intensive": ["X", "XX"]},
    "equivalents": [["OLD", "X"]],
    "requirements": [
      {"name": "Core", "places": 1, "courses": ["X", "Y"]},
      {"name": "Writing", "places": 1, "courses": ["X", "Z"]}
    ],
    `
  catalog_of(start + `"double_counting": [{"requirements": ["Writing"], ` + members + `}]`)
}

test "a permit for a course that its requirements don't list is refused" {
  expect with_permit_for_writing(`"courses": ["X", "XX"]`) fails Problem.unlisted_permit_course(
    "XX"
  )
  expect with_permit_for_writing(`"courses": ["Y"]`) fails Problem.unlisted_permit_course("Y")
  expect Problem.unlisted_permit_course("XX").text()
    == `a permit is for "XX", but no requirement that it names lists that course`
}

test "a permit may give an equivalent code, or a group that holds other courses" {
  catalog = with_permit_for_writing(each(`"courses": ["OLD"]`, `"groups": ["intensive"]`))
  expect audit(catalog, transcript_of("X:A")).is_complete
}

fn with_equivalents(lists: Str) -> Catalog {
  start = `
    "groups": {"second": ["CS102", "B"]},
    "requirements": [
      {"name": "First", "places": 1, "courses": ["CS101", "A"]},
      {"name": "Second", "places": 1,
    `
  second = each(`"courses": ["CS102", "B"]`, `"groups": ["second"]`)
  catalog_of(start + second + `}], "equivalents": [` + lists + `]`)
}

test "two courses that only a shared transfer code makes one are refused" {
  expect with_equivalents(`["CS101", "CC:1"], ["CS102", "CC:1"]`) fails Problem.merged_courses([
    "CS101", "CS102",
  ])
  expect Problem.merged_courses(["CS101", "CS102"]).text()
    == `requirements list "CS101" and "CS102", and the equivalents make them one course, but no `
      + "single list holds them all"
}

test "two courses that one list holds are one course" {
  catalog = with_equivalents(`["CS101", "CS102", "CC:1"]`)
  expect audit(catalog, transcript_of("CS101:A CS102:A")).filled == 1
}

test "one list has to hold all of a course's codes, and not just each pair" {
  lists = `["CS101", "CS102", "CS102"], ["CS102", "B"], ["B", "CS101"]`
  expect with_equivalents(lists) fails Problem.merged_courses(["CS101", "CS102", "B"])
}

test "two courses of one requirement can't be merged by accident either" {
  lists = `["CS101", "CC:1"], ["A", "CC:1"]`
  expect with_equivalents(lists) fails Problem.merged_courses(["CS101", "A"])
}

test "codes that no requirement lists still link through shared codes" {
  catalog = catalog_of(`
    "groups": {"unused": ["CS099"]},
    "equivalents": [["CS101", "CS100"], ["CS100", "CS099"]],
    "requirements": [{"name": "Core", "places": 1, "courses": ["CS101"]}]
    `)
  expect audit(catalog, transcript_of("CS099:A")).is_complete
}
