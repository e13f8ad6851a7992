import ./audit { audit }
import ./fixtures { catalog_of, transcript_of }
import ./problem { Problem }
import ./catalog

fn with_equivalents(lists: Str) -> catalog.Catalog {
  start = `
    "groups": {"second": ["CS102", "B"]},
    "requirements": [
      {"name": "First", "places": 1, "courses": ["CS101", "A"]},
      {"name": "Second", "places": 1,
    `
  second = each(`"courses": ["CS102", "B"]`, `"groups": ["second"]`)
  catalog_of(start + second + `}], "equivalents": [` + lists + `]`)
}

test "two courses that only a shared transfer code makes one are refused" {
  expect with_equivalents(`["CS101", "CC:1"], ["CS102", "CC:1"]`) fails Problem.merged_courses([
    "CS101", "CS102",
  ])
  expect Problem.merged_courses(["CS101", "CS102"]).text()
    == `requirements list "CS101" and "CS102", and the equivalents make them one course, but no `
      + "single list holds them all"
}

test "two courses that one list holds are one course" {
  catalog = with_equivalents(`["CS101", "CS102", "CC:1"]`)
  expect audit(catalog, transcript_of("CS101:A CS102:A")).filled == 1
}

test "one list has to hold all of a course's codes, and not just each pair" {
  lists = `["CS101", "CS102", "CS102"], ["CS102", "B"], ["B", "CS101"]`
  expect with_equivalents(lists) fails Problem.merged_courses(["CS101", "CS102", "B"])
}

test "two courses of one requirement can't be merged by accident either" {
  lists = `["CS101", "CC:1"], ["A", "CC:1"]`
  expect with_equivalents(lists) fails Problem.merged_courses(["CS101", "A"])
}

test "codes that no requirement lists still link through shared codes" {
  catalog = catalog_of(`
    "groups": {"unused": ["CS099"]},
    "equivalents": [["CS101", "CS100"], ["CS100", "CS099"]],
    "requirements": [{"name": "Core", "places": 1, "courses": ["CS101"]}]
    `)
  expect audit(catalog, transcript_of("CS099:A")).is_complete
}
