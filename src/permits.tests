import json
import ./advice { Suggestion }
import ./audit { Report, audit }
import ./catalog { Catalog }
import ./fixtures { catalog_of, degree_with, limit_member, options_of, outline, transcript_of }
import ./plan { plan }
import ./problem { Problem }

// ---- The requirements that a permit names ----

// The names of the requirements that an A in X fills.
fn filled_by_x(catalog: Catalog) -> Text {
  audit(catalog, transcript_of("X:A")).requirements
    .filter(each => each.missing == 0)
    .map(each => each.name)
    .join(" ")
}

fn with_permit_for_x(members: Str) -> Catalog {
  requirements = `
    "requirements": [
      {"name": "Core", "places": 1, "courses": ["X", "Y"]},
      {"name": "Writing", "places": 1, "courses": ["X", "Z"]},
      {"name": "Electives", "places": 1, "courses": ["X", "W"]}
    ],
    `
  catalog_of(requirements + `"double_counting": [{"courses": ["X"], ` + members + `}]`)
}

const names_both = `"requirements": ["Core", "Writing"]`

test "a permit that reads as counting for both is refused, with both ways out" {
  expect with_permit_for_x(
    names_both + each("", `, "only_one": false`)
  ) fails Problem.ambiguous_permit(["Core", "Writing"])
  expect Problem.ambiguous_permit(["Core", "Writing"]).text()
    == `a permit names "Core" and "Writing", but would count a course in only one of them: `
      + `name just one to count a course there and elsewhere too, or add "only_one": true`
}

test "with only_one, a course fills one of the permit's requirements, and one elsewhere" {
  expect filled_by_x(with_permit_for_x(names_both + `, "only_one": true`)) is "Core Electives"
    | "Writing Electives"
}

test "only_one is true or false" {
  expect with_permit_for_x(
    names_both + `, "only_one": ` + each("null", "1", `"true"`)
  ) fails json.Error { .. }
}

test "a permit that names one requirement counts there and elsewhere, whatever only_one says" {
  names = each(`"requirements": ["Writing"]`, `"requirements": ["Writing", "Writing"]`)
  filled = filled_by_x(with_permit_for_x(names))
  expect filled is "Core Writing" | "Writing Electives"
  expect filled_by_x(with_permit_for_x(names + `, "only_one": ` + each("true", "false"))) == filled
}

// ---- The courses that it holds ----

fn with_permit_for_writing(members: Str) -> Catalog {
  start = `
    "groups": {"intensive": ["X", "XX"]},
    "equivalents": [["OLD", "X"]],
    "requirements": [
      {"name": "Core", "places": 1, "courses": ["X", "Y"]},
      {"name": "Writing", "places": 1, "courses": ["X", "Z"]}
    ],
    `
  catalog_of(start + `"double_counting": [{"requirements": ["Writing"], ` + members + `}]`)
}

test "a permit for a course that its requirements don't list is refused" {
  expect with_permit_for_writing(`"courses": ["X", "XX"]`) fails Problem.unlisted_permit_course(
    "XX"
  )
  expect with_permit_for_writing(`"courses": ["Y"]`) fails Problem.unlisted_permit_course("Y")
  expect Problem.unlisted_permit_course("XX").text()
    == `a permit is for "XX", but no requirement that it names lists that course`
}

test "a permit may give an equivalent code, or a group that holds other courses" {
  catalog = with_permit_for_writing(each(`"courses": ["OLD"]`, `"groups": ["intensive"]`))
  expect audit(catalog, transcript_of("X:A")).is_complete
}

test "a permit that holds no courses, or names no requirements, does nothing" {
  permit = each(`{"requirements": ["Writing"]}`, `{"groups": ["essays"], "requirements": []}`)
  degree = degree_with(
    `{"name": "Core", "places": 1, "courses": ["X"]},`
      + `{"name": "Writing", "places": 1, "courses": ["X", "Z"]}`,
    `"groups": {"essays": ["X"]}, "double_counting": [` + permit + `],`,
  )
  report = json.decode_strict<Report>(degree.audit(json.encode(transcript_of("X:A"))))
  expect report.requirements.map(each => (each.filled_by, each.missing))
    == [(transcript_of("X:A"), 0), ([], 1)]
}

// ---- The places that it gives ----

fn core_and_writing(transfer_limit: Int) -> Catalog {
  catalog_of(
    limit_member(transfer_limit) + `
      "requirements": [
        {"name": "Core", "places": 1, "courses": ["X"]},
        {"name": "Writing", "places": 1, "courses": ["X"]}
      ],
      "double_counting": [{"courses": ["X"], "requirements": ["Writing"]}]
      `
  )
}

test "a transferred course that fills two places uses two of the transfer limit" {
  report = audit(core_and_writing(transfer_limit: 1), transcript_of("X:A:transfer"))
  expect (report.filled, report.missing) == (1, 1) and report.unused.is_empty()
  expect report.helpful == [Suggestion { course: "X", min_grade: :d_minus, is_retake: true }]
  expect audit(core_and_writing(transfer_limit: 2), transcript_of("X:A:transfer")).is_complete
}

test "each of a course's permits gives it one more place" {
  catalog = catalog_of(`
    "requirements": [
      {"name": "Core", "places": 1, "courses": ["X"]},
      {"name": "Writing", "places": 1, "courses": ["X"]},
      {"name": "Ethics", "places": 1, "courses": ["X"], "min_grade": "B"}
    ],
    "double_counting": [
      {"courses": ["X"], "requirements": ["Writing"]},
      {"courses": ["X"], "requirements": ["Ethics"]}
    ]
    `)
  expect outline(catalog, "X:C") == "Core(X:C) Writing(X:C) Ethics(_)"
  expect audit(catalog, transcript_of("X:C")).helpful
    == [Suggestion { course: "X", min_grade: :b, is_retake: true }]

  steps = plan(catalog, [], options_of()).steps
  expect steps.map(
    step => "{step.kind} {step.course}:{step.min_grade} {step.requirements.join(" ")}"
  ) == ["take X:B Core Writing Ethics"]
}

// ---- With approvals ----

fn with_permits(permits: Str) -> Catalog {
  catalog_of("""
    "groups": \{"essays": ["W", "Y"]},
    "requirements": [
      \{"name": "Writing", "places": 1, "courses": ["W"]},
      \{"name": "Core", "places": 1, "courses": ["X", "V"]},
      \{"name": "Arts", "places": 1, "courses": ["X", "Y", "Z"]}
    ],
    "double_counting": [{permits}]
    """)
}

const essays = `{"groups": ["essays"], "requirements": ["Writing"]}`

test "a course keeps its permit, and fills its other place by an approval" {
  expect outline(with_permits(essays), "W:A>Arts") == "Writing(W:A>Arts) Core(_) Arts(W:A>Arts)"
}

test "an approval gives no permit to a course that only the permit's group holds" {
  expect outline(with_permits(essays), "Y:A>Writing") == "Writing(Y:A>Writing) Core(_) Arts(_)"
}

const core_or_writing = `{"courses": ["X"], "requirements": ["Core", "Writing"], "only_one": true}`

test "an approved course counts in only one of the requirements that its permit names" {
  expect outline(with_permits(core_or_writing), "X:A>Writing")
    == "Writing(X:A>Writing) Core(_) Arts(X:A>Writing)"
}

// ---- Permits that overlap ----

test "a permit may repeat a course, but not another permit, and names only known requirements" {
  start = `"requirements": [{"name": "R", "places": 1, "courses": ["X"]}], "double_counting": `
  permit = `{"courses": ["X", "X"], "requirements": ["R"]}`
  expect catalog_of("{start}[{permit}]").requirements.size == 1
  expect catalog_of("{start}[{permit}, {permit}]") fails Problem.overlapping_permits("X", "R")
  expect catalog_of(
    start + `[{"courses": ["X"], "requirements": ["S"]}]`
  ) fails Problem.unknown_requirement("S")
}

const arts_or_writing = `{"courses": ["X"], "requirements": ["Arts", "Writing"], "only_one": true}`

test "two permits are refused if one approval could come under both" {
  permits = "{arts_or_writing}, {core_or_writing}"
  expect with_permits(permits) fails Problem.overlapping_permits("X", "Writing")
}

// Arts doesn't list X, so only an approval can put it there.
fn with_permits_naming_arts(permits: Str) -> Catalog {
  catalog_of("""
    "groups": \{"current": ["X"], "former": ["OLD"]},
    "equivalents": [["OLD", "X"]],
    "requirements": [
      \{"name": "Core", "places": 1, "courses": ["X", "Y"]},
      \{"name": "Arts", "places": 1, "courses": ["Z"]},
      \{"name": "Writing", "places": 1, "courses": ["X"]}
    ],
    "double_counting": [{permits}]
    """)
}

const core_or_arts = `{"courses": ["X"], "requirements": ["Core", "Arts"], "only_one": true}`

test "two permits for a course can't name one requirement, even if it doesn't list the course" {
  holds = each(`"courses": ["X"]`, `"groups": ["former"]`)
  second = `{"requirements": ["Writing", "Arts"], "only_one": true, ` + holds + `}`
  permits = each("{core_or_arts}, {second}", "{second}, {core_or_arts}")
  expect with_permits_naming_arts(permits) fails Problem.overlapping_permits("X", "Arts")
  expect Problem.overlapping_permits("X", "Arts").text()
    == `two permits let X double count for "Arts"`
}

test "a permit that doesn't apply to a course may share a requirement with one that does" {
  idle = `{"groups": ["current"], "requirements": ["Arts"]}`
  permits = each("{core_or_arts}", "{core_or_arts}, {idle}", "{idle}, {core_or_arts}")
  expect outline(with_permits_naming_arts(permits), "Y:A X:A>Arts")
    == "Core(Y:A) Arts(X:A>Arts) Writing(X:A>Arts)"
}

test "an overlap is named before a permit's other mistakes only where the course is listed" {
  ambiguous = `{"requirements": ["Core", "Arts"]}`
  expect with_permits_naming_arts(
    "{ambiguous}, {core_or_arts}, {core_or_arts}"
  ) fails Problem.overlapping_permits("X", "Core")
  expect with_permits_naming_arts(
    "{core_or_arts}, {arts_or_writing}, {ambiguous}"
  ) fails Problem.ambiguous_permit(["Core", "Arts"])
}
