// Examples of attempts that an advisor has approved. No catalog here mentions Q, R or CC:9, unless
// its test says so.

import /src/audit { audit }
import /src/catalog { Catalog, Problem }
import /src/fixtures { catalog_of, outline, transcript_of }

// The arguments are more members, each with a comma after it.
fn arts(of_degree: Str = "", of_arts: Str = "") -> Catalog {
  catalog_of("""
    {of_degree}
    "requirements": [\{{of_arts} "name": "Arts", "places": 1, "courses": ["X", "Y"]}]
    """)
}

const major = `"requirements": [{"name": "Major", "places": 3, "courses": ["X", "Y", "Z"]}]`

const core_and_electives = `
  "requirements": [
    {"name": "Core", "places": 1, "courses": ["X"], "min_grade": "B"},
    {"name": "Electives", "places": 1, "courses": ["Y", "Z"]}
  ]
  `

test "an approval opens the requirement with exactly that name" {
  expect outline(arts(), "Q:B>Arts") == "Arts(Q:B>Arts)"
  expect outline(arts(), each("Q:B", "Q:B>")) == "Arts(_) not_in_degree(Q:B)"
  expect outline(arts(), "Q:B>arts") == "Arts(_) not_in_degree(Q:B>arts)"
}

test "each approved course fills a place, and the catalog's lists give the choices" {
  expect outline(catalog_of(major), "X:A Q:B>Major R:B>Major") == "Major(X:A Q:B>Major R:B>Major)"

  report = audit(catalog_of(major), transcript_of("X:A Q:B>Major"))
  expect report.missing == 1
  expect report.requirements[0].choices == ["Y", "Z"]
  expect report.helpful.map(each => each.course) == ["Y", "Z"]
}

test "an approved attempt needs the minimum grade, and still counts where it's listed" {
  catalog = catalog_of(core_and_electives)
  expect outline(catalog, "Q:C>Core") == "Core(_) Electives(_) grade_too_low(Q:C>Core)"
  expect outline(catalog, "Y:C>Core") == "Core(_) Electives(Y:C>Core)"
  expect outline(catalog, "Z:A Y:C>Core") == "Core(_) Electives(Z:A) grade_too_low(Y:C>Core)"
}

test "an approved transfer keeps to the transfer minimum and the transfer limits" {
  minimum = `"min_transfer_grade": "B",`
  expect outline(arts(minimum), "CC:9:B:transfer>Arts") == "Arts(CC:9:B:transfer>Arts)"
  expect outline(arts(minimum), "CC:9:C:transfer>Arts")
    == "Arts(_) grade_too_low(CC:9:C:transfer>Arts)"

  limit = `"max_transfer_places": 0,`
  expect outline(each(arts(minimum + limit), arts(minimum, limit)), "CC:9:B:transfer>Arts")
    == "Arts(_) transfer_limit(CC:9:B:transfer>Arts)"
}

test "an approval doesn't pass to another attempt at the course" {
  expect outline(arts(), "Q:F>Arts Q:A") == "Arts(_) not_in_degree(Q:A) not_passed(Q:F>Arts)"
  expect outline(arts(), "Q:C>Arts Q:A") == "Arts(Q:C>Arts) not_in_degree(Q:A)"
}

test "an approved transfer isn't used where a course at home will do" {
  expect outline(arts(), "X:C CC:9:A:transfer>Arts") == "Arts(X:C) not_needed(CC:9:A:transfer>Arts)"
}

test "a retaken course counts once, however many of its attempts are approved" {
  expect outline(catalog_of(major), "Q:A>Major Q:B>Major")
    == "Major(Q:A>Major _ _) repeated(Q:B>Major)"
  expect outline(catalog_of(major), "X:A X:B>Major") == "Major(X:A _ _) repeated(X:B>Major)"
  expect outline(catalog_of(core_and_electives), "Q:A>Electives Q:B>Core")
    == "Core(Q:B>Core) Electives(_) repeated(Q:A>Electives)"
}

test "approved equivalents count once, though no requirement lists them" {
  catalog = catalog_of(`"equivalents": [["Q", "R"]], ` + major)
  expect outline(catalog, "Q:A>Major R:B>Major") == "Major(Q:A>Major _ _) repeated(R:B>Major)"
}

test "a course doesn't count both where it's approved and where it's listed" {
  catalog = catalog_of(core_and_electives)
  expect outline(catalog, "Y:A>Core") == "Core(Y:A>Core) Electives(_)"
  expect outline(catalog, "X:A>Electives") == "Core(X:A>Electives) Electives(_)"
}

fn with_permits(permits: Str) -> Catalog {
  catalog_of("""
    "groups": \{"essays": ["W", "Y"]},
    "requirements": [
      \{"name": "Writing", "places": 1, "courses": ["W"]},
      \{"name": "Core", "places": 1, "courses": ["X", "V"]},
      \{"name": "Arts", "places": 1, "courses": ["X", "Y", "Z"]}
    ],
    "double_counting": [{permits}]
    """)
}

const essays = `{"groups": ["essays"], "requirements": ["Writing"]}`

test "a course keeps its permit, and fills its other place by an approval" {
  expect outline(with_permits(essays), "W:A>Arts") == "Writing(W:A>Arts) Core(_) Arts(W:A>Arts)"
}

test "an approval gives no permit to a course that only the permit's group holds" {
  expect outline(with_permits(essays), "Y:A>Writing") == "Writing(Y:A>Writing) Core(_) Arts(_)"
}

const core_or_writing = `{"courses": ["X"], "requirements": ["Core", "Writing"], "only_one": true}`
const arts_or_writing = `{"courses": ["X"], "requirements": ["Arts", "Writing"], "only_one": true}`

test "an approved course counts in only one of the requirements that its permit names" {
  expect outline(with_permits(core_or_writing), "X:A>Writing")
    == "Writing(X:A>Writing) Core(_) Arts(X:A>Writing)"
}

test "a catalog is refused if two permits could reach one approval" {
  permits = "{arts_or_writing}, {core_or_writing}"
  expect with_permits(permits) fails Problem.overlapping_permits("X", "Writing")
}

// Arts doesn't list X, so only an approval can put it there.
fn with_permits_naming_arts(permits: Str) -> Catalog {
  catalog_of("""
    "groups": \{"current": ["X"], "former": ["OLD"]},
    "equivalents": [["OLD", "X"]],
    "requirements": [
      \{"name": "Core", "places": 1, "courses": ["X", "Y"]},
      \{"name": "Arts", "places": 1, "courses": ["Z"]},
      \{"name": "Writing", "places": 1, "courses": ["X"]}
    ],
    "double_counting": [{permits}]
    """)
}

const core_or_arts = `{"courses": ["X"], "requirements": ["Core", "Arts"], "only_one": true}`

test "two permits for a course can't name one requirement, even if it doesn't list the course" {
  holds = each(`"courses": ["X"]`, `"groups": ["former"]`)
  second = `{"requirements": ["Writing", "Arts"], "only_one": true, ` + holds + `}`
  permits = each("{core_or_arts}, {second}", "{second}, {core_or_arts}")
  expect with_permits_naming_arts(permits) fails Problem.overlapping_permits("X", "Arts")
  expect Problem.overlapping_permits("X", "Arts").text()
    == `two permits let X double count for "Arts"`
}

test "a permit that doesn't apply to a course may share a requirement with one that does" {
  idle = `{"groups": ["current"], "requirements": ["Arts"]}`
  permits = each("{core_or_arts}", "{core_or_arts}, {idle}", "{idle}, {core_or_arts}")
  expect outline(with_permits_naming_arts(permits), "Y:A X:A>Arts")
    == "Core(Y:A) Arts(X:A>Arts) Writing(X:A>Arts)"
}
