// Examples of attempts that an advisor has approved. No catalog here mentions Q, R or CC:9, unless
// its test says so.

import ./audit { audit }
import ./catalog { Catalog }
import ./fixtures { catalog_of, outline, transcript_of }

// The arguments are more members, each with a comma after it.
fn arts(of_degree: Str = "", of_arts: Str = "") -> Catalog {
  catalog_of("""
    {of_degree}
    "requirements": [\{{of_arts} "name": "Arts", "places": 1, "courses": ["X", "Y"]}]
    """)
}

const major = `"requirements": [{"name": "Major", "places": 3, "courses": ["X", "Y", "Z"]}]`

const core_and_electives = `
  "requirements": [
    {"name": "Core", "places": 1, "courses": ["X"], "min_grade": "B"},
    {"name": "Electives", "places": 1, "courses": ["Y", "Z"]}
  ]
  `

test "an approval opens the requirement with exactly that name" {
  expect outline(arts(), "Q:B>Arts") == "Arts(Q:B>Arts)"
  expect outline(arts(), each("Q:B", "Q:B>")) == "Arts(_) not_in_degree(Q:B)"
  expect outline(arts(), "Q:B>arts") == "Arts(_) not_in_degree(Q:B>arts)"
}

test "each approved course fills a place, and the catalog's lists give the choices" {
  expect outline(catalog_of(major), "X:A Q:B>Major R:B>Major") == "Major(X:A Q:B>Major R:B>Major)"

  report = audit(catalog_of(major), transcript_of("X:A Q:B>Major"))
  expect report.missing == 1
  expect report.requirements[0].choices == ["Y", "Z"]
  expect report.helpful.map(each => each.course) == ["Y", "Z"]
}

test "an approved attempt needs the minimum grade, and still counts where it's listed" {
  catalog = catalog_of(core_and_electives)
  expect outline(catalog, "Q:C>Core") == "Core(_) Electives(_) grade_too_low(Q:C>Core)"
  expect outline(catalog, "Y:C>Core") == "Core(_) Electives(Y:C>Core)"
  expect outline(catalog, "Z:A Y:C>Core") == "Core(_) Electives(Z:A) grade_too_low(Y:C>Core)"
}

test "an approved transfer keeps to the transfer minimum and the transfer limits" {
  minimum = `"min_transfer_grade": "B",`
  expect outline(arts(minimum), "CC:9:B:transfer>Arts") == "Arts(CC:9:B:transfer>Arts)"
  expect outline(arts(minimum), "CC:9:C:transfer>Arts")
    == "Arts(_) grade_too_low(CC:9:C:transfer>Arts)"

  limit = `"max_transfer_places": 0,`
  expect outline(each(arts(minimum + limit), arts(minimum, limit)), "CC:9:B:transfer>Arts")
    == "Arts(_) transfer_limit(CC:9:B:transfer>Arts)"
}

test "an approval doesn't pass to another attempt at the course" {
  expect outline(arts(), "Q:F>Arts Q:A") == "Arts(_) not_in_degree(Q:A) not_passed(Q:F>Arts)"
  expect outline(arts(), "Q:C>Arts Q:A") == "Arts(Q:C>Arts) not_in_degree(Q:A)"
}

test "an approved transfer isn't used where a course at home will do" {
  expect outline(arts(), "X:C CC:9:A:transfer>Arts") == "Arts(X:C) not_needed(CC:9:A:transfer>Arts)"
}

test "a retaken course counts once, however many of its attempts are approved" {
  expect outline(catalog_of(major), "Q:A>Major Q:B>Major")
    == "Major(Q:A>Major _ _) repeated(Q:B>Major)"
  expect outline(catalog_of(major), "X:A X:B>Major") == "Major(X:A _ _) repeated(X:B>Major)"
  expect outline(catalog_of(core_and_electives), "Q:A>Electives Q:B>Core")
    == "Core(Q:B>Core) Electives(_) repeated(Q:A>Electives)"
}

test "approved equivalents count once, though no requirement lists them" {
  catalog = catalog_of(`"equivalents": [["Q", "R"]], ` + major)
  expect outline(catalog, "Q:A>Major R:B>Major") == "Major(Q:A>Major _ _) repeated(R:B>Major)"
}

test "a course doesn't count both where it's approved and where it's listed" {
  catalog = catalog_of(core_and_electives)
  expect outline(catalog, "Y:A>Core") == "Core(Y:A>Core) Electives(_)"
  expect outline(catalog, "X:A>Electives") == "Core(X:A>Electives) Electives(_)"
}
