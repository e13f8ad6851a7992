import ./fixtures { catalog_of, options_of, transcript_of }

// Gives each step, and then each requirement that would still have places missing.
fn plan_for(catalog: Catalog, transcript: Str, offered: Str? = none, wishes: Str = "") -> Text {
  made = plan(catalog, transcript_of(transcript), options_of(offered, wishes))
  unfinished = made.report.requirements.filter(each => each.missing > 0)
  expect made.is_complete == unfinished.is_empty()
  (made.steps.map(words_for) + unfinished.map(each => "{each.name} misses {each.missing}")).join(
    ", "
  )
}

fn words_for(step: PlannedStep) -> Text {
  var terms = "{step.min_grade}" + if step.is_transfer { ", a transfer" } else { "" }
  if not step.approved_for.is_empty() { terms += ", approved for {step.approved_for}" }
  "{step.kind} {step.course} ({terms}) for {step.requirements.join(" and ")}"
}

test "two courses that only help together are planned together, or not at all" {
  catalog = catalog_of(`
    "requirements": [
      {"name": "Electives", "places": 1, "courses": ["X", "Y"]},
      {"name": "Core", "places": 1, "courses": ["X"], "min_grade": "B"}
    ]
    `)
  expect plan_for(catalog, "X:C") == "take Y (D-) for Electives, retake X (B) for Core"
  expect plan_for(catalog, "X:C", offered: "X") == "Core misses 1"
  expect plan_for(catalog, "X:A Y:A") == ""
}

fn major() -> Catalog {
  catalog_of(`
    "requirements": [
      {"name": "Major", "places": 2, "courses": ["W", "X", "Y", "Z"], "min_grade": "C"}
    ]
    `)
}

test "a plan takes offered wishes, and then courses that were never passed" {
  expect plan_for(major(), "") == "take W (C) for Major, take X (C) for Major"
  expect plan_for(major(), "", wishes: "Z Q Y X") == "take Z (C) for Major, take Y (C) for Major"
  expect plan_for(major(), "", offered: "W X Y", wishes: "Z Q Y X")
    == "take Y (C) for Major, take X (C) for Major"
  expect plan_for(major(), "W:D X:F") == "retake X (C) for Major, take Y (C) for Major"
}

test "a plan finishes this term's courses, as far as they're needed" {
  expect plan_for(major(), "Z:IP") == "finish Z (C) for Major, take W (C) for Major"
  expect plan_for(major(), "Z:IP", offered: "") == "finish Z (C) for Major, Major misses 1"
  expect plan_for(major(), "Y:I Z:IP", offered: "")
    == "finish Y (C) for Major, finish Z (C) for Major"
  expect plan_for(major(), "W:A Y:I Z:IP") == "finish Y (C) for Major"
}

test "a course that counts twice is planned unless the wishes do without it" {
  catalog = catalog_of(`
    "requirements": [
      {"name": "Arts", "places": 1, "courses": ["W", "Z"]},
      {"name": "Writing", "places": 1, "courses": ["X", "Z"]}
    ],
    "double_counting": [{"courses": ["Z"], "requirements": ["Writing"]}]
    `)
  expect plan_for(catalog, "", wishes: each("", "X")) == "take Z (D-) for Arts and Writing"
  expect plan_for(catalog, "", wishes: "X W") == "take X (D-) for Writing, take W (D-) for Arts"
}

test "an unfinished transfer is finished under the transfer rules" {
  members = `
    "min_transfer_grade": "B",
    "equivalents": [["X", "CC:1"]],
    "requirements": [{"name": "Core", "places": 1, "courses": ["X"]}]
    `
  expect plan_for(catalog_of(members), "CC:1:IP:transfer") == "finish CC:1 (B, a transfer) for Core"
  expect plan_for(catalog_of(`"max_transfer_places": 0, ` + members), "CC:1:IP:transfer")
    == "retake X (D-) for Core"
}

test "a step may free the degree's transfer limit for another requirement" {
  catalog = catalog_of(`
    "max_transfer_places": 1,
    "requirements": [
      {"name": "Core", "places": 1, "courses": ["X"]},
      {"name": "Arts", "places": 1, "courses": ["Y", "Z"]}
    ]
    `)
  transcript = "X:A:transfer Y:A:transfer"
  expect plan_for(catalog, transcript) == "take Z (D-) for Arts"
  expect plan_for(catalog, transcript, offered: "X") == "retake X (D-) for Core"

  report = plan(catalog, transcript_of(transcript), options_of("X")).report
  expect report.requirements[1].filled_by == transcript_of("Y:A:transfer")
}

test "an old catalog's course is planned under the code that's offered today" {
  catalog = catalog_of(`
    "equivalents": [["OLD", "NEW"]],
    "requirements": [
      {"name": "Core", "places": 1, "courses": ["OLD"]},
      {"name": "Arts", "places": 1, "courses": ["Z"]}
    ]
    `)
  expect plan_for(catalog, "") == "take OLD (D-) for Core, take Z (D-) for Arts"
  expect plan_for(catalog, "", offered: "NEW Q") == "take NEW (D-) for Core, Arts misses 1"
}

test "the better ranked step gets the lower grade" {
  catalog = catalog_of(`
    "requirements": [
      {"name": "Honors", "places": 1, "courses": ["X", "Y"], "min_grade": "B"},
      {"name": "Electives", "places": 1, "courses": ["X", "Y"]}
    ]
    `)
  expect plan_for(catalog, "") == "take X (D-) for Electives, take Y (B) for Honors"
  expect plan_for(catalog, "Y:IP") == "finish Y (D-) for Electives, take X (B) for Honors"
}

fn core_and_arts() -> Catalog {
  catalog_of(`
    "requirements": [
      {"name": "Core", "places": 1, "courses": ["X"], "min_grade": "B"},
      {"name": "Arts", "places": 1, "courses": ["Y", "Z"]}
    ]
    `)
}

test "an approved attempt is finished with its approval, but never retaken with it" {
  expect plan_for(core_and_arts(), each("Q:IP>Core", "Q:I>Core"))
    == "finish Q (B, approved for Core) for Core, take Y (D-) for Arts"
  expect plan_for(core_and_arts(), "Q:A>Core") == "take Y (D-) for Arts"
  expect plan_for(core_and_arts(), "Q:F>Core") == "take X (B) for Core, take Y (D-) for Arts"
  expect plan_for(core_and_arts(), "Q:F>Core Y:F>Core", offered: "Q Y", wishes: "Q")
    == "retake Y (D-) for Arts, Core misses 1"
}

test "a step keeps an approval that it doesn't use" {
  expect plan_for(core_and_arts(), "X:IP>Arts Z:IP>Lacking")
    == "finish X (B, approved for Arts) for Core, finish Z (D-, approved for Lacking) for Arts"
}

test "a course that's unfinished twice is finished once, whatever its approvals" {
  expect plan_for(core_and_arts(), each("Q:IP>Core Q:IP>Arts", "Q:I>Core Q:IP>Arts"))
    == "finish Q (D-, approved for Arts) for Arts, take X (B) for Core"
}

const core = `{"name": "Core", "places": 1, "courses": ["X"]}`

test "a plan relies on an incomplete, even beside an F in that course" {
  catalog = catalog_of("\"requirements\": [{core}]")
  expect plan_for(catalog, "X:I X:F", offered: "") == "finish X (D-) for Core"

  unused = plan(catalog, transcript_of("X:I X:F"), options_of("")).report.unused
  expect unused.map(each => "{each.attempt.grade} {each.reason}")
    == ["F not_passed", "I not_passed"]
}

test "an approved attempt is finished for the requirement that lists it, in either order" {
  lab = `{"name": "Lab", "places": 1, "courses": ["Y"]}`
  requirements = each("{lab}, {core}", "{core}, {lab}")
  expect plan_for(catalog_of("\"requirements\": [{requirements}]"), "X:IP>Lab", offered: "")
    == "finish X (D-, approved for Lab) for Core, Lab misses 1"
}
