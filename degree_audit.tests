import ./src/fixtures { degree_with }

const core = `{"name": "Core", "places": 1, "courses": ["CS1"]}`

test "a transcript in JSON gets a report in JSON" {
  report = json.parse(degree_with(core).audit(`[{"course": "CS1", "grade": "B+"}]`))
  expect report.at("is_complete").bool()
  expect report.at("requirements").item(0).at("filled_by").item(0).at("grade").text() == "B+"
}

test "a refusal says what's wrong" {
  expect degree_with(`{"name": "Core", "places": 1, "groups": ["art"]}`) fails Invalid {
    message: `no group is named "art"`,
  }

  expect degree_with(core).audit(`[{"course": "CS1", "grade": "E"}]`) fails Invalid {
    message: `"[0].grade": must be a letter from A+ to D-, or F, P, NP, W, I or IP`,
  }
}

test "by default the lowest passing grades count, and transfers have no limit" {
  degree = degree_with(`{"name": "Core", "places": 3, "courses": ["X", "Y", "Z"]}`)
  report = degree.audit(`
    [
      {"course": "X", "grade": "D-", "is_transfer": true},
      {"course": "Y", "grade": "P", "is_transfer": true},
      {"course": "Z", "grade": "A", "is_transfer": true}
    ]
    `)
  expect json.parse(report).at("is_complete").bool()
}

test "by default a P is worth only a D-" {
  degree = degree_with(`{"name": "Core", "places": 1, "courses": ["X"], "min_grade": "D"}`)
  expect not json.parse(degree.audit(`[{"course": "X", "grade": "P"}]`)).at("is_complete").bool()
}

test "one unknown grade refuses a transcript that's otherwise complete" {
  transcript = `[{"course": "CS1", "grade": "A"}, {"course": "ART1", "grade": "a"}]`
  expect degree_with(core).audit(transcript) fails Invalid { .. }
}

test "a misspelled limit is refused" {
  expect degree_with(
    `{"name": "Core", "places": 1, "courses": ["CS1"], "max_transfer": 0}`
  ) fails Invalid { .. }
}

test "an unknown or repeated name is refused anywhere in a catalog" {
  (good, bad) = each(
    (`"max_transfer_places": 0`, `"max_transfers": 0`),
    (`"min_grade": "B"`, `"min_grade": "B", "min_grade": "D"`),
    (`"groups": {"art": ["X"]}`, `"groups": {"art": ["X"], "art": ["Y"]}`),
    (
      `"double_counting": [{"courses": ["CS1"], "requirements": ["Core"]}]`,
      `"double_counting": [{"course": ["CS1"], "requirements": ["Core"]}]`,
    ),
  )
  expect degree_with(core, "{good},") succeeds
  expect degree_with(core, "{bad},") fails Invalid { .. }
}

test "a misspelled is_transfer is refused, since it would dodge the transfer limits" {
  transcript = `[{"course": "CS1", "grade": "A", "transfer": true}]`
  expect degree_with(core).audit(transcript) fails Invalid { .. }
}

test "a catalog that nobody could complete is refused" {
  expect degree_with(
    core + `, {"name": "More", "places": 2, "courses": ["CS1", "CS2"]}`
  ) fails Invalid { .. }
}

test "a group whose name was left blank is refused" {
  expect degree_with(core, `"groups": {"": ["CS2"]},`) fails Invalid { .. }
}

test "a plan refuses a transcript with the error that an audit gives" {
  degree = degree_with(`
    {"name": "Honors", "places": 1, "courses": ["X", "Y"], "min_grade": "B"},
    {"name": "Electives", "places": 1, "courses": ["X", "Y"]}
    `)
  expect degree.plan(`[{"course": "Y", "grade": "E"}]`, `{}`) fails Invalid {
    message: `"[0].grade": must be a letter from A+ to D-, or F, P, NP, W, I or IP`,
  }
}

test "in JSON, no list offers everything, an empty one nothing, and a misspelled one is refused" {
  degree = degree_with(core)
  expect json.parse(degree.plan(`[]`, `{"wishes": ["CS1"]}`)).at("is_complete").bool()
  expect not json.parse(degree.plan(`[]`, `{"offered": []}`)).at("is_complete").bool()
  expect degree.plan(`[]`, `{"offers": []}`) fails Invalid { .. }
}

test "an approval that's null, a number, a list or repeated is refused" {
  degree = degree_with(core)
  start = `[{"course": "Q", "grade": "B", "approved_for": `
  good = start + each(`"Core"`, `"Lacking"`, `""`) + `}]`
  expect degree.audit(good) succeeds
  expect degree.plan(good, `{}`) succeeds

  bad = start + each(`null`, `1`, `[]`, `["Core"]`, `"Core", "approved_for": "Core"`) + `}]`
  expect degree.audit(bad) fails Invalid { .. }
  expect degree.plan(bad, `{}`) fails Invalid { .. }
}

const arts = `{"name": "Arts", "places": 2, "courses": ["X", "Y"]}`

test "an attempt at a blank course refuses the transcript, approved or not" {
  degree = degree_with(arts)
  course = json.quote(each("", " ", "\t", "\u{a0}"))
  (attempts, at) = each(
    (`{"approved_for": "Arts", "grade": "A", "course": ` + course + `}`, 1),
    (`{"course": "Y", "grade": "A"}, {"grade": "A", "course": ` + course + `}`, 2),
  )
  transcript = `[{"course": "X", "grade": "A"}, ` + attempts + `]`
  message = "\"[{at}].course\": can't be blank"
  expect degree.audit(transcript) fails refusal and refusal.message == message
  expect degree.plan(transcript, `{}`) fails refusal and refusal.message == message
}

test "a code with a space around it isn't trimmed" {
  transcript = `[{"course": "X", "grade": "A"}, {"course": " Y", "grade": "A"}]`
  report = json.parse(degree_with(arts).audit(transcript))
  expect report.at("unused").item(0).at("attempt").at("course").text() == " Y"
}

test "a null transfer limit is refused, and the error says where it is" {
  expect degree_with(core, `"max_transfer_places": null,`) fails refusal
    and refusal.message.starts_with(`"max_transfer_places": `)
  expect degree_with(core_with_limit("null")) fails refusal
    and refusal.message.starts_with(`"requirements[0].max_transfer_places": `)
}

test "a transfer limit of 0 allows none, and without the field there's no limit" {
  transcript = `[{"course": "CS1", "grade": "A", "is_transfer": true}]`
  expect json.parse(degree_with(core).audit(transcript)).at("is_complete").bool()

  degree = each(degree_with(core, `"max_transfer_places": 0,`), degree_with(core_with_limit("0")))
  report = json.parse(degree.audit(transcript))
  expect report.at("requirements").item(0).at("missing").int() == 1
  expect report.at("unused").item(0).at("reason").text() == "transfer_limit"
}

fn core_with_limit(limit: Str) -> Text {
  `{"name": "Core", "places": 1, "courses": ["CS1"], "max_transfer_places": ` + limit + `}`
}
