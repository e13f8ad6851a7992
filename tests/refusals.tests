// A catalog or a transcript is refused exactly when README.md and NOTES.md say, and for a mistake
// that it really has. These cases go in as JSON, through the calls that Go makes.

import json { Tree }
import random { Rng }
import /degree_audit { Degree }
import /src/fixtures { degree_with }
import /src/problem { Problem }
import /src/source { Catalog, Permit, Requirement }
import /src/transcript { Attempt }
import ./model
import ./samples { RefusalRemedy, any_attempt, any_catalog, codes, remedy_refusals }

test "a catalog is refused if it has a mistake, and otherwise someone can complete it" {
  var rng = random.new(each(0..3000))
  var written = any_catalog(edit rng)
  for remedy in RefusalRemedy.all {
    if rng.below(4) > 0 { remedy.apply(edit written) }
  }

  if rng.below(4) == 0 { add_mistake(edit written, edit rng) }
  messages = mistakes_in(written).map(mistake => "{mistake}")

  degree = Degree.compile(json.encode(written)) catch refusal {
    expect messages.has(refusal.message)
    return
  }

  expect messages == []
  everything = codes.map(code => `{"course": "` + code + `", "grade": "A+"}`).join(", ")
  expect json.parse(degree.audit("[{everything}]")).at("is_complete").bool()
}

test "no text in a catalog may be blank, wherever it is" {
  var rng = random.new(each(0..200))
  var written = any_catalog(edit rng)
  remedy_refusals(edit written)
  catalog_json = json.encode(written)
  _ = Degree.compile(catalog_json) catch _ { return }

  // None of these catalogs has a quote inside a text, so every other part is one.
  parts: List<Text> = catalog_json.split('"').map(part => copy part)
  for index in 1..parts.size by 2 {
    var blanked = copy parts
    blanked[index] = ["", " "][rng.below(2)]
    expect Degree.compile(blanked.join(`"`)) fails _
  }
}

test "no value in a catalog may be null, wherever it is, and the error says where" {
  var rng = random.new(each(0..200))
  var written = any_catalog(edit rng)
  remedy_refusals(edit written)
  catalog_json = json.encode(written)
  _ = Degree.compile(catalog_json) catch _ { return }

  for (path, nulled) in with_each_null(json.parse(catalog_json).root().tree()) {
    // The JSON reader gives a * for a group's name.
    place = path.trim_prefix(".").replace("groups.group", "groups.*")
    expect Degree.compile(json.encode_deep(nulled)) fails refusal
      and refusal.message == "\"{place}\": is null"
  }
}

// Each way to replace one value inside the tree with null, and the path to that value.
fn with_each_null(tree: Tree) -> List<(Text, Tree)> {
  var found = List<(Text, Tree)>()
  if tree is :list(items) {
    for index, item in items {
      for (path, nulled) in with_each_null(item) + [("", :null)] {
        var changed = copy items
        changed[index] = nulled
        found.push(("[{index}]{path}", :list(changed)))
      }
    }
  }

  if tree is :object(fields) {
    for index, name in fields.names {
      for (path, nulled) in with_each_null(fields.values[index]) + [("", :null)] {
        var changed = copy tree
        _ = changed.put(name, nulled)
        found.push((".{name}{path}", changed))
      }
    }
  }

  found
}

// The last three aren't blank, though two of them can't be seen.
const pieces: List<Text> = [
  " ",
  "\t",
  "\n",
  "\u{a0}",
  "\u{2028}",
  "\u{3000}",
  "\u{200b}",
  "\u{feff}",
  "\u{ad}",
  "\u{200e}",
  "X",
]

test "a transcript is refused exactly when it has a course that no catalog could list" {
  var rng = random.new(each(0..500))
  code = List.filled_by(rng.below(4), _ => pieces[rng.below(pieces.size)]).join("")
  var attempts = List.filled_by(rng.below(4), _ => json.encode(any_attempt(edit rng)))
  at = rng.below(attempts.size + 1)
  odd = Attempt { ..any_attempt(edit rng), course: "ODD", approved_for: ["", "R"][rng.below(2)] }
  attempts.insert(at, json.encode(odd).replace(`"ODD"`, json.quote(code)))
  transcript = "[{attempts.join(", ")}]"

  requirement = `{"name": "R", "places": 1, "courses": ["X"]}`
  degree = degree_with(requirement)
  _ = degree_with(requirement.replace(`"X"`, json.quote(code))) catch _ {
    message = "\"[{at}].course\": can't be blank"
    expect degree.audit(transcript) fails refusal and refusal.message == message
    expect degree.plan(transcript, `{}`) fails refusal and refusal.message == message
    return
  }

  expect degree.audit(transcript) succeeds
  expect degree.plan(transcript, `{}`) succeeds
}

// Permits overlap and courses run short by chance. These are the mistakes that chance never makes.
fn add_mistake(edit written: Catalog, edit rng: Rng) {
  index = rng.below(written.requirements.size)
  name = written.requirements[index].name
  match rng.below(5) {
    0 => (written.requirements, written.double_counting) = ([], [])
    1 => written.requirements.push(Requirement {
      name,
      places: 1,
      courses: codes,
      max_transfer_places: none,
    })
    2 => written.requirements[index].groups.push("unknown")
    3 => written.double_counting.push(Permit { groups: ["unknown"], requirements: [] })
    else => written.double_counting.push(Permit { requirements: [name, "unknown"] })
  }
}

fn mistakes_in(written: Catalog) -> List<Problem> {
  var mistakes = naming_mistakes(written) + permit_mistakes(written)
  if written.requirements.is_empty() { mistakes.push(:no_requirements) }
  for merged in model.accidental_merges(written) { mistakes.push(:merged_courses(merged)) }

  short = shortfall(written, written.requirements)
  for index, requirement in written.requirements {
    for code in codes {
      if model.permits_for(written, code, requirement.name).size > 1 {
        mistakes.push(:overlapping_permits(code, requirement.name))
      }
    }

    // Only a requirement that adds to the shortfall may be blamed for it.
    others = written.requirements[..index] + written.requirements[index + 1..]
    if short > 0 and shortfall(written, others) < short {
      mistakes.push(:too_few_courses(requirement.name))
    }
  }

  mistakes
}

fn naming_mistakes(written: Catalog) -> List<Problem> {
  var mistakes = List<Problem>()
  names = written.requirements.map(each => each.name)
  for name in names {
    if names.count(each => each == name) > 1 { mistakes.push(:repeated_requirement(name)) }
  }

  for name in written.double_counting.flat_map(each => each.requirements) {
    if not names.has(name) { mistakes.push(:unknown_requirement(name)) }
  }

  groups = written.requirements.flat_map(each => each.groups)
    + written.double_counting.flat_map(each => each.groups)
  for name in groups {
    if not written.groups.has(name) { mistakes.push(:unknown_group(name)) }
  }

  mistakes
}

fn permit_mistakes(written: Catalog) -> List<Problem> {
  var mistakes = List<Problem>()
  for permit in written.double_counting {
    var names = List<Text>()
    for name in permit.requirements { names.push_unique(name) }
    if names.size >= 2 and not permit.only_one { mistakes.push(:ambiguous_permit(names)) }

    for code in permit.courses {
      if not model.applies(written, permit, code) { mistakes.push(:unlisted_permit_course(code)) }
    }
  }

  mistakes
}

// How many places stay empty for a student who has passed everything. By Hall's theorem, that's the
// most by which some of the requirements ask for more places than their courses can fill.
fn shortfall(written: Catalog, requirements: [Requirement]) -> Int {
  rights = requirements.map(requirement => codes_listed(written, requirement).map(code => {
    (
      model.equivalents_of(written, code).sorted(),
      model.permits_for(written, code, requirement.name),
    )
  }))

  var worst = 0
  for subset in 0..(1 << requirements.size) {
    var places = 0, available = Set<(List<Text>, List<Int>)>()
    for index, requirement in requirements {
      if ((subset >> index) & 1) == 0 { continue }
      places += requirement.places
      available.extend(rights[index])
    }

    worst = max(worst, places - available.size)
  }

  worst
}

fn codes_listed(written: Catalog, requirement: Requirement) -> List<Text> {
  codes.filter(code => model.is_listed(written, code, requirement.courses, requirement.groups))
}
