// Short ways to write catalogs, transcripts and reports in tests.

import json
import /degree_audit { Degree }
import ./audit { audit }
import ./catalog { Catalog }
import ./compile { compile }
import ./source
import ./steps { Options }
import ./transcript { Attempt, Grade }

// Compiles a catalog, given the members of its JSON object apart from the degree and the year.
pub fn catalog_of(members: Str) -> Catalog {
  compile(json.decode_strict<source.Catalog>(catalog_json(members)))
}

// Compiles these requirements by the call that Go makes. Each other member has a comma after it.
pub fn degree_with(requirements: Str, other_members: Str = "") -> Degree {
  Degree.compile(catalog_json("{other_members} \"requirements\": [{requirements}]"))
}

fn catalog_json(members: Str) -> Text { `{"degree": "BS", "year": 2026, ` + members + `}` }

// A transfer limit as a member with a comma after it, or nothing if there's no limit.
pub fn limit_member(limit: Int?) -> Text {
  if limit is some(most) { "\"max_transfer_places\": {most}," } else { "" }
}

// Reads "CS101:A", or "CC:1:A:transfer". An approval comes last, as in "Q:B>Arts".
pub fn attempt_of(word: Str) -> Attempt {
  (taken, approval) = word.cut('>')
  (course, mark) = taken.trim_suffix(":transfer").cut_last(':')
  grade = Grade.read(mark else "") else panic("a test has a bad grade")
  Attempt {
    course,
    grade,
    is_transfer: taken.ends_with(":transfer"),
    approved_for: approval else "",
  }
}

pub fn word_for(attempt: Attempt) -> Text {
  taken = "{attempt.course}:{attempt.grade}" + if attempt.is_transfer { ":transfer" } else { "" }
  if attempt.approved_for.is_empty() { taken } else { "{taken}>{attempt.approved_for}" }
}

pub fn transcript_of(words: Str) -> List<Attempt> { words.words().map(attempt_of) }

// Gives each requirement's attempts with a _ for each missing place, and then each unused attempt
// with its reason.
pub fn outline(catalog: Catalog, transcript: Str) -> Text {
  report = audit(catalog, transcript_of(transcript))
  expect report.is_complete == (report.missing == 0)

  places = report.requirements.map(each => {
    words = each.filled_by.map(word_for) + List<Text>.filled(each.missing, "_")
    "{each.name}({words.join(" ")})"
  })

  (places + report.unused.map(each => "{each.reason}({word_for(each.attempt)})")).join(" ")
}

pub fn options_of(offered: Str? = none, wishes: Str = "") -> Options {
  Options { offered: offered.map(codes_of), wishes: codes_of(wishes) }
}

fn codes_of(words: Str) -> List<Text> { words.words().map(word => "{word}") }
