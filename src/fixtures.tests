// Short ways to write catalogs and transcripts in tests.

import json
import ./catalog { Catalog }
import ./source
import ./transcript { Attempt, Grade }

// Compiles a catalog, given the members of its JSON object apart from the degree and the year.
pub fn catalog_of(members: Str) -> Catalog {
  catalog.compile(
    json.decode_strict<source.Catalog>(`{"degree": "BS", "year": 2026, ` + members + `}`)
  )
}

// Reads "CS101:A", or "CS101:A:transfer".
pub fn attempt_of(word: Str) -> Attempt {
  parts = word.split(':').list()
  grade = Grade.read(parts[1]) else panic("a test has a bad grade")
  Attempt { course: parts[0], grade, is_transfer: word.ends_with(":transfer") }
}

pub fn word_for(attempt: Attempt) -> Text {
  "{attempt.course}:{attempt.grade}" + if attempt.is_transfer { ":transfer" } else { "" }
}

pub fn transcript_of(words: Str) -> List<Attempt> { words.words().map(attempt_of) }
