// Audits a student's transcript against a degree's requirements, and plans how to finish. These are
// the calls that the Go package in go/ makes. Their arguments and results cross as JSON.

import json
import ./src/audit { audit }
import ./src/catalog { Catalog }
import ./src/compile { check_attainable, compile }
import ./src/plan { plan }
import ./src/source
import ./src/steps { Options }
import ./src/transcript { Attempt }

// Says what's wrong with a catalog or a transcript, and where.
pub data Invalid { message: Text }

// One catalog year of one degree. It never changes, so many threads may audit with it at once.
pub type Degree { catalog: Catalog }

export fn Degree.compile(catalog_json: [u8]) -> Degree fails Invalid {
  // A misspelled limit would otherwise be ignored, so unknown fields are refused.
  catalog = compile(json.decode_strict<source.Catalog>(catalog_json)) catch e {
    fail Invalid { message: "{e}" }
  }

  check_attainable(catalog) catch e { fail Invalid { message: "{e}" } }
  Degree { catalog }
}

export fn Degree.audit(self, transcript_json: [u8]) -> Text fails Invalid {
  json.encode(audit(@catalog, read_transcript(transcript_json)))
}

export fn Degree.plan(self, transcript_json: [u8], options_json: [u8]) -> Text fails Invalid {
  transcript = read_transcript(transcript_json)
  options = json.decode_strict<Options>(options_json) catch e { fail Invalid { message: "{e}" } }
  json.encode(plan(@catalog, transcript, options))
}

fn read_transcript(transcript_json: [u8]) -> List<Attempt> {
  json.decode_strict<List<Attempt>>(transcript_json) catch e { fail Invalid { message: "{e}" } }
}
