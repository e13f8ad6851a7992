// Audits a student's transcript against a degree's requirements. These are the calls that the Go
// package in go/ makes. Catalogs, transcripts and reports cross as JSON.

import json
import ./src/audit { audit, check_attainable }
import ./src/catalog { Catalog, compile }
import ./src/source
import ./src/transcript { Attempt }

// Says what's wrong with a catalog or a transcript, and where.
pub data Invalid { message: Text }

// One catalog year of one degree. It never changes, so many threads may audit with it at once.
pub type Degree { catalog: Catalog }

export fn Degree.compile(catalog_json: [u8]) -> Degree fails Invalid {
  // A misspelled limit would otherwise be ignored, so unknown fields are refused.
  catalog = compile(json.decode_strict<source.Catalog>(catalog_json)) catch e {
    fail Invalid { message: "{e}" }
  }

  check_attainable(catalog) catch e { fail Invalid { message: "{e}" } }
  Degree { catalog }
}

export fn Degree.audit(self, transcript_json: [u8]) -> Text fails Invalid {
  transcript = json.decode_strict<List<Attempt>>(transcript_json) catch e {
    fail Invalid { message: "{e}" }
  }

  json.encode(audit(@catalog, transcript))
}
