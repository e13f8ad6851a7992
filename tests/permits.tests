// In these cases a few courses have several permits, and are often approved for a requirement that
// doesn't list them.

import random { Rng }
import /src/audit { audit }
import /src/compile { compile }
import /src/problem { Problem }
import /src/source { Catalog, Name, Permit, Requirement }
import /src/transcript { Attempt }
import ./model

const codes: List<Name> = ["W", "X", "Y", "OLD"]
const names: List<Name> = ["R0", "R1", "R2", "R3"]

test "a course never fills two of the requirements that one of its permits names" {
  var rng = random.new(each(0..4000))
  written = catalog_with_permits(edit rng)
  catalog = compile(written) catch Problem(_) { return }
  seats = model.seats_in(audit(catalog, approved_transcript(edit rng)))

  for permit in written.double_counting {
    for code in codes.filter(each => model.applies(written, permit, each)) {
      equivalents = model.equivalents_of(written, code)
      expect seats.count(
        seat => equivalents.has(seat.attempt.course)
          and permit.requirements.has(names[seat.requirement])
      ) <= 1
    }
  }
}

test "the order of the permits changes neither a refusal nor the places filled" {
  var rng = random.new(each(0..4000))
  written = catalog_with_permits(edit rng)
  transcript = approved_transcript(edit rng)
  reordered = Catalog { ..written, double_counting: written.double_counting.reversed() }
  expect places_filled(reordered, transcript) == places_filled(written, transcript)
}

// This is none if the catalog is refused.
fn places_filled(written: Catalog, transcript: [Attempt]) -> Int? {
  catalog = compile(written) catch Problem(_) { return none }
  audit(catalog, transcript).filled
}

fn catalog_with_permits(edit rng: Rng) -> Catalog {
  Catalog {
    degree: "BS",
    year: 2026,
    max_transfer_places: none,
    groups: Map.of_pairs(codes.map(code => (code, [code]))),
    equivalents: [["OLD", "X"]],
    requirements: names.map(name => Requirement {
      name,
      places: 1,
      courses: some_of(codes, 1 + rng.below(2), edit rng),
      max_transfer_places: none,
    }),
    double_counting: List.filled_by(if rng.below(4) == 0 { 3 } else { 2 }, _ => Permit {
      groups: some_of(codes, 2, edit rng),
      requirements: some_of(names, 2, edit rng),
      only_one: true,
    }),
  }
}

fn approved_transcript(edit rng: Rng) -> List<Attempt> {
  List.filled_by(2 + rng.below(3), _ => Attempt {
    course: one_of(codes, edit rng),
    grade: :a,
    approved_for: one_of(names, edit rng),
  })
}

fn one_of(choices: [Name], edit rng: Rng) -> Name { choices[rng.below(choices.size)] }

fn some_of(take choices: List<Name>, count: Size, edit rng: Rng) -> List<Name> {
  rng.shuffle(edit choices)
  choices.truncate(count)
  choices
}
