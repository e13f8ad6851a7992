// In these cases a student has often passed a course at home and transferred a better grade in it,
// so that courses have to move, and compete for places and for the transfer limits.

import random { Rng }
import /src/audit { audit }
import /src/compile { compile }
import /src/source { Permit }
import /src/transcript { Attempt, Grade, in_standard_order }
import ./model { seats_in }
import ./samples {
  RequirementShape, Sample, any_limit, any_requirement, codes, proposed_seats, vary_approvals,
}

test "no course is left in a place that it could leave for one that comes first" {
  var rng = random.new(each(0..2000))
  Sample { written, catalog, transcript } = retaken_sample(edit rng)
  seats = seats_in(audit(catalog, transcript))
  expect model.after_one_move(written, model.candidates_for(written, transcript), seats) == []
}

test "a report differs from the flow's assignment only by such moves" {
  var rng = random.new(each(0..1000))
  Sample { written, catalog, transcript } = retaken_sample(edit rng)
  endings = model.after_all_moves(written, transcript, proposed_seats(catalog, transcript))
  expect endings.has(Set.of(seats_in(audit(catalog, transcript))))
}

test "after any moves, a place has its best attempt, and a transfer only if none at home would do" {
  var rng = random.new(each(0..1000))
  Sample { written, catalog, transcript } = retaken_sample(edit rng)
  report = audit(catalog, transcript)
  expect report.requirements.all(each => each.filled_by == in_standard_order(each.filled_by))

  candidates = model.candidates_for(written, transcript)
  for seat in seats_in(report) {
    equivalents = model.equivalents_of(written, seat.attempt.course)
    rivals = candidates.filter(
      each => each.requirement == seat.requirement and equivalents.has(each.attempt.course)
    )
    expect rivals.min_by(
      each => (each.attempt.is_transfer, -each.attempt.grade.rank, each.attempt.approved_for[..])
    ) == seat
  }
}

fn retaken_sample(edit rng: Rng) -> Sample {
  shape = RequirementShape {
    courses: codes,
    most_places: 2,
    most_to_spare: 4,
    min_grades: [:a, :b, :c],
    draw_transfer_limit: any_limit(_, 2),
  }

  written = source.Catalog {
    degree: "BS",
    year: 2026,
    max_transfer_places: any_limit(edit rng, most: 5),
    groups: Map.of_pairs([("permitted", codes.filter(_ => rng.below(3) == 0))]),
    equivalents: codes.map(code => [code, "CC:{code}"]),
    requirements: List.filled_by(
      3 + rng.below(5),
      index => any_requirement(edit rng, "R{index}", shape),
    ),
    double_counting: [Permit { groups: ["permitted"], requirements: ["R0"] }],
  }

  var transcript = List<Attempt>()
  for course in codes.filter(_ => rng.below(4) > 0) {
    if rng.below(6) > 0 {
      transcript.push(Attempt { course, grade: [Grade.b, :c][rng.below(2)] })
    }

    for _ in 0..1 + rng.below(2) {
      grade = [Grade.a, :a, :b, :f][rng.below(4)]
      transcript.push(Attempt { course: "CC:{course}", grade, is_transfer: true })
    }
  }

  vary_approvals(edit rng, Sample { catalog: compile(written), written, transcript })
}
