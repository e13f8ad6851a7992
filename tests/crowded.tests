// These cases are too large for the model, and their transfer limits force long reroutings. An
// audit panics if its own check finds fault with the flow's answer, so they look for that too.

import random { Rng }
import /src/assignment { best_assignment }
import /src/audit { audit }
import /src/compile { compile }
import /src/plan { plan }
import /src/source { Permit }
import /src/steps { Options }
import /src/transcript { Attempt, Grade, Letter }
import ./plan_model { attempt_for, planned_steps }
import ./samples { RequirementShape, Sample, any_requirement, vary_approvals }

const course_count = 20
const letters: List<Letter> = [:a, :c]

fn crowded_shape() -> RequirementShape {
  RequirementShape {
    courses: List.filled_by(course_count, number => "C{number}"),
    most_places: 3,
    most_to_spare: 3,
    min_grades: letters,
    draw_transfer_limit: usually_low_limit,
  }
}

fn usually_low_limit(edit rng: Rng) -> u32? { [0, 1, 2, u32.max_value()][rng.below(4)] }

fn crowded_transcript(edit rng: Rng) -> List<Attempt> {
  List.filled_by(30, _ => Attempt {
    course: "C{rng.below(course_count)}",
    grade: letters[rng.below(2)],
    is_transfer: rng.below(3) > 0,
  })
}

test "one more transfer place never loses a place, and gains at most one" {
  var rng = random.new(each(0..200))
  requirements = List.filled_by(10, index => any_requirement(edit rng, "R{index}", crowded_shape()))
  transcript = crowded_transcript(edit rng)

  var previous: Int? = none
  for limit in 0..12 {
    written = source.Catalog {
      degree: "BS",
      year: 2026,
      max_transfer_places: u32(limit),
      requirements,
    }

    filled = audit(compile(written), transcript).filled
    if previous is some(before) { expect before <= filled <= before + 1 }
    previous = filled
  }
}

// The forecast reuses one course's answer for others, and here it has many to confuse.
test "a crowded degree suggests exactly the courses that would fill another place" {
  var rng = random.new(each(0..100))
  written = source.Catalog {
    degree: "BS",
    year: 2026,
    max_transfer_places: u32(rng.below(8)),
    requirements: List.filled_by(
      10,
      index => any_requirement(edit rng, "R{index}", crowded_shape()),
    ),
  }

  drawn = Sample { written, catalog: compile(written), transcript: crowded_transcript(edit rng) }
  Sample { catalog, transcript, .. } = vary_approvals(edit rng, drawn)
  report = audit(catalog, transcript)

  for number in 0..course_count {
    for grade in [Grade.c, :a] {
      attempt = Attempt { course: "C{number}", grade }
      is_suggested = report.helpful.any(
        each => each.course == attempt.course and each.min_grade.rank <= grade.rank
      )
      expect is_suggested == (best_assignment(catalog, transcript + [attempt]).size > report.filled)
    }
  }
}

// A requirement here often lists more courses than the plan's shortlist keeps for it.
test "a plan among many choices has the model's steps" {
  var rng = random.new(each(0..300))
  requirements = List.filled_by(2 + rng.below(4), index => {
    var requirement = any_requirement(edit rng, "R{index}", crowded_shape())
    for _ in 0..rng.below(30) { requirement.courses.push("C{rng.below(course_count)}") }
    requirement
  })

  written = source.Catalog {
    degree: "BS",
    year: 2026,
    max_transfer_places: u32(rng.below(4)),
    requirements,
    double_counting: requirements[..rng.below(3)].map(each => Permit {
      courses: each.courses.first_items(4),
      requirements: [each.name],
    }),
  }

  var transcript = crowded_transcript(edit rng)
  transcript.truncate(rng.below(20))
  for edit attempt in transcript {
    if rng.below(2) == 0 { attempt.grade = :in_progress }
  }

  options = Options { wishes: List.filled_by(rng.below(12), _ => "C{rng.below(course_count)}") }
  drawn = vary_approvals(edit rng, Sample { written, catalog: compile(written), transcript })
  expect plan(drawn.catalog, drawn.transcript, options).steps.map(attempt_for)
    == planned_steps(drawn, options).map(step => step.attempt)
}
