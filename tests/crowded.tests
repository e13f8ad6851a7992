// These cases are too large for the model, and their transfer limits force long reroutings. An
// audit panics if its own check finds fault with the flow's answer, so they look for that too.

import random { Rng }
import /src/assignment { best_assignment }
import /src/audit { audit }
import /src/catalog { compile }
import /src/source { Name, Requirement }
import /src/transcript { Attempt, Grade, Letter }

const course_count = 20

fn any_letter(edit rng: Rng) -> Letter {
  if rng.below(2) == 0 { :a } else { :c }
}

fn any_requirement(edit rng: Rng, name: Name) -> Requirement {
  places = 1 + rng.below(3)
  var courses: List<Name> = List.filled_by(course_count, number => "C{number}")
  rng.shuffle(edit courses)
  courses.truncate(places + rng.below(4))

  Requirement {
    name,
    places: u32(places),
    courses,
    min_grade: any_letter(edit rng),
    max_transfer_places: [0, 1, 2, u32.max_value()][rng.below(4)],
  }
}

fn any_transcript(edit rng: Rng) -> List<Attempt> {
  List.filled_by(30, _ => Attempt {
    course: "C{rng.below(course_count)}",
    grade: any_letter(edit rng),
    is_transfer: rng.below(3) > 0,
  })
}

test "one more transfer place never loses a place, and gains at most one" {
  var rng = random.new(each(0..200))
  requirements = List.filled_by(10, index => any_requirement(edit rng, "R{index}"))
  transcript = any_transcript(edit rng)

  var previous: Int? = none
  for limit in 0..12 {
    written = source.Catalog {
      degree: "BS",
      year: 2026,
      max_transfer_places: u32(limit),
      requirements,
    }

    filled = audit(compile(written), transcript).filled
    if previous is some(before) { expect before <= filled <= before + 1 }
    previous = filled
  }
}

// The forecast reuses one course's answer for others, and here it has many to confuse.
test "a crowded degree suggests exactly the courses that would fill another place" {
  var rng = random.new(each(0..100))
  catalog = compile(source.Catalog {
    degree: "BS",
    year: 2026,
    max_transfer_places: u32(rng.below(8)),
    requirements: List.filled_by(10, index => any_requirement(edit rng, "R{index}")),
  })

  transcript = any_transcript(edit rng)
  report = audit(catalog, transcript)

  for number in 0..course_count {
    for grade in [Grade.c, :a] {
      attempt = Attempt { course: "C{number}", grade }
      is_suggested = report.helpful.any(
        each => each.course == attempt.course and each.min_grade.rank <= grade.rank
      )
      expect is_suggested == (best_assignment(catalog, transcript + [attempt]).size > report.filled)
    }
  }
}
