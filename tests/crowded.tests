// An audit panics if its own check finds fault with the flow's answer. These cases are too large
// for the model, and look for such a panic where transfer limits force long reroutings.

import random { Rng }
import /src/audit { audit }
import /src/catalog { compile }
import /src/source { Name, Requirement }
import /src/transcript { Attempt, Letter }

const course_count = 20

fn any_letter(edit rng: Rng) -> Letter {
  if rng.below(2) == 0 { :a } else { :c }
}

fn any_requirement(edit rng: Rng, name: Name) -> Requirement {
  places = 1 + rng.below(3)
  var courses: List<Name> = List.filled_by(course_count, number => "C{number}")
  rng.shuffle(edit courses)
  courses.truncate(places + rng.below(4))

  Requirement {
    name,
    places: u32(places),
    courses,
    min_grade: any_letter(edit rng),
    max_transfer_places: [0, 1, 2, u32.max_value()][rng.below(4)],
  }
}

test "one more transfer place never loses a place, and gains at most one" {
  var rng = random.new(each(0..200))
  requirements = List.filled_by(10, index => any_requirement(edit rng, "R{index}"))
  transcript = List.filled_by(30, _ => Attempt {
    course: "C{rng.below(course_count)}",
    grade: any_letter(edit rng),
    is_transfer: rng.below(3) > 0,
  })

  var previous: Int? = none
  for limit in 0..12 {
    written = source.Catalog {
      degree: "BS",
      year: 2026,
      max_transfer_places: u32(limit),
      requirements,
    }

    filled = audit(compile(written), transcript).filled
    if previous is some(before) { expect before <= filled <= before + 1 }
    previous = filled
  }
}
