// Reports how far a transcript goes toward a degree.

import json { Json }
import ./advice { Suggestion, helpful_courses }
import ./catalog { Catalog }
import ./flow
import ./placement { Placement, candidates }
import ./transcript { Attempt, Grade, in_standard_order }
import ./unused { Unused, unused_attempts }

pub data Report {
  degree: Text,
  year: Int,
  is_complete: Bool,
  filled: Int,
  missing: Int,
  requirements: List<Progress>,
  helpful: List<Suggestion>,
  unused: List<Unused>,
}

pub data Progress {
  name: Text,
  min_grade: Grade,
  filled_by: List<Attempt>,
  missing: Int,
  // While places are missing, the courses that it accepts and that aren't filling it.
  choices: List<Text>,
}

pub Report is Json

pub fn audit(catalog: Catalog, transcript: [Attempt]) -> Report {
  attempts = in_standard_order(transcript)
  placements = flow.choose(catalog, candidates(catalog, attempts))
  requirements =
    List.filled_by(catalog.requirements.size, index => progress(catalog, placements, index))

  Report {
    degree: catalog.degree,
    year: catalog.year,
    is_complete: requirements.all(each => each.missing == 0),
    filled: placements.size,
    missing: requirements.sum(each => each.missing),
    requirements,
    helpful: helpful_courses(catalog, attempts, placements.size),
    unused: unused_attempts(catalog, attempts, placements),
  }
}

fn progress(catalog: Catalog, placements: [Placement], index: Size) -> Progress {
  requirement = catalog.requirements[index]
  placed = placements.filter(each => each.requirement == index)
  missing = requirement.places - placed.size

  var choices = List<Text>()
  if missing > 0 {
    counted = Set.of(placed.map(each => each.ticket.course))
    for course, listing in requirement.courses {
      if not counted.has(course) { choices.push(listing.code) }
    }
  }

  Progress {
    name: requirement.name,
    min_grade: requirement.min_grade,
    filled_by: placed.map(each => each.attempt),
    missing,
    choices,
  }
}
