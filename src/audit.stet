// Reports how far a transcript goes toward a degree.

import json { Json }
import ./advice { Suggestion, helpful_courses }
import ./assignment { best_assignment }
import ./catalog { Catalog }
import ./eligibility { is_listed_or_approved }
import ./placement { Placement, is_allowed, is_settled }
import ./transcript { Attempt, Grade, in_standard_order }
import ./unused { Unused, unused_attempts }

pub data Report {
  degree: Text,
  year: Int,
  is_complete: Bool,
  filled: Int,
  missing: Int,
  requirements: List<Progress>,
  helpful: List<Suggestion>,
  unused: List<Unused>,
}

pub data Progress {
  name: Text,
  min_grade: Grade,
  filled_by: List<Attempt>,
  missing: Int,
  // While places are missing, the courses that it lists and that aren't filling it.
  choices: List<Text>,
}

pub Report is Json

pub fn audit(catalog: Catalog, transcript: [Attempt]) -> Report {
  claim any placements: List<Placement> {
    is_allowed(catalog, transcript, placements)
      and is_settled(catalog, transcript, placements)
      and result.shows(catalog, placements)
  }

  claim every rival: List<Placement> {
    if is_allowed(catalog, transcript, rival) { rival.size <= result.filled }
  }

  claim result.dismisses_no_wanted_course(catalog)

  attempts = in_standard_order(transcript)
  placements = best_assignment(catalog, attempts)
  report_on(catalog, attempts, placements)
}

// The report gives exactly these placements, and its counts and its verdict follow from them.
pub spec fn Report.shows(self, catalog: Catalog, placements: [Placement]) -> Bool {
  @filled == placements.size
    and @missing == @requirements.sum(each => each.missing)
    and @is_complete == @requirements.all(each => each.missing == 0)
    and @requirements.size == catalog.requirements.size
    and every index, each in @requirements { each.shows(catalog, placements, index) }
}

pub spec fn Progress.shows(self, catalog: Catalog, placements: [Placement], index: Int) -> Bool {
  catalog.requirements.get(index) is some(requirement)
    and @name == requirement.name
    and @filled_by == placements.filter(each => each.requirement == index).map(each => each.attempt)
    and @missing == requirement.places - placements.count(each => each.requirement == index)
}

// A student is never told that an attempt isn't needed while a requirement that lists its course,
// or that it's approved for, is unfinished.
pub spec fn Report.dismisses_no_wanted_course(self, catalog: Catalog) -> Bool {
  every each in @unused {
    if each.reason == :not_needed {
      every index, requirement in catalog.requirements {
        if is_listed_or_approved(catalog, each.attempt, requirement) {
          @requirements.get(index) is some(shown) and shown.missing <= 0
        }
      }
    }
  }
}

fn report_on(catalog: Catalog, attempts: [Attempt], placements: [Placement]) -> Report {
  claim result.shows(catalog, placements)
  claim result.dismisses_no_wanted_course(catalog)

  requirements =
    List.filled_by(catalog.requirements.size, index => progress(catalog, placements, index))
  is_complete = requirements.all(each => each.missing == 0)

  Report {
    degree: catalog.degree,
    year: catalog.year,
    is_complete,
    filled: placements.size,
    missing: requirements.sum(each => each.missing),
    requirements,
    helpful: if is_complete { [] } else { helpful_courses(catalog, attempts, placements.size) },
    unused: unused_attempts(catalog, attempts, placements),
  }
}

fn progress(catalog: Catalog, placements: [Placement], index: Size) -> Progress {
  claim result.shows(catalog, placements, index)

  requirement = catalog.requirements[index]
  placed = placements.filter(each => each.requirement == index)
  missing = requirement.places - placed.size

  var choices = List<Text>()
  if missing > 0 {
    counted = Set.of(placed.map(each => each.ticket.course))
    for course, code in requirement.courses {
      if not counted.has(:numbered(course)) { choices.push(code) }
    }
  }

  Progress {
    name: requirement.name,
    min_grade: requirement.min_grade,
    filled_by: placed.map(each => each.attempt),
    missing,
    choices,
  }
}
