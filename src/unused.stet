// Explains why an attempt fills no place.

import ./catalog { Catalog }
import ./eligibility { is_eligible, is_eligible_anywhere, is_listed_or_approved }
import ./placement { Placement, candidates, has_missing_place }
import ./transcript { Attempt }

// An attempt gets the first of these that applies. Here a requirement that the attempt is approved
// for counts as listing its course.
pub type Reason =
  | not_passed
  | not_in_degree
  | repeated
  // No requirement accepts the grade, or only full ones do, while an unfinished one lists the
  // course.
  | grade_too_low
  // An unfinished requirement accepts the grade, even if another wants a better one.
  | transfer_limit
  | not_needed

pub data Unused { attempt: Attempt, reason: Reason }

// The placements have to be the best that these attempts allow.
pub fn unused_attempts(
  catalog: Catalog,
  attempts: [Attempt],
  placements: [Placement],
) -> List<Unused> {
  claim every each in result {
    if each.reason == :not_needed { not is_still_wanted(catalog, each.attempt, placements) }
  }

  // Removing each one as it's met means that the second of two identical attempts is unused.
  var used = Set.of(placements.map(each => each.attempt)), unused = List<Unused>()
  for attempt in attempts {
    if not used.swap_remove(attempt) {
      unused.push(Unused { attempt, reason: reason_for(catalog, attempt, placements) })
    }
  }

  unused
}

fn reason_for(catalog: Catalog, attempt: Attempt, placements: [Placement]) -> Reason {
  claim if result == :not_needed { not is_still_wanted(catalog, attempt, placements) }

  if not attempt.grade.is_passing() { return :not_passed }
  if not is_eligible_anywhere(catalog, attempt) { return :not_in_degree }

  course = catalog.key_of(attempt.course)
  if placements.any(each => each.ticket.course == course) { return :repeated }

  accepted = candidates(catalog, [attempt])
  if accepted.is_empty() { return :grade_too_low }

  // Nothing but a transfer limit keeps an unused course out of an empty place that accepts it.
  if accepted.any(each => has_missing_place(catalog, placements, each.requirement)) {
    return :transfer_limit
  }

  // Those that accept it are all full. So if an unfinished requirement lists it, that one wants a
  // better grade, and the student mustn't be told that the course isn't needed.
  for index, requirement in catalog.requirements {
    if is_eligible(catalog, attempt, course, requirement)
        and has_missing_place(catalog, placements, index) {
      return :grade_too_low
    }
  }

  :not_needed
}

// A requirement with a missing place lists the attempt's course, or is the one that it's approved
// for.
pub spec fn is_still_wanted(catalog: Catalog, attempt: Attempt, placements: [Placement]) -> Bool {
  any index, requirement in catalog.requirements {
    is_listed_or_approved(catalog, attempt, requirement)
      and placements.count(each => each.requirement == index) < requirement.places
  }
}
