// Explains why an attempt fills no place.

import ./catalog { Catalog }
import ./eligibility { is_eligible, is_eligible_anywhere, is_listed_or_approved }
import ./placement { Placement, candidates, has_missing_place }
import ./transcript { Attempt }

// An attempt gets the first of these that applies.
pub type Reason =
  | not_passed
  | not_in_degree
  | repeated
  | grade_too_low
  | transfer_limit
  | not_needed

pub data Unused { attempt: Attempt, reason: Reason }

// The placements have to be the best that these attempts allow.
pub fn unused_attempts(
  catalog: Catalog,
  attempts: [Attempt],
  placements: [Placement],
) -> List<Unused> {
  claim every each in result {
    if each.reason == :not_needed { not is_still_wanted(catalog, each.attempt, placements) }
  }

  // Removing each one as it's met means that the second of two identical attempts is unused.
  var used = Set.of(placements.map(each => each.attempt)), unused = List<Unused>()
  for attempt in attempts {
    if not used.swap_remove(attempt) {
      unused.push(Unused { attempt, reason: reason_for(catalog, attempt, placements) })
    }
  }

  unused
}

fn reason_for(catalog: Catalog, attempt: Attempt, placements: [Placement]) -> Reason {
  claim if result == :not_needed { not is_still_wanted(catalog, attempt, placements) }

  if not attempt.grade.is_passing() { return :not_passed }
  if not is_eligible_anywhere(catalog, attempt) { return :not_in_degree }

  course = catalog.key_of(attempt.course)
  if placements.any(each => each.ticket.course == course) { return :repeated }

  options = candidates(catalog, [attempt])
  if options.is_empty() { return :grade_too_low }

  // Nothing but a transfer limit keeps an unused course out of an empty place that accepts it.
  if options.any(option => has_missing_place(catalog, placements, option.requirement)) {
    return :transfer_limit
  }

  for index, requirement in catalog.requirements {
    if is_eligible(catalog, attempt, course, requirement)
        and has_missing_place(catalog, placements, index) {
      return :grade_too_low
    }
  }

  :not_needed
}

// A requirement with a missing place lists the attempt's course, or is the one that it's approved
// for.
pub spec fn is_still_wanted(catalog: Catalog, attempt: Attempt, placements: [Placement]) -> Bool {
  any index, requirement in catalog.requirements {
    is_listed_or_approved(catalog, attempt, requirement)
      and placements.count(each => each.requirement == index) < requirement.places
  }
}
