// The ways in which an attempt can fill a place.

import ./catalog { Catalog, Requirement }
import ./eligibility { is_eligible, is_good_enough, is_listed_or_approved, meets_minimum }
import ./numbering { CourseKey }
import ./transcript { Attempt }

// A course's right to fill one place. All its attempts and equivalents have the same ticket, and
// each permit that applies to it gives it one more.
pub data Ticket { course: CourseKey, permit: Size? }

// An attempt in one of the places of the requirement with that index.
pub data Placement { attempt: Attempt, requirement: Size, ticket: Ticket }

// Returns the ticket that the attempt would spend on this requirement, if it's accepted there.
pub fn ticket_for(
  catalog: Catalog,
  attempt: Attempt,
  course: CourseKey,
  requirement_index: Size,
) -> Ticket? {
  proved require course == catalog.key_of(attempt.course)
  claim every ticket: Ticket {
    (result == ticket)
      == is_accepted(catalog, Placement { attempt, requirement: requirement_index, ticket })
  }

  requirement = try catalog.requirements.get(requirement_index)
  if not is_eligible(catalog, attempt, course, requirement) { return none }
  if not meets_minimum(catalog, attempt, requirement) { return none }
  Ticket { course, permit: catalog.permit_for(course, requirement_index) }
}

// Returns every placement that would be allowed if it were the only one, in the attempts' order.
pub fn candidates(catalog: Catalog, attempts: [Attempt]) -> List<Placement> {
  claim every each in result { is_candidate(catalog, attempts, each) }
  claim every each: Placement {
    if is_candidate(catalog, attempts, each) { result.has(each) }
  }

  var found = List<Placement>()
  for attempt in attempts {
    course = catalog.key_of(attempt.course)
    for requirement in 0..catalog.requirements.size {
      invariant every each: Placement {
        if is_accepted(catalog, each)
            and each.attempt == attempt
            and each.requirement < requirement {
          found.has(each)
        }
      }

      ticket = ticket_for(catalog, attempt, course, requirement) else continue
      found.push(Placement { attempt, requirement, ticket })
    }
  }

  found
}

pub fn has_missing_place(catalog: Catalog, placements: [Placement], index: Size) -> Bool {
  placements.count(each => each.requirement == index) < catalog.requirements[index].places
}

// ---- What the catalog allows ----

pub spec fn is_candidate(catalog: Catalog, transcript: [Attempt], placement: Placement) -> Bool {
  transcript.has(placement.attempt) and is_accepted(catalog, placement)
}

// This mustn't call `ticket_for` or its tests, or a slip there would change the claims too.
pub spec fn is_accepted(catalog: Catalog, placement: Placement) -> Bool {
  catalog.key_of(placement.attempt.course) == placement.ticket.course
    and catalog.requirements.get(placement.requirement) is some(requirement)
    and is_listed_or_approved(catalog, placement.attempt, requirement)
    and catalog.is_permit_for(
      placement.ticket.permit, placement.ticket.course, placement.requirement,
    )
    and is_good_enough(catalog, placement.attempt, requirement)
}

// No ticket is spent twice, no requirement is overfilled, and every transfer limit is kept.
pub spec fn fit_together(catalog: Catalog, placements: [Placement]) -> Bool {
  placements.all_distinct(each => each.ticket)
    and (every index, requirement in catalog.requirements {
      placements.count(each => each.requirement == index) <= requirement.places
        and placements.count(each => each.requirement == index and each.attempt.is_transfer)
          <= requirement.max_transfer_places
    })
    and (if catalog.max_transfer_places is some(limit) {
      placements.count(each => each.attempt.is_transfer) <= limit
    } else {
      true
    })
}

pub spec fn is_allowed(catalog: Catalog, transcript: [Attempt], placements: [Placement]) -> Bool {
  (every each in placements { is_candidate(catalog, transcript, each) })
    and fit_together(catalog, placements)
}

// No course could leave its place, by itself, for one in a requirement that comes first for it.
pub spec fn is_settled(catalog: Catalog, transcript: [Attempt], placements: [Placement]) -> Bool {
  every to: Placement {
    if is_candidate(catalog, transcript, to) {
      every at in 0..placements.size { not could_move(catalog, placements, at, to) }
    }
  }
}

// The course may use another of its attempts, or another of its tickets.
pub spec fn could_move(catalog: Catalog, placements: [Placement], at: Int, to: Placement) -> Bool {
  placements.get(at) is some(from)
    and from.ticket.course == to.ticket.course
    and catalog.requirements.get(from.requirement) is some(left)
    and catalog.requirements.get(to.requirement) is some(entered)
    and comes_first(to.ticket.course, entered, left)
    and fit_together(catalog, placements.with_item_at(at, to))
}

// The first has fewer courses to spare, or it has as many and only it lists the course.
pub spec fn comes_first(key: CourseKey, first: Requirement, second: Requirement) -> Bool {
  lead = (second.courses.size - second.places) - (first.courses.size - first.places)
  lead > 0
    or (lead == 0
      and key is :numbered(course)
      and first.courses.has(course)
      and not second.courses.has(course))
}
