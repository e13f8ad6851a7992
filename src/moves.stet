// The flow saves a transfer before it favors a required place, so it can leave a course among the
// electives while a transfer of it would meet a requirement. It can also leave a course where it's
// only approved, while a requirement that lists it has no more to spare. This moves such courses.

import ./catalog { Catalog }
import ./placement { Placement, could_move, fit_together, has_missing_place }

// Moves one course at a time to a missing place that comes first for it, until none can move.
pub fn settle(catalog: Catalog, candidates: [Placement], edit placements: List<Placement>) {
  proved require fit_together(catalog, placements)
  proved require every each in placements { candidates.has(each) }
  claim placements.size == old placements.size and fit_together(catalog, placements)
  claim every each in placements { candidates.has(each) }
  claim none_could_move(catalog, placements, candidates)

  // Where moves compete, the fewest courses to spare win, and then an attempt at home.
  targets = candidates.sorted_by(each => (to_spare(catalog, each), each.attempt.is_transfer))

  // A move can free some of a transfer limit for a target that was passed over.
  while fill_targets(catalog, targets, edit placements) {
    placements.sort_by(each => each.attempt.standard_key())
  }
}

// Tries each target in turn, and returns whether any course moved.
fn fill_targets(catalog: Catalog, targets: [Placement], edit placements: List<Placement>) -> Bool {
  proved require fit_together(catalog, placements)
  proved require every each in placements { targets.has(each) }
  claim placements.size == old placements.size and fit_together(catalog, placements)
  claim every each in placements { targets.has(each) }
  claim result or none_could_move(catalog, placements, targets)

  var has_moved = false
  for target in targets {
    at = find_mover(catalog, placements, target) else continue
    is_tie = to_spare(catalog, placements[at]) == to_spare(catalog, target)
    placements[at] = target
    has_moved = true

    // The best targets for the place that it left may have been passed over, so a new round begins.
    if is_tie { break }
  }

  has_moved
}

fn find_mover(catalog: Catalog, placements: [Placement], to: Placement) -> Size? {
  proved require fit_together(catalog, placements)
  claim if result is some(at) {
    could_move(catalog, placements, at, to)
  } else {
    every at in 0..placements.size { not could_move(catalog, placements, at, to) }
  }

  placements.find_where(
    from => from.ticket.course == to.ticket.course
      and precedence(catalog, to) < precedence(catalog, from)
      and can_replace(catalog, placements, from, to)
  )
}

// The two placements are in different requirements.
fn can_replace(catalog: Catalog, placements: [Placement], from: Placement, to: Placement) -> Bool {
  if not has_missing_place(catalog, placements, to.requirement) { return false }
  if to.ticket != from.ticket and placements.any(each => each.ticket == to.ticket) { return false }
  if not to.attempt.is_transfer { return true }

  transfers =
    placements.count(each => each.requirement == to.requirement and each.attempt.is_transfer)
  if transfers >= catalog.requirements[to.requirement].max_transfer_places { return false }

  limit = catalog.max_transfer_places else return true
  from.attempt.is_transfer or placements.count(each => each.attempt.is_transfer) < limit
}

// Of two places for one course, the one for which this is less comes first.
fn precedence(catalog: Catalog, placement: Placement) -> (Int, Bool) {
  is_listed = placement.ticket.course is :numbered(course)
    and catalog.requirements[placement.requirement].courses.has(course)
  (to_spare(catalog, placement), not is_listed)
}

fn to_spare(catalog: Catalog, placement: Placement) -> Int {
  catalog.requirements[placement.requirement].courses_to_spare()
}

pub spec fn none_could_move(
  catalog: Catalog,
  placements: [Placement],
  targets: [Placement],
) -> Bool {
  every to in targets {
    every at in 0..placements.size { not could_move(catalog, placements, at, to) }
  }
}
