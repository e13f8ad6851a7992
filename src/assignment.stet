// Has the flow propose an assignment, checks it, and then moves courses toward required places.

import ./catalog { Catalog }
import ./flow { Proposal, propose }
import ./moves { settle }
import ./placement { Placement, candidates, fit_together, is_allowed, is_settled }
import ./transcript { Attempt }

pub fn best_assignment(catalog: Catalog, attempts: [Attempt]) -> List<Placement> {
  claim is_allowed(catalog, attempts, result) and is_settled(catalog, attempts, result)
  claim every rival: List<Placement> {
    if is_allowed(catalog, attempts, rival) { rival.size <= result.size }
  }

  all_candidates = candidates(catalog, attempts)
  Proposal { chosen, prices } = propose(catalog, all_candidates)
  if not keeps_limits(catalog, chosen) { panic("the flow broke one of the catalog's limits") }
  if not prices.rule_out_more_than(chosen.size, catalog, all_candidates) {
    panic("the flow may have missed a larger assignment")
  }

  var placements = chosen
  settle(catalog, all_candidates, edit placements)
  placements
}

fn keeps_limits(catalog: Catalog, placements: [Placement]) -> Bool {
  claim result == fit_together(catalog, placements)

  for index, placement in placements {
    if placements[..index].any(each => each.ticket == placement.ticket) { return false }
  }

  for index, requirement in catalog.requirements {
    filled = placements.count(each => each.requirement == index)
    transfers = placements.count(each => each.requirement == index and each.attempt.is_transfer)
    if filled > requirement.places or transfers > requirement.max_transfer_places { return false }
  }

  limit = catalog.max_transfer_places else return true
  placements.count(each => each.attempt.is_transfer) <= limit
}
