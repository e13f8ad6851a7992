// Evidence that no assignment is larger than a given one, by linear programming duality.
//
// Put a price on everything that a placement uses up: its ticket, its place, and its share of each
// transfer limit. If every candidate costs at least `least_cost`, and all that there is to use up
// is worth less than n + 1 times that, then no more than n candidates fit together.

part proofs/prices

import ./catalog { Catalog }
import ./placement { Placement, Ticket, fit_together }

pub data Prices {
  least_cost: Size,
  tickets: Map<Ticket, Size>,
  // These two are indexed by requirement.
  places: List<Size>,
  transfer_places: List<Size>,
  degree_transfer: Size,
}

pub fn Prices.rule_out_more_than(
  self,
  filled: Size,
  catalog: Catalog,
  candidates: [Placement],
) -> Bool {
  claim every rival: List<Placement> {
    if result and fit_together(catalog, rival) and (every each in rival { candidates.has(each) }) {
      rival.size <= filled
    }
  }

  count = catalog.requirements.size
  if @places.size != count or @transfer_places.size != count { return false }
  if catalog.max_transfer_places is none and @degree_transfer > 0 { return false }
  if not candidates.all(each => @charges_enough(each)) { return false }

  var worth = @degree_transfer * (catalog.max_transfer_places else 0)
  worth += @tickets.keys().sum(ticket => @of_ticket(ticket))
  spec start = worth
  for index, requirement in catalog.requirements {
    invariant worth
      == start
        + range_list(0, index).sum(at => @worth_of_places(catalog, at))
        + range_list(0, index).sum(at => @worth_of_transfer_places(catalog, at))

    worth += @places[index] * requirement.places
    worth += @transfer_places[index] * requirement.max_transfer_places
  }

  prove every rival: List<Placement> {
    if fit_together(catalog, rival) and (every each in rival { candidates.has(each) }) {
      @least_cost * rival.size <= worth
    }
  } by {
    within_total_worth(self, catalog, rival)
  }

  worth < @least_cost * (filled + 1)
}

// A ticket that isn't listed is free.
fn Prices.of_ticket(self, ticket: Ticket) -> Size { @tickets.get(ticket) else 0 }

fn Prices.charges_enough(self, placement: Placement) -> Bool {
  claim if result {
    placement.requirement < @places.size and @cost(placement) >= @least_cost
  }

  place = @places.get(placement.requirement) else return false
  transfer_place = @transfer_places.get(placement.requirement) else return false
  surcharge = if placement.attempt.is_transfer { transfer_place + @degree_transfer } else { 0 }
  @of_ticket(placement.ticket) + place + surcharge >= @least_cost
}
