// Better grades or more approvals in the same courses never fill fewer places. Only claims use
// this.

import ./catalog { Catalog }
import ./eligibility { could_count }
import ./placement { Placement, is_allowed, is_candidate }
import ./transcript { Attempt }

pub spec fn fills_at_most(catalog: Catalog, attempts: [Attempt], count: Int) -> Bool {
  every way: List<Placement> {
    if is_allowed(catalog, attempts, way) { way.size <= count }
  }
}

pub spec fn is_as_good(catalog: Catalog, better: Attempt, attempt: Attempt) -> Bool {
  catalog.key_of(better.course) == catalog.key_of(attempt.course)
    and better.is_transfer == attempt.is_transfer
    and (attempt.approved_for == "" or better.approved_for == attempt.approved_for)
    and better.grade.is_at_least(
      if attempt.grade == :pass { catalog.pass_counts_as } else { attempt.grade },
      catalog.pass_counts_as,
    )
}

// Whatever could count in `weaker` has an attempt in `stronger` that's as good.
pub spec fn covers(catalog: Catalog, stronger: [Attempt], weaker: [Attempt]) -> Bool {
  every attempt in weaker {
    if attempt.grade.is_passing() and could_count(catalog, attempt) {
      any better in stronger { is_as_good(catalog, better, attempt) }
    }
  }
}

pub proof fn weaker_fills_no_more(
  catalog: Catalog,
  stronger: [Attempt],
  weaker: [Attempt],
  count: Int,
) {
  require covers(catalog, stronger, weaker)

  claim if fills_at_most(catalog, stronger, count) { fills_at_most(catalog, weaker, count) }

  if fills_at_most(catalog, stronger, count) {
    prove every way: List<Placement> {
      if is_allowed(catalog, weaker, way) { way.size <= count }
    } by {
      stays_allowed(catalog, stronger, weaker, way)
    }
  }
}

spec fn strengthened(catalog: Catalog, stronger: [Attempt], placement: Placement) -> Placement {
  at = stronger.find_where(each => is_as_good(catalog, each, placement.attempt))
    else return placement
  Placement { ..placement, attempt: stronger[at] }
}

proof fn stays_allowed(catalog: Catalog, stronger: [Attempt], weaker: [Attempt], way: [Placement]) {
  require covers(catalog, stronger, weaker), is_allowed(catalog, weaker, way)

  claim is_allowed(catalog, stronger, way.map(each => strengthened(catalog, stronger, each)))

  prove every each in way {
    is_candidate(catalog, stronger, strengthened(catalog, stronger, each))
  }
}
