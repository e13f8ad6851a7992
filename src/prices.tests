import ./fixtures { catalog_of, limit_member, transcript_of }
import ./flow { propose }
import ./placement { candidates }

test "prices rule out only what's impossible, with or without a transfer limit" {
  (limit, most) = each((limit_member(none), 2), (limit_member(1), 1))
  catalog =
    catalog_of(limit + `"requirements": [{"name": "R", "places": 3, "courses": ["X", "Y", "Z"]}]`)
  all_candidates = candidates(catalog, transcript_of("X:A:transfer Y:A:transfer"))
  prices = propose(catalog, all_candidates).prices
  expect prices.rule_out_more_than(most, catalog, all_candidates)
  expect not prices.rule_out_more_than(most - 1, catalog, all_candidates)
  expect not prices.rule_out_more_than(
    most,
    catalog,
    all_candidates + candidates(catalog, transcript_of("Z:A")),
  )
}

test "one spare transfer is no use when the next place would take two" {
  (limit, most) = each(("1", 1), ("2", 2))
  catalog = catalog_of(
    `
      "requirements": [
        {"name": "Lax", "places": 1, "courses": ["X", "Y"]},
        {"name": "Strict", "places": 1, "courses": ["X"], "min_grade": "A"}
      ],
      "max_transfer_places":
      `
      + limit
  )
  all_candidates = candidates(catalog, transcript_of("X:C X:A:transfer Y:A:transfer"))
  proposal = propose(catalog, all_candidates)
  expect proposal.chosen.size == most
  expect proposal.prices.rule_out_more_than(most, catalog, all_candidates)
}
