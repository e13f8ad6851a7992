part of prices

spec fn Prices.of_place(self, index: Int) -> Int { @places.get(index) else 0 }
spec fn Prices.of_transfer_place(self, index: Int) -> Int { @transfer_places.get(index) else 0 }

spec fn Prices.cost(self, placement: Placement) -> Int {
  @of_ticket(placement.ticket)
    + @of_place(placement.requirement)
    + (if placement.attempt.is_transfer { @of_transfer_place(placement.requirement) } else { 0 })
    + (if placement.attempt.is_transfer { @degree_transfer } else { 0 })
}

spec fn place_count(catalog: Catalog, index: Int) -> Int {
  catalog.requirements.get(index)?.places else 0
}

spec fn transfer_place_count(catalog: Catalog, index: Int) -> Int {
  catalog.requirements.get(index)?.max_transfer_places else 0
}

spec fn Prices.worth_of_places(self, catalog: Catalog, index: Int) -> Int {
  @of_place(index) * place_count(catalog, index)
}

spec fn Prices.worth_of_transfer_places(self, catalog: Catalog, index: Int) -> Int {
  @of_transfer_place(index) * transfer_place_count(catalog, index)
}

spec fn Prices.total_worth(self, catalog: Catalog) -> Int {
  indexes = range_list(0, catalog.requirements.size)
  @degree_transfer * (catalog.max_transfer_places else 0)
    + @tickets.keys().sum(ticket => @of_ticket(ticket))
    + indexes.sum(at => @worth_of_places(catalog, at))
    + indexes.sum(at => @worth_of_transfer_places(catalog, at))
}

// Placements that fit together can't use up more than there is.
proof fn within_total_worth(prices: Prices, catalog: Catalog, rival: [Placement]) {
  require fit_together(catalog, rival)
  require catalog.max_transfer_places is not none or prices.degree_transfer == 0
  require every each in rival {
    each.requirement < catalog.requirements.size and prices.cost(each) >= prices.least_cost
  }

  claim prices.least_cost * rival.size <= prices.total_worth(catalog)

  costs_add_up(prices, rival)
  tickets_within_worth(prices, rival)
  indexes = range_list(0, catalog.requirements.size)
  prove every each in rival {
    indexes[each.requirement] == each.requirement and indexes.has(each.requirement)
  }

  spending_within_stock(
    rival,
    indexes,
    (each, index) => each.requirement == index,
    index => prices.of_place(index),
    index => place_count(catalog, index),
    each => prices.of_place(each.requirement),
    at => prices.worth_of_places(catalog, at),
  )
  spending_within_stock(
    rival,
    indexes,
    (each, index) => each.requirement == index and each.attempt.is_transfer,
    index => prices.of_transfer_place(index),
    index => transfer_place_count(catalog, index),
    each => if each.attempt.is_transfer { prices.of_transfer_place(each.requirement) } else { 0 },
    at => prices.worth_of_transfer_places(catalog, at),
  )
}

proof fn costs_add_up(prices: Prices, rival: [Placement]) {
  require every each in rival { prices.cost(each) >= prices.least_cost }

  claim prices.least_cost * rival.size
    <= rival.sum(each => prices.of_ticket(each.ticket))
      + rival.sum(each => prices.of_place(each.requirement))
      + rival.sum(each => if each.attempt.is_transfer {
        prices.of_transfer_place(each.requirement)
      } else {
        0
      })
      + rival.sum(each => if each.attempt.is_transfer { prices.degree_transfer } else { 0 })

  if rival.size > 0 { costs_add_up(prices, rival[..rival.size - 1]) }
}

proof fn tickets_within_worth(prices: Prices, rival: [Placement]) {
  require rival.all_distinct(each => each.ticket)

  claim rival.sum(each => prices.of_ticket(each.ticket))
    <= prices.tickets.keys().sum(ticket => prices.of_ticket(ticket))

  spending_within_stock(
    rival,
    prices.tickets.keys(),
    (each, ticket) => each.ticket == ticket,
    ticket => prices.of_ticket(ticket),
    _ => 1,
    each => prices.of_ticket(each.ticket),
    ticket => prices.of_ticket(ticket),
  )
}

// If each buyer pays for at most one good, and no good has more buyers than stock, then they spend
// no more than the stock is worth.
proof fn spending_within_stock<Buyer: Exact, Good: Exact>(
  buyers: [Buyer],
  goods: [Good],
  buys: fn(Buyer, Good) -> Bool,
  price: fn(Good) -> Int,
  stock: fn(Good) -> Int,
  paid: fn(Buyer) -> Int,
  worth: fn(Good) -> Int,
) {
  require every good in goods {
    price(good) >= 0 and worth(good) == price(good) * stock(good)
  }

  require every good in goods { buyers.count(buyer => buys(buyer, good)) <= stock(good) }
  require every buyer in buyers {
    paid(buyer) == 0 or any good in goods { buys(buyer, good) and paid(buyer) == price(good) }
  }

  claim buyers.sum(paid) <= goods.sum(worth)

  sum_by_rows_or_columns(
    buyers,
    goods,
    (buyer, good) => if buys(buyer, good) { price(good) } else { 0 },
    buyer => goods.sum(good => if buys(buyer, good) { price(good) } else { 0 }),
    good => buyers.sum(buyer => if buys(buyer, good) { price(good) } else { 0 }),
  )
  sum_le(buyers, paid, buyer => goods.sum(good => if buys(buyer, good) { price(good) } else { 0 }))
}
