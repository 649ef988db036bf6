// Proves that putting a group in order changes none of its totals. None of this is compiled.
part of group

proof fn totals_ignore_rearranging(companies: [Company], listed: [Company], new_positions: [Size]) {
  require is_rearrangement(companies, listed, new_positions)
  claim every company in listed {
    any moved in companies { has_same_totals(moved, company) }
  }

  claim every moved in companies {
    any company in listed { has_same_totals(moved, company) }
  }

  prove every at, company in listed { has_same_totals(companies[new_positions[at]], company) } by {
    moving_keeps_totals(companies[new_positions[at]], company, new_positions)
  }

  pigeonhole_in_range(new_positions, position => position, 0, companies.size)
}

spec fn has_same_totals(a: Company, b: Company) -> Bool {
  a.name == b.name
    and exact_total(a.holdings, :shares) == exact_total(b.holdings, :shares)
    and exact_total(a.holdings, :votes) == exact_total(b.holdings, :votes)
}

proof fn moving_keeps_totals(moved: Company, listed: Company, new_positions: [Size]) {
  require is_same_company(moved, listed, new_positions)
  claim has_same_totals(moved, listed)

  renumbered = listed.holdings.map(holding => Holding {
    ..holding,
    holder: new_positions.get(holding.holder) else 0,
  })

  total_ignores_order(moved.holdings, renumbered, :shares)
  total_ignores_holders(renumbered, listed.holdings, :shares)

  // The same goes for the votes.
  total_ignores_order(moved.holdings, renumbered, :votes)
  total_ignores_holders(renumbered, listed.holdings, :votes)
}

proof fn total_ignores_holders(a: [Holding], b: [Holding], right: Right) {
  require a.size == b.size
  require every at in 0..a.size { a[at].shares == b[at].shares and a[at].votes == b[at].votes }
  claim exact_total(a, right) == exact_total(b, right)

  if a.size > 0 {
    total_ignores_holders(a[..a.size - 1], b[..b.size - 1], right)
  }
}

proof fn total_ignores_order(a: [Holding], b: [Holding], right: Right) {
  require is_permutation(a, b)
  claim exact_total(a, right) == exact_total(b, right)
  decreases a.size

  if a.last() is some(last) and b.find_where(each => identical(each, last)) is some(at) {
    total_ignores_order(a[..a.size - 1], b.without(at), right)
    any_holding_can_come_last(b, at, right)
  }
}

proof fn any_holding_can_come_last(holdings: [Holding], at: Int, right: Right) {
  require 0 <= at < holdings.size
  claim exact_total(holdings, right)
    == exact_total(holdings.without(at), right).plus(holdings[at].part(right).value())

  last = holdings[holdings.size - 1]
  others = holdings[..holdings.size - 1]

  // It can come last among the others, and then change places with the last one.
  if at < others.size {
    any_holding_can_come_last(others, at, right)
    fraction.last_terms_swap(
      exact_total(others.without(at), right),
      holdings[at].part(right).value(),
      last.part(right).value(),
    )
  }
}
