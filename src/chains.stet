// Proves that the one pass in interest.stet gives the stake that SPEC.md asks for: the shares
// multiplied along every chain, and added up. None of this is compiled.
part of interest

pub proof fn stake_is_sum_over_chains(assessment: Assessment, at: Size) {
  require at < assessment.interests.size
  claim assessment.interests[at].stake.value().equals(sum_of(chains_to(assessment.group, at)))
  decreases at

  group = assessment.group
  above = assessment.interests[..at]
  holdings = group.companies[at].holdings
  prove every earlier in 0..at {
    above[earlier].stake.value().equals(sum_of(chains_to(group, earlier)))
  } by {
    stake_is_sum_over_chains(assessment, earlier)
  }

  if at != group.parent { holdings_add_their_chains(group, holdings, above) }
}

// Has an item for each chain of holdings from the parent to a company: its shares, multiplied.
pub spec fn chains_to(group: Group, at: Int) -> [Ratio] {
  claim every product in result { product.bottom > 0 }
  decreases (at, 1, 0)

  company = group.companies.get(at) else return []
  if at == group.parent { return [Ratio { top: 1, bottom: 1 }] }
  chains_ending_in(group, company.holdings, at)
}

spec fn chains_ending_in(group: Group, holdings: [Holding], at: Int) -> [Ratio] {
  claim every product in result { product.bottom > 0 }
  decreases (at, 0, holdings.size)

  last = holdings.last() else return []
  others = chains_ending_in(group, holdings[..holdings.size - 1], at)
  if last.holder >= at { return others }  // No Group has such a holding.
  others + chains_to(group, last.holder).map(product => product.times(last.shares.value()))
}

pub spec fn sum_of(products: [Ratio]) -> Ratio {
  claim if every product in products { product.bottom > 0 } { result.bottom > 0 }

  last = products.last() else return Ratio { top: 0, bottom: 1 }
  sum_of(products[..products.size - 1]).plus(last)
}

proof fn holdings_add_their_chains(group: Group, holdings: [Holding], above: [Interest]) {
  require every holding in holdings { holding.holder < above.size }
  require every at, interest in above {
    interest.stake.value().equals(sum_of(chains_to(group, at)))
  }

  claim exact_stake(holdings, above).equals(sum_of(chains_ending_in(group, holdings, above.size)))

  if holdings.last() is some(last) {
    others = holdings[..holdings.size - 1]
    holdings_add_their_chains(group, others, above)
    shares = last.shares.value()
    stake = above[last.holder].stake.value()
    before = chains_ending_in(group, others, above.size)
    to_holder = chains_to(group, last.holder)
    longer = to_holder.map(product => product.times(shares))
    sum_scales(to_holder, shares)
    sum_splits(before, longer)
    fraction.product_keeps_value(stake, sum_of(to_holder), shares)
    fraction.sum_keeps_value(
      exact_stake(others, above),
      sum_of(before),
      stake.times(shares),
      sum_of(longer),
    )
  }
}

proof fn sum_splits(first: [Ratio], second: [Ratio]) {
  claim sum_of(first + second) == sum_of(first).plus(sum_of(second))

  if second.last() is some(last) {
    others = second[..second.size - 1]
    sum_splits(first, others)
  }
}

proof fn sum_scales(products: [Ratio], factor: Ratio) {
  require factor.bottom > 0, every product in products { product.bottom > 0 }
  claim sum_of(products)
    .times(factor)
    .equals(sum_of(products.map(product => product.times(factor))))

  if products.last() is some(last) {
    others = products[..products.size - 1]
    scaled = sum_of(others.map(product => product.times(factor)))
    sum_scales(others, factor)
    fraction.product_distributes(sum_of(others), last, factor)
    fraction.sum_keeps_value(
      sum_of(others).times(factor),
      scaled,
      last.times(factor),
      last.times(factor),
    )
  }
}
