import ./fraction { of }
import ./samples { GroupPlan, Twelfths, group_of, with_threshold }

fn standings(group: Group, threshold: Fraction) -> List<Standing> {
  assessment = Assessment(group, threshold)
  List.filled_by(group.companies.size, at => assessment.standing(at))
}

test "control passes down a chain while the stake thins out" {
  group = group_of(4, [(0, 1, 60, 60), (1, 2, 60, 60), (2, 3, 60, 60)])
  expect interests(group, of(1, 2))[3]
    == Interest { stake: of(27, 125), votes: of(3, 5), is_controlled: true }
  expect standings(group, of(1, 2))
    == [:parent, :controlled, :controlled_not_owned, :controlled_not_owned]
}

test "votes combine, but only those of controlled companies" {
  group =
    group_of(4, [(0, 1, 100, 100), (0, 2, 50, 50), (0, 3, 30, 30), (1, 3, 21, 21), (2, 3, 40, 40)])
  expect interests(group, of(1, 2))[3]
    == Interest { stake: of(71, 100), votes: of(51, 100), is_controlled: true }
}

test "meeting the threshold isn't control" {
  group = group_of(5, [(0, 1, 50, 50), (0, 2, 80, 50), (1, 3, 100, 100), (2, 4, 0, 100)])
  expect standings(group, of(1, 2))
    == [:parent, :minority, :owned_not_controlled, :minority, :outside]
}

test "the parent's own shareholder is outside the group, and so are its other holdings" {
  group = group_of(3, [(1, 0, 90, 90), (1, 2, 60, 60), (0, 2, 40, 40)])
  expect standings(group, of(1, 2)) == [:outside, :parent, :minority]
}

test "a company's own threshold decides its control and its flag, and has to be exceeded" {
  group = group_of(4, [(0, 1, 70, 60), (1, 2, 100, 100), (0, 3, 70, 60)])
  with_own = [of(59, 100), of(3, 5), of(7, 10)].map(own => with_threshold(group, 1, own))
  expect with_own.map(each => standings(each, of(1, 2))) == [
    [:parent, :controlled, :controlled, :controlled],
    [:parent, :owned_not_controlled, :owned_not_controlled, :controlled],
    [:parent, :minority, :owned_not_controlled, :controlled],
  ]

  expect standings(with_own[0], of(3, 4))
    == [:parent, :controlled, :controlled_not_owned, :minority]
}

test "0% still takes a vote, 100% can't be exceeded, and the parent's own changes nothing" {
  group = group_of(3, [(0, 1, 10, 0), (0, 2, 100, 100)])
  extreme = with_threshold(with_threshold(group, 1, of(0, 1)), 2, of(1, 1))
  expect standings(extreme, of(1, 2)) == [:parent, :owned_not_controlled, :minority]
  expect standings(with_threshold(group, 0, of(1, 1)), of(1, 2)) == standings(group, of(1, 2))
}

// Walks every chain down from `from`, and adds its product to the company where it ends.
fn add_chains(group: Group, from: Int, product: Fraction, edit stakes: [Fraction]) {
  stakes[from] = stakes[from].plus(product)
  for held, company in group.companies {
    for holding in company.holdings {
      if holding.holder == from {
        add_chains(group, held, product.times(holding.shares), edit stakes)
      }
    }
  }
}

fn votes_of(company: Company, holders: Set<Int>) -> Fraction {
  var votes = fraction.zero()
  for holding in company.holdings {
    if holders.has(holding.holder) { votes = votes.plus(holding.votes) }
  }

  votes
}

// Takes over one company at a time, in no particular order, until there are no more to take.
fn controlled_set(group: Group, threshold: Fraction) -> Set<Int> {
  var controlled = Set<Int>.of([group.parent])
  loop {
    before = controlled.size
    for at, company in reverse group.companies {
      needed = if company.threshold is some(own) { own } else { threshold }
      if votes_of(company, controlled).exceeds(needed) { controlled.add(at) }
    }

    if controlled.size == before { return controlled }
  }
}

test "agrees with walking every chain, and with growing the controlled set" (
  plan: GroupPlan,
  twelfths: Twelfths,
) {
  group = plan.build()
  threshold = of(twelfths, 12)
  var stakes = List.filled(group.companies.size, fraction.zero())
  add_chains(group, group.parent, fraction.whole(), edit stakes)
  controlled = controlled_set(group, threshold)

  for at, interest in interests(group, threshold) {
    expect interest.stake == stakes[at]
    expect interest.is_controlled == controlled.has(at)
  }
}

test "from a threshold of half, outsiders together never match our votes in a shaded company" (
  plan: GroupPlan,
) {
  group = plan.build()
  found = standings(group, of(each(6, 9), 12))
  var outsiders = Set<Int>(), insiders = Set<Int>()
  for at, company in group.companies {
    is_lowered = company.threshold is some(own) and of(1, 2).exceeds(own)
    if found[at].is_shaded() and not is_lowered {
      expect votes_of(company, insiders).exceeds(votes_of(company, outsiders))
    }

    if found[at].is_shaded() or at == group.parent { insiders.add(at) } else { outsiders.add(at) }
  }
}

test "raising one company's threshold gains no control, and only reaches what it holds" (
  plan: GroupPlan,
  pick: u8,
  twelfths: [Twelfths; 2],
) {
  group = plan.build()
  chosen = Int(pick) % group.companies.size
  [low, high] = twelfths.sorted().map(top => with_threshold(group, chosen, of(top, 12)))
    else panic("there are two")
  (before, after) = (Assessment(low, of(1, 2)), Assessment(high, of(1, 2)))
  var reached = Set<Int>()
  for at, company in group.companies {
    is_below = company.holdings.any(holding => reached.has(holding.holder))
    if at != group.parent and (at == chosen or is_below) { reached.add(at) }
    expect after.interests[at].stake == before.interests[at].stake
    expect before.standing(at).is_shaded() or not after.standing(at).is_shaded()
    expect reached.has(at) or after.standing(at) == before.standing(at)
  }
}
