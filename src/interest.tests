import ./fraction { of }
import ./samples { GroupPlan, Twelfths, group_of }

fn standings(group: Group, threshold: Fraction) -> List<Standing> {
  assessment = Assessment(group, threshold)
  List.filled_by(group.companies.size, at => assessment.standing(at))
}

test "control passes down a chain while the stake thins out" {
  group = group_of(4, [(0, 1, 60, 60), (1, 2, 60, 60), (2, 3, 60, 60)])
  expect interests(group, of(1, 2))[3]
    == Interest { stake: of(27, 125), votes: of(3, 5), is_controlled: true }
  expect standings(group, of(1, 2))
    == [:parent, :controlled, :controlled_not_owned, :controlled_not_owned]
}

test "votes combine, but only those of controlled companies" {
  group =
    group_of(4, [(0, 1, 100, 100), (0, 2, 50, 50), (0, 3, 30, 30), (1, 3, 21, 21), (2, 3, 40, 40)])
  expect interests(group, of(1, 2))[3]
    == Interest { stake: of(71, 100), votes: of(51, 100), is_controlled: true }
}

test "meeting the threshold isn't control" {
  group = group_of(5, [(0, 1, 50, 50), (0, 2, 80, 50), (1, 3, 100, 100), (2, 4, 0, 100)])
  expect standings(group, of(1, 2))
    == [:parent, :minority, :owned_not_controlled, :minority, :outside]
}

test "the parent's own shareholder is outside the group, and so are its other holdings" {
  group = group_of(3, [(1, 0, 90, 90), (1, 2, 60, 60), (0, 2, 40, 40)])
  expect standings(group, of(1, 2)) == [:outside, :parent, :minority]
}

// Walks every chain down from `from`, and adds its product to the company where it ends.
fn add_chains(group: Group, from: Int, product: Fraction, edit stakes: [Fraction]) {
  stakes[from] = stakes[from].plus(product)
  for held, company in group.companies {
    for holding in company.holdings {
      if holding.holder == from {
        add_chains(group, held, product.times(holding.shares), edit stakes)
      }
    }
  }
}

fn votes_of(company: Company, holders: Set<Int>) -> Fraction {
  var votes = fraction.zero()
  for holding in company.holdings {
    if holders.has(holding.holder) { votes = votes.plus(holding.votes) }
  }

  votes
}

// Takes over one company at a time, in no particular order, until there are no more to take.
fn controlled_set(group: Group, threshold: Fraction) -> Set<Int> {
  var controlled = Set<Int>.of([group.parent])
  loop {
    before = controlled.size
    for at, company in reverse group.companies {
      if votes_of(company, controlled).exceeds(threshold) { controlled.add(at) }
    }

    if controlled.size == before { return controlled }
  }
}

test "agrees with walking every chain, and with growing the controlled set" (
  plan: GroupPlan,
  twelfths: Twelfths,
) {
  group = plan.build()
  threshold = of(twelfths, 12)
  var stakes = List.filled(group.companies.size, fraction.zero())
  add_chains(group, group.parent, fraction.whole(), edit stakes)
  controlled = controlled_set(group, threshold)

  for at, interest in interests(group, threshold) {
    expect interest.stake == stakes[at]
    expect interest.is_controlled == controlled.has(at)
  }
}

test "from a threshold of half, outsiders together never match our votes in a shaded company" (
  plan: GroupPlan,
) {
  group = plan.build()
  found = standings(group, of(each(6, 9), 12))
  var outsiders = Set<Int>(), insiders = Set<Int>()
  for at, company in group.companies {
    if found[at].is_shaded() {
      expect votes_of(company, insiders).exceeds(votes_of(company, outsiders))
    }

    if found[at].is_shaded() or at == group.parent { insiders.add(at) } else { outsiders.add(at) }
  }
}
