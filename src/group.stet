// A group's companies and holdings, checked so that nothing is circular or more than the whole.
part totals

import graph
import ./fraction { Fraction, Ratio }

// `holder` is a position in the list of companies.
pub data Holding { holder: Size, shares: Fraction, votes: Fraction }

// `holdings` are those that others have in this company. Whatever they leave over belongs to
// somebody who isn't listed. `is_hotel` marks a company that exists to own a single hotel.
// `threshold` is the company's own, which replaces the general one.
pub data Company {
  name: Text,
  note: Text = "",
  is_hotel: Bool = false,
  holdings: List<Holding> = [],
  threshold: Fraction? = none,
}

pub type Right = shares | votes

fn Holding.part(self, right: Right) -> read Fraction {
  match right {
    :shares => @shares
    :votes => @votes
  }
}

pub type Group { pub readonly companies: List<Company>, pub readonly parent: Size }
  where parent < companies.size, holders_come_first(companies)
  claim every company in @companies { company.is_within_whole() }

// This order rules out a circle, and lets one pass work out every stake.
fn holders_come_first(companies: [Company]) -> Bool {
  every at, company in companies { company.holdings.all(holding => holding.holder < at) }
}

pub spec fn exact_total(holdings: [Holding], right: Right) -> Ratio {
  claim result.top >= 0, result.bottom > 0

  last = holdings.last() else return Ratio { top: 0, bottom: 1 }
  portion = if right is :shares { last.shares } else { last.votes }
  exact_total(holdings[..holdings.size - 1], right).plus(portion.value())
}

pub spec fn Company.is_within_whole(self) -> Bool {
  exact_total(@holdings, :shares).is_within_whole()
    and exact_total(@holdings, :votes).is_within_whole()
}

pub type Flaw =
  | circle(names: List<Text>)  // Each holds the next, and the last holds the first.
  | above_whole(company: Text, right: Right, total: Fraction, holders: List<Text>)

pub data Refusal { flaws: List<Flaw> }

// Keeps the companies in the order given, except that each one waits for its holders. Those that
// wait for the same one follow it level by level.
pub fn Group.new(listed: [Company], parent: Size) -> Group fails Refusal {
  require parent < listed.size
  claim if succeeds { result.is_as_listed(listed, parent) }
  claim if succeeds {
    every company in listed { company.is_within_whole() }
  }

  claim if fails Refusal { flaws } {
    not flaws.is_empty()
      and names_each_excess(flaws, listed)
      and flaws.all(flaw => flaw.is_fair_to(listed))
  }

  holders = graph.Graph.of(listed, (edges, company) => {
    for holding in company.holdings { edges.add(holding.holder) }
  })

  top_down = holders.reverse_toposort() catch cycle {
    circle = Flaw.circle(cycle.nodes.reversed().map(at => listed[at].name))
    fail Refusal { flaws: [circle] + totals_above_whole(listed) }
  }

  turns = turns_after_holders(listed, top_down)
  (companies, new_positions) = reordered(listed, turns)
  proof totals_ignore_rearranging(companies, listed, new_positions)
  flaws = totals_above_whole(companies)
  if not flaws.is_empty() { fail Refusal { flaws } }
  Group { companies, parent: new_positions[parent] }
}

// Keeps the companies at these rising positions, which include the parent and all their holders.
pub fn Group.only(self, kept: [Size]) -> Group {
  claim result.is_part_of(self, kept)

  var new_positions = List<Size?>.filled(@companies.size, none)
  for position, at in kept {
    invariant every other, found in new_positions {
      if found is some(place) { kept.get(place) == other }
    }

    new_positions[at] = position
  }

  companies = kept.map(at => Company {
    ..@companies[at],
    holdings: @companies[at].holdings.map(holding => Holding {
      ..holding,
      holder: new_positions[holding.holder] else panic("a kept company's holders are kept"),
    }),
  })

  prove every position, company in companies { company.is_within_whole() } by {
    total_ignores_holders(company.holdings, @companies[kept[position]].holdings, :shares)
    total_ignores_holders(company.holdings, @companies[kept[position]].holdings, :votes)
  }

  Group { companies, parent: new_positions[@parent] else panic("the parent is kept") }
}

// Whether this has just the companies of `whole` at `origins`, with all the holdings in them.
pub spec fn Group.is_part_of(self, whole: Group, origins: [Size]) -> Bool {
  @companies.size == origins.size
    and origins[@parent] == whole.parent
    and every at, company in @companies {
      whole.companies.get(origins[at]) is some(original)
        and company.name == original.name
        and company.note == original.note
        and company.is_hotel == original.is_hotel
        and company.threshold == original.threshold
        and are_same_holdings(company.holdings, original.holdings, origins)
    }
}

// `origins` turns a holder in `copies` into the same one in `originals`.
pub spec fn are_same_holdings(copies: [Holding], originals: [Holding], origins: [Size]) -> Bool {
  copies.size == originals.size and every at, holding in copies {
    holding.shares == originals[at].shares
      and holding.votes == originals[at].votes
      and origins.get(holding.holder) == originals[at].holder
  }
}

// Whether the group has just the listed companies, holdings and parent, in whatever order.
pub spec fn Group.is_as_listed(self, listed: [Company], parent: Int) -> Bool {
  any new_positions: List<Size> {
    is_rearrangement(@companies, listed, new_positions) and new_positions.get(parent) == @parent
  }
}

// Whether each listed company has a position of its own in `companies`, which has no others.
spec fn is_rearrangement(companies: [Company], listed: [Company], new_positions: [Size]) -> Bool {
  companies.size == listed.size
    and new_positions.size == listed.size
    and new_positions.all_distinct(position => position)
    and every at, company in listed {
      companies.get(new_positions[at]) is some(moved)
        and is_same_company(moved, company, new_positions)
    }
}

spec fn is_same_company(moved: Company, listed: Company, new_positions: [Size]) -> Bool {
  moved.name == listed.name
    and moved.note == listed.note
    and moved.is_hotel == listed.is_hotel
    and moved.threshold == listed.threshold
    and listed.holdings.all(holding => holding.holder < new_positions.size)
    and is_permutation(moved.holdings, listed.holdings.map(holding => Holding {
      ..holding,
      holder: new_positions.get(holding.holder) else 0,
    }))
}

spec fn names_each_excess(flaws: [Flaw], companies: [Company]) -> Bool {
  every company in companies {
    every right: Right {
      exact_total(company.holdings, right).is_within_whole()
        or flaws.any(flaw => flaw.is_total_of(company, right))
    }
  }
}

// Whether a total that's objected to is a company's, and above the whole. It lets any circle pass,
// since the library's search for one has no claim.
spec fn Flaw.is_fair_to(self, companies: [Company]) -> Bool {
  :above_whole(_, right, _, _) = self else return true
  any company in companies {
    @is_total_of(company, right) and not exact_total(company.holdings, right).is_within_whole()
  }
}

spec fn Flaw.is_total_of(self, company: Company, right: Right) -> Bool {
  self is :above_whole(name, its_right, total, _)
    and name == company.name
    and its_right == right
    and total.value().equals(exact_total(company.holdings, right))
}

// Returns the companies in the order of their turns, and where each listed one has gone.
fn reordered(listed: [Company], turns: [(Int, Int)]) -> (List<Company>, List<Size>) {
  claim is_rearrangement(result.0, listed, result.1)

  order = List<Size>.filled_by(listed.size, at => at).sorted_by(at => turns[at])
  var new_positions = List<Size>.filled(listed.size, 0)
  for position, at in order {
    invariant every earlier in 0..position { new_positions[order[earlier]] == earlier }

    new_positions[at] = position
  }

  // No company is left out of the order, so each one has been given a position.
  prove every at in 0..listed.size {
    new_positions[at] < order.size and order[new_positions[at]] == at
  }

  companies = order.map(at => listed[at].renumbered(new_positions))
  (companies, new_positions)
}

// A company's turn is its own position, or else some steps after a holder that's listed later.
// Pulling that holder forward instead would put it ahead of its siblings.
fn turns_after_holders(listed: [Company], top_down: [u32]) -> List<(Int, Int)> {
  var turns = List<(Int, Int)>.filled_by(listed.size, at => (at, 0))
  for at in top_down {
    for holding in listed[at].holdings {
      (position, steps) = turns[holding.holder]
      turns[at] = max(turns[at], (position, steps + 1))
    }
  }

  turns
}

fn Company.renumbered(self, new_positions: [Size]) -> Company {
  claim is_same_company(result, self, new_positions)

  holdings = @holdings.map(holding => Holding { ..holding, holder: new_positions[holding.holder] })
  Company { ..self, holdings: holdings.sorted_by(holding => holding.holder) }
}

fn totals_above_whole(companies: [Company]) -> List<Flaw> {
  claim result.is_empty() == every company in companies { company.is_within_whole() }
  claim names_each_excess(result, companies), result.all(flaw => flaw.is_fair_to(companies))

  var flaws = List<Flaw>()
  for company in companies {
    if company.excess(:shares, companies) is some(flaw) { flaws.push(flaw) }
    if company.excess(:votes, companies) is some(flaw) { flaws.push(flaw) }
  }

  flaws
}

fn Company.excess(self, right: Right, companies: [Company]) -> Flaw? {
  claim (result is none) == exact_total(@holdings, right).is_within_whole()
  claim if result is some(flaw) { flaw.is_total_of(self, right) }

  var total = fraction.zero()
  for at, holding in @holdings {
    invariant total.value().equals(exact_total(@holdings[..at], right))

    total = total.plus(holding.part(right))
  }

  if not total.exceeds(fraction.whole()) { return none }
  :above_whole(@name, right, total, @holdings.map(holding => companies[holding.holder].name))
}
