// What the parent owns of each company, and separately, whether it controls it.
part chains

import ./fraction { Fraction, Ratio }
import ./group { Company, Group, Holding, are_same_holdings, exact_total }

// `votes` are those of the parent and the companies that it controls. They count in full, where
// shares are multiplied by the holder's stake. The parent has all of itself.
pub data Interest { stake: Fraction, votes: Fraction, is_controlled: Bool }

// The company that a branch was picked for, and how many companies the whole group has.
pub data Extract { name: Text, whole_size: Size }

// A group, with all that the table and the chart say about it. `threshold` is the general one.
pub type Assessment {
  pub readonly group: Group,
  pub readonly threshold: Fraction,
  pub readonly interests: List<Interest>,
  pub readonly extract: Extract? = none,
}
  claim @interests.size == @group.companies.size
  claim every at, interest in @interests {
    follows_rules(interest, @group, at, @interests[..at], @threshold)
  }
  claim every interest in @interests { interest.stake.value().is_within_whole() }

pub fn Assessment.new(take group: Group, take threshold: Fraction) -> Assessment {
  claim result.group == old group, result.threshold == old threshold

  Assessment { interests: interests(group, threshold), group, threshold }
}

// Returns an extract for `name`, with the companies at the positions in `kept`.
pub fn Assessment.only(self, kept: [Size], name: Str) -> Assessment {
  require kept.count(at => at == @group.parent) == 1
  claim result.group.is_part_of(@group, kept), result.threshold == @threshold
  claim every position, at in kept { result.interests[position] == @interests[at] }

  part = @group.only(kept)
  found = kept.map(at => @interests[at])
  prove every position, interest in found {
    follows_rules(interest, part, position, found[..position], @threshold)
  } by {
    same_holdings_give_same_figures(
      part.companies[position].holdings,
      found[..position],
      @group.companies[kept[position]].holdings,
      @interests[..kept[position]],
      kept,
    )
  }

  Assessment {
    group: part,
    threshold: @threshold,
    interests: found,
    extract: Extract { name, whole_size: @group.companies.size },
  }
}

pub fn Assessment.standing(self, company: Size) -> Standing {
  require company < @interests.size
  spec is_parent = company == @group.parent
  spec votes = exact_votes(@group.companies[company].holdings, @interests[..company])
  spec stake = exact_stake(@group.companies[company].holdings, @interests[..company])
  spec needed = @group.companies[company].threshold else @threshold
  spec has_votes = not is_parent and votes.exceeds(needed.value())
  spec has_stake = not is_parent and stake.exceeds(needed.value())
  claim result.is_shaded() == has_votes, result.is_flagged() == (has_votes != has_stake)

  // A box's colors and words go by its case, so each case is pinned down too.
  claim (result is :parent) == is_parent
  claim (result is :controlled) == (has_votes and has_stake)
  claim (result is :controlled_not_owned) == (has_votes and not has_stake)
  claim (result is :owned_not_controlled) == (has_stake and not has_votes)
  claim (result is :outside) == (not is_parent and stake.top == 0 and votes.top == 0)

  // A line is green exactly when its votes were counted.
  claim result.has_our_votes() == @interests[company].is_controlled

  // However low a threshold is, a company in which the group has no votes is never shaded.
  claim if result.is_shaded() { votes.top > 0 }

  threshold = @group.companies[company].threshold else @threshold
  @interests[company].standing(company == @group.parent, threshold)
}

// Returns the threshold to show with a company, if it has its own. The parent's has no effect.
pub fn Assessment.own_threshold(self, company: Size) -> Fraction? {
  require company < @interests.size
  claim result == if company == @group.parent { none } else { @group.companies[company].threshold }

  // A reader who holds the figures up to the threshold that's shown is never misled.
  spec shown = (result else @threshold).value()
  spec has_votes = @interests[company].votes.value().exceeds(shown)
  spec has_stake = @interests[company].stake.value().exceeds(shown)
  claim if company != @group.parent {
    @standing(company).is_shaded() == has_votes
      and @standing(company).is_flagged() == (has_votes != has_stake)
  }

  if company == @group.parent { none } else { @group.companies[company].threshold }
}

pub fn Assessment.parent_name(self) -> Str { @group.companies[@group.parent].name }

// Returns the parent's interest in each of the group's companies, in the same order.
fn interests(group: Group, general: Fraction) -> List<Interest> {
  claim result.size == group.companies.size
  claim every at, interest in result { follows_rules(interest, group, at, result[..at], general) }

  // Nobody is told that they own more than all of a company.
  claim every interest in result { interest.stake.value().is_within_whole() }

  var found = List<Interest>()
  for at, company in group.companies {
    invariant found.size == at

    if at == group.parent {
      found.push(Interest { stake: fraction.whole(), votes: fraction.whole(), is_controlled: true })
    } else {
      votes = combined_votes(company.holdings, found)
      stake = indirect_stake(company.holdings, found)
      proof stake_is_within_shares(company.holdings, found)
      proof fraction.stays_within_whole(
        stake.value(),
        exact_stake(company.holdings, found),
        exact_total(company.holdings, :shares),
      )
      is_controlled = votes.exceeds(company.threshold else general)
      found.push(Interest { stake, votes, is_controlled })
    }
  }

  found
}

// Every chain ends in one of these holdings, so this covers all chains without listing them.
fn indirect_stake(holdings: [Holding], above: [Interest]) -> Fraction {
  claim result.value().equals(exact_stake(holdings, above))

  var stake = fraction.zero()
  for at, holding in holdings {
    invariant stake.value().equals(exact_stake(holdings[..at], above))

    stake = stake.plus(above[holding.holder].stake.times(holding.shares))
  }

  stake
}

fn combined_votes(holdings: [Holding], above: [Interest]) -> Fraction {
  claim result.value().equals(exact_votes(holdings, above))

  var votes = fraction.zero()
  for at, holding in holdings {
    invariant votes.value().equals(exact_votes(holdings[..at], above))

    if above[holding.holder].is_controlled { votes = votes.plus(holding.votes) }
  }

  votes
}

// Whether `interest` is right for the company at `at`, given the interests in those before it.
pub spec fn follows_rules(
  interest: Interest,
  group: Group,
  at: Int,
  above: [Interest],
  general: Fraction,
) -> Bool {
  company = group.companies.get(at) else return false
  if at == group.parent {
    return interest.is_controlled and interest.stake.value().equals(Ratio { top: 1, bottom: 1 })
  }

  votes = exact_votes(company.holdings, above)
  interest.stake.value().equals(exact_stake(company.holdings, above))
    and interest.votes.value().equals(votes)
    and interest.is_controlled == votes.exceeds((company.threshold else general).value())
}

// The sum of each holding's shares times the stake in its holder.
pub spec fn exact_stake(holdings: [Holding], above: [Interest]) -> Ratio {
  claim result.top >= 0, result.bottom > 0

  last = holdings.last() else return Ratio { top: 0, bottom: 1 }
  others = exact_stake(holdings[..holdings.size - 1], above)
  holder = above.get(last.holder) else return others
  others.plus(holder.stake.value().times(last.shares.value()))
}

// The sum of the votes whose holders are controlled.
pub spec fn exact_votes(holdings: [Holding], above: [Interest]) -> Ratio {
  claim result.top >= 0, result.bottom > 0

  last = holdings.last() else return Ratio { top: 0, bottom: 1 }
  others = exact_votes(holdings[..holdings.size - 1], above)
  holder = above.get(last.holder) else return others
  if holder.is_controlled { others.plus(last.votes.value()) } else { others }
}

proof fn stake_is_within_shares(holdings: [Holding], above: [Interest]) {
  require every interest in above { interest.stake.value().is_within_whole() }
  claim not exact_stake(holdings, above).exceeds(exact_total(holdings, :shares))

  if holdings.last() is some(last) {
    others = holdings[..holdings.size - 1]
    stake_is_within_shares(others, above)
    shares = last.shares.value()
    held = if above.get(last.holder) is some(holder) {
      holder.stake.value().times(shares)
    } else {
      Ratio { top: 0, bottom: 1 }
    }

    fraction.sum_keeps_order(exact_stake(others, above), exact_total(others, :shares), held, shares)
  }
}

pub proof fn only_holders_matter(holdings: [Holding], all: [Interest], count: Int) {
  require 0 <= count <= all.size, every holding in holdings { holding.holder < count }
  claim exact_stake(holdings, all[..count]) == exact_stake(holdings, all)
  claim exact_votes(holdings, all[..count]) == exact_votes(holdings, all)

  if not holdings.is_empty() {
    only_holders_matter(holdings[..holdings.size - 1], all, count)
  }
}

proof fn same_holdings_give_same_figures(
  copies: [Holding],
  above_copies: [Interest],
  originals: [Holding],
  above: [Interest],
  origins: [Size],
) {
  require are_same_holdings(copies, originals, origins)
  require every at, holding in copies {
    above_copies.get(holding.holder) == above.get(originals[at].holder)
  }

  claim exact_stake(copies, above_copies) == exact_stake(originals, above)
  claim exact_votes(copies, above_copies) == exact_votes(originals, above)

  if not copies.is_empty() {
    last = copies.size - 1
    same_holdings_give_same_figures(copies[..last], above_copies, originals[..last], above, origins)
  }
}

// How the parent stands toward a company, with ownership and control side by side.
pub type Standing =
  | parent
  | controlled            // The votes and the stake both exceed the threshold that applies.
  | controlled_not_owned  // Only the votes do.
  | owned_not_controlled  // Only the stake does.
  | minority              // Neither does.
  | outside               // There's no stake, and there are no votes.

fn Interest.standing(self, is_parent: Bool, threshold: Fraction) -> Standing {
  claim result.is_shaded() == (@is_controlled and not is_parent)
  claim result.is_flagged()
    == (not is_parent and @is_controlled != @stake.value().exceeds(threshold.value()))

  if is_parent { return :parent }
  is_owned = @stake.exceeds(threshold)
  if @is_controlled {
    return if is_owned { :controlled } else { :controlled_not_owned }
  }

  if is_owned { return :owned_not_controlled }
  if @stake.is_zero() and @votes.is_zero() { :outside } else { :minority }
}

pub table describe(standing: Standing) -> Str {
  :parent               => "Parent"
  :controlled           => "Controlled"
  :controlled_not_owned => "Controlled, low stake"
  :owned_not_controlled => "High stake, no control"
  :minority             => "Not controlled"
  :outside              => "Outside the group"
}

pub fn Standing.is_shaded(self) -> Bool { self is :controlled | :controlled_not_owned }

// Whether the votes that such a company holds count as the group's.
pub fn Standing.has_our_votes(self) -> Bool { self is :parent or @is_shaded() }

// Whether control differs from ownership.
pub fn Standing.is_flagged(self) -> Bool { self is :controlled_not_owned | :owned_not_controlled }
