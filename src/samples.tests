// Builds groups for the tests of several modules.
import random
import ./fraction { Fraction }
import ./group { Company, Group, Holding }
import ./interest { Assessment }
import ./listing
import ./paper { Paper }
import ./sheets { Deck }
import ./stacks

pub type Twelfths = u8 where it <= 12

// `holder` picks one of the earlier companies.
pub data HoldingPlan { holder: u8, shares: Twelfths, votes: Twelfths }

// `twins` is how many hotel companies follow this one with the same holdings. Only the first twin
// shares its own `threshold`, so that a second one differs in nothing else.
pub data CompanyPlan {
  holdings: List<HoldingPlan>,
  is_hotel: Bool,
  is_abroad: Bool,
  twins: Twins,
  threshold: Twelfths? = none,
}

pub type Twins = u8 where it <= 2

pub data GroupPlan { first: CompanyPlan, others: List<CompanyPlan>, parent: u8 }

// Any plan gives a valid group, since a holding only gets what the earlier ones have left over.
pub fn GroupPlan.build(self) -> Group {
  var companies = List<Company>()
  for plan in [@first] + @others {
    holdings = plan.holdings_among(companies.size)
    note = if plan.is_abroad { "Abroad" } else { "" }
    for twin in 0..=plan.twins {
      is_hotel = plan.is_hotel or twin > 0
      threshold = if twin < 2 { plan.threshold.map(top => fraction.of(top, 12)) } else { none }
      companies.push(Company { name: "C{companies.size}", note, is_hotel, holdings, threshold })
    }
  }

  Group(companies, Int(@parent) % companies.size) catch _ { panic("a plan is valid") }
}

// The general threshold is 50%, unless another is given.
pub fn GroupPlan.assess(self, threshold: Twelfths = 6) -> Assessment {
  Assessment(@build(), fraction.of(threshold, 12))
}

fn CompanyPlan.holdings_among(self, earlier: Int) -> List<Holding> {
  if earlier == 0 { return [] }
  var holdings = List<Holding>(), shares_left: u8 = 12, votes_left: u8 = 12
  for plan in @holdings {
    holder = Int(plan.holder) % earlier
    shares = min(plan.shares, shares_left)
    votes = min(plan.votes, votes_left)
    if shares + votes == 0 or holdings.any(holding => holding.holder == holder) { continue }

    shares_left -= shares
    votes_left -= votes
    holdings.push(Holding {
      holder,
      shares: fraction.of(shares, 12),
      votes: fraction.of(votes, 12),
    })
  }

  holdings
}

// Generated plans are mostly small, and seldom have a partner in a company that's controlled. This
// one has some thirty companies, with partners, stacks and joint ventures on several levels.
pub fn crowded_plan(seed: Int) -> GroupPlan {
  // It begins with the parent, three subsidiaries, a partner, and a venture that we control.
  first = CompanyPlan { holdings: [], is_hotel: false, is_abroad: false, twins: 0 }
  ours = CompanyPlan { ..first, holdings: [HoldingPlan { holder: 0, shares: 12, votes: 12 }] }
  split: List<HoldingPlan> = [
    HoldingPlan { holder: 1, shares: 5, votes: 8 },
    HoldingPlan { holder: 4, shares: 7, votes: 4 },
  ]
  var others: List<CompanyPlan> = [
    ours,
    ours,
    ours,
    first,
    CompanyPlan { ..first, holdings: split },
  ]
  var rng = random.new(seed)
  for at in 6..24 {
    holdings = List.filled_by([0, 1, 1, 1, 2, 2, 2, 3][rng.below(8)], _ => HoldingPlan {
      holder: u8(rng.below(at)),
      shares: Twelfths(rng.below(9) + 4),
      votes: Twelfths(rng.below(6) + 6),
    })

    twins = Twins([0, 0, 0, 0, 1, 2][rng.below(6)])
    others.push(CompanyPlan { holdings, is_hotel: true, is_abroad: at % 3 == 0, twins })
  }

  GroupPlan { first, others, parent: 0 }
}

// Builds a group whose parent is company 0, from (holder, company, % of shares, % of votes).
pub fn group_of(size: Size, holdings: [(Size, Size, u64, u64)]) -> Group {
  var companies = List.filled_by(size, at => Company { name: "C{at}" })
  for (holder, held, shares, votes) in holdings {
    companies[held].holdings.push(Holding {
      holder,
      shares: fraction.of(shares, 100),
      votes: fraction.of(votes, 100),
    })
  }

  Group(companies, 0) catch _ { panic("a sample is valid") }
}

// Returns the group with an own threshold for the company at `at`.
pub fn with_threshold(group: Group, at: Size, threshold: Fraction) -> Group {
  var companies = copy group.companies
  companies[at].threshold = threshold
  Group(companies, group.parent) catch _ { panic("the holdings are the same") }
}

// With no hotels, nothing is stacked, so each company has a box of its own.
pub fn without_hotels(group: Group) -> Group {
  companies = group.companies.map(company => Company { ..company, is_hotel: false })
  Group(companies, group.parent) catch _ { panic("the holdings are the same") }
}

pub fn assess_at_half(group: Group) -> Assessment { Assessment(group, fraction.of(1, 2)) }

// Assesses a listing at 50%. If it names no parent, that's its first company.
pub fn assess(text: Str) -> Assessment {
  listed = listing.parse(text)
  assess_at_half(Group(listed.companies, listed.parent else 0))
}

pub fn deck_of(group: Group) -> Deck { Deck(stacks.fold(group), group.parent) }

// Draws the sheets for these homes, whether or not they fit.
pub fn sheets_with(assessment: Assessment, homes: [Int]) -> List<Text> {
  deck = deck_of(assessment.group)
  paper = Paper(assessment, none, deck)
  count = homes.max() else 0
  List.filled_by(count, at => paper.svg(deck.sheet(homes, at + 1), at + 1, count))
}
