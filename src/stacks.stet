// Folds identical single-hotel subsidiaries into stacks, to get the boxes that the chart draws.
import ./fraction { Fraction }
import ./group { Company, Group, Holding }
import ./interest { Assessment }

// One box of the chart. `members` are positions in the group, and a stack has more than one.
// In `holdings`, a holder is a position among the cards.
pub data Card { members: List<Size>, holdings: List<Holding> }

pub fn Card.holders(self) -> List<Size> { @holdings.map(holding => holding.holder) }

// As in the group, a card's holders come before it.
pub fn fold(group: Group) -> List<Card> {
  // Every company is on the chart once, and nothing else is.
  claim every at in 0..group.companies.size { times_drawn(result, at) == 1 }
  claim every card in result { card.members.all(member => member < group.companies.size) }

  // A stack hides no difference, and a box has the holdings of each company that it stands for.
  claim every card in result { card.has_only_twins(group) }
  claim every at, card in result { card.has_holdings(group, result[..at]) }

  // Identical subsidiaries never get boxes of their own.
  claim every at, card in result {
    every other in result[..at] { not are_twins(group, other.members[0], card.members[0]) }
  }

  firsts = first_twins(group)
  var cards = List<Card>(), card_of = List<Size>()
  for at, first in firsts {
    invariant card_of.size == at
    invariant every other in 0..group.companies.size {
      times_drawn(cards, other) == if other < at { 1 } else { 0 }
    }

    invariant every card in cards { card.members.all(member => member < at) }
    invariant every card in cards { card.has_only_twins(group) }
    invariant every earlier, position in card_of {
      position < cards.size and cards[position].members[0] == firsts[earlier]
    }

    invariant every position, card in cards { card.has_holdings(group, cards[..position]) }
    invariant every card in cards { firsts[card.members[0]] == card.members[0] }
    invariant every position, card in cards {
      every other in cards[..position] { other.members[0] < card.members[0] }
    }

    if first == at {
      card_of.push(cards.size)
      holdings = group.companies[at].holdings.map(holding => Holding {
        ..holding,
        holder: card_of[holding.holder],
      })

      cards.push(Card { members: [at], holdings })
    } else {
      card_of.push(card_of[first])
      cards[card_of[first]].members.push(at)
    }
  }

  cards
}

pub spec fn times_drawn(cards: [Card], company: Int) -> Int {
  cards.sum(card => card.members.count(member => member == company))
}

pub spec fn Card.has_only_twins(self, group: Group) -> Bool {
  first = @members.first() else return false
  every member in @members { member == first or are_twins(group, first, member) }
}

// Whether each holding has its shares and votes, and comes from the card of its holder.
spec fn Card.has_holdings(self, group: Group, above: [Card]) -> Bool {
  first = @members.first() else return false
  company = group.companies.get(first) else return false
  @holdings.size == company.holdings.size and every at, drawn in @holdings {
    listed = company.holdings[at]
    drawn.shares == listed.shares
      and drawn.votes == listed.votes
      and drawn.holder < above.size
      and above[drawn.holder].members.first() == listed.holder
  }
}

// All that the hotels of a stack have to have in common.
type Likeness { note: Text, holdings: List<Holding>, threshold: Fraction? }

fn Likeness.new(company: Company) -> Likeness {
  Likeness { note: company.note, holdings: company.holdings, threshold: company.threshold }
}

// For each company, returns the first one of its stack, which is itself if it stands alone.
fn first_twins(group: Group) -> List<Size> {
  claim result.size == group.companies.size
  claim every at, first in result {
    first == at or (first < at and result[first] == first and are_twins(group, first, at))
  }

  claim every at, first in result {
    every earlier in 0..at {
      if are_twins(group, earlier, at) { first != at }
    }
  }

  holders = holders_in(group)
  var firsts = List<Size>(), first_like = Map<Likeness, Size>()
  for at, company in group.companies {
    invariant firsts.size == at
    invariant every key, first in first_like {
      first < at
        and firsts[first] == first
        and is_lone_hotel(group, first)
        and key == Likeness(group.companies[first])
    }

    invariant every earlier in 0..at {
      if are_twins(group, earlier, earlier) { first_like.has(Likeness(group.companies[earlier])) }
    }

    is_subsidiary = at != group.parent and not company.holdings.is_empty()
    if company.is_hotel and is_subsidiary and not holders.has(at) {
      firsts.push(first_like.get_or_insert(Likeness(company), at))
    } else {
      firsts.push(at)
    }
  }

  firsts
}

fn holders_in(group: Group) -> Set<Size> {
  claim every company in group.companies {
    every holding in company.holdings { result.has(holding.holder) }
  }

  claim every holder in result {
    any company in group.companies { company.holdings.any(holding => holding.holder == holder) }
  }

  var holders = Set<Size>()
  for company in group.companies {
    for holding in company.holdings { holders.add(holding.holder) }
  }

  holders
}

// Whether both are single-hotel subsidiaries, and differ in nothing but their names.
spec fn are_twins(group: Group, first: Int, second: Int) -> Bool {
  is_lone_hotel(group, first)
    and is_lone_hotel(group, second)
    and not group.companies[first].holdings.is_empty()
    and group.companies[first].note == group.companies[second].note
    and group.companies[first].holdings == group.companies[second].holdings
    and group.companies[first].threshold == group.companies[second].threshold
}

spec fn is_lone_hotel(group: Group, at: Int) -> Bool {
  company = group.companies.get(at) else return false
  company.is_hotel and at != group.parent and every other in group.companies {
    every holding in other.holdings { holding.holder != at }
  }
}

// A stack shows its first company's figures, threshold and shading, which are right for the rest.
pub proof fn stack_hides_no_figure(assessment: Assessment, card: Card, member: Size) {
  require card.has_only_twins(assessment.group), card.members.has(member)
  require member < assessment.interests.size

  spec shown = assessment.interests[card.members[0]]
  spec hidden = assessment.interests[member]
  claim shown.stake.value().equals(hidden.stake.value())
  claim shown.votes.value().equals(hidden.votes.value())
  claim assessment.standing(card.members[0]) == assessment.standing(member)
  claim assessment.own_threshold(card.members[0]) == assessment.own_threshold(member)

  first = card.members[0]
  holdings = assessment.group.companies[first].holdings
  interest.only_holders_matter(holdings, assessment.interests, first)
  interest.only_holders_matter(holdings, assessment.interests, member)
}
