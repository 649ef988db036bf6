// Folds identical single-hotel subsidiaries into stacks, to get the boxes that the chart draws.
import ./group { Group, Holding }

// One box of the chart. `members` are positions in the group, and a stack has more than one.
// In `holdings`, a holder is a position among the cards.
pub data Card { members: List<Size>, holdings: List<Holding> }

// As in the group, a card's holders come before it.
pub fn fold(group: Group) -> List<Card> {
  var cards = List<Card>(), card_of = List<Size>()
  for at, first in first_twins(group) {
    if first == at {
      card_of.push(cards.size)
      holdings = group.companies[at].holdings.map(holding => Holding {
        ..holding,
        holder: card_of[holding.holder],
      })

      cards.push(Card { members: [at], holdings })
    } else {
      card_of.push(card_of[first])
      cards[card_of[first]].members.push(at)
    }
  }

  cards
}

// For each company, returns the first one of its stack, which is itself if it stands alone.
fn first_twins(group: Group) -> List<Size> {
  claim result.size == group.companies.size
  claim every at, first in result {
    first == at or (first < at and may_share_box(group, first, at))
  }

  holders = holders_in(group)
  var firsts = List<Size>(), first_like = Map<(Text, List<Holding>), Size>()
  for at, company in group.companies {
    invariant every key, first in first_like {
      first < at
        and is_lone_hotel(group, first)
        and key == (group.companies[first].note, group.companies[first].holdings)
    }

    is_subsidiary = at != group.parent and not company.holdings.is_empty()
    if company.is_hotel and is_subsidiary and not holders.has(at) {
      firsts.push(first_like.get_or_insert((company.note, company.holdings), at))
    } else {
      firsts.push(at)
    }
  }

  firsts
}

fn holders_in(group: Group) -> Set<Size> {
  claim every company in group.companies {
    every holding in company.holdings { result.has(holding.holder) }
  }

  var holders = Set<Size>()
  for company in group.companies {
    for holding in company.holdings { holders.add(holding.holder) }
  }

  holders
}

// Whether one box can stand for both companies, and hide nothing but a name.
spec fn may_share_box(group: Group, first: Int, second: Int) -> Bool {
  is_lone_hotel(group, first)
    and is_lone_hotel(group, second)
    and group.companies[first].note == group.companies[second].note
    and group.companies[first].holdings == group.companies[second].holdings
}

spec fn is_lone_hotel(group: Group, at: Int) -> Bool {
  company = group.companies.get(at) else return false
  company.is_hotel and at != group.parent and every other in group.companies {
    every holding in other.holdings { holding.holder != at }
  }
}
