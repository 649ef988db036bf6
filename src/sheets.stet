// Given each card's home sheet, works out what's on a sheet and where it sends the reader.
import ./group { Holding, are_same_holdings }
import ./stacks { Card }

// The cards of a whole chart. `held` has, for each one, the positions of those that it holds.
// `parent` is the position of the parent's card.
pub type Deck {
  pub readonly cards: List<Card>,
  pub readonly held: List<List<Size>>,
  pub readonly parent: Size,
}
  claim @held.size == @cards.size
  claim every upper, lowers in @held { lowers.all(lower => holds(@cards, upper, lower)) }
  claim every upper, lowers in @held {
    every lower in 0..@cards.size {
      if holds(@cards, upper, lower) { lowers.has(lower) }
    }
  }

spec fn holds(cards: [Card], upper: Int, lower: Int) -> Bool {
  cards.get(lower) is some(card) and card.holdings.any(holding => holding.holder == upper)
}

// Whether any holding of `upper` is in a card that's at home on this sheet.
spec fn holds_on(cards: [Card], homes: [Int], upper: Int, number: Int) -> Bool {
  any lower, home in homes { home == number and holds(cards, upper, lower) }
}

pub fn Deck.new(take cards: List<Card>, parent_company: Size) -> Deck {
  claim result.cards == old cards

  var held = List.filled(cards.size, List<Size>())
  for at, card in cards {
    for holding in card.holdings { held[holding.holder].push(at) }
  }

  parent = cards.find_where(card => card.members.has(parent_company))
    else panic("every company has a card")
  Deck { cards, held, parent }
}

// Sheets are numbered from 1.
pub type Role = home(continued_on: List<Int>) | repeat(home_sheet: Int)

// A card as one sheet shows it. `origin` is its position in the deck. In `card`, a holder is a
// position on the sheet.
pub data Appearance { origin: Size, card: Card, role: Role }

// `index` has each company's home, in the group's order.
pub data SheetSet { sheets: List<List<Appearance>>, index: List<Int> }

// `homes` has each card's sheet. The claims hold wherever the cuts were made.
pub fn Deck.deal(self, homes: [Int], company_count: Size) -> SheetSet {
  require homes.size == @cards.size, homes.all(home => home >= 1)
  proved require every company in 0..company_count { stacks.times_drawn(@cards, company) == 1 }
  claim every home in homes { home <= result.sheets.size }
  claim every at, sheet in result.sheets { is_right_sheet(sheet, @cards, homes, at + 1) }

  // Nobody who follows the index or a "See sheet" looks in vain.
  claim result.index.size == company_count
  claim every company, number in result.index { is_at_home(result.sheets[number - 1], company) }
  claim every sheet in result.sheets {
    every box in sheet {
      if box.role is :repeat(number) {
        every company in box.card.members { is_at_home(result.sheets[number - 1], company) }
      }
    }
  }

  sheets = List.filled_by(homes.max() else 0, at => @sheet(homes, at + 1))
  prove every at, home in homes {
    every company in @cards[at].members { is_at_home(sheets[home - 1], company) }
  } by {
    card_is_at_home(sheets[home - 1], @cards, homes, at)
  }

  SheetSet { sheets, index: company_homes(@cards, homes, company_count) }
}

spec fn is_at_home(sheet: [Appearance], company: Int) -> Bool {
  any box in sheet {
    box.role is :home(_) and box.card.members.any(member => member == company)
  }
}

proof fn card_is_at_home(sheet: [Appearance], cards: [Card], homes: [Int], at: Size) {
  require at < homes.size, at < cards.size, is_right_sheet(sheet, cards, homes, homes[at])
  claim every company in cards[at].members { is_at_home(sheet, company) }
}

// Returns what's on the sheet with this number, in the deck's order.
pub fn Deck.sheet(self, homes: [Int], number: Int) -> List<Appearance> {
  require homes.size == @cards.size
  claim is_right_sheet(result, @cards, homes, number)

  origins = @drawn_on(homes, number)
  origins.map(origin => @appearance(origin, origins, homes, number))
}

// Whether the sheet has each card that's at home there, and each of their holders, just once.
spec fn is_right_sheet(sheet: [Appearance], cards: [Card], homes: [Int], number: Int) -> Bool {
  origins = sheet.map(box => box.origin)
  are_right_cards(origins, cards, homes, number)
    and every box in sheet { box.is_right(origins, cards, homes, number) }
}

spec fn are_right_cards(origins: [Size], cards: [Card], homes: [Int], number: Int) -> Bool {
  origins.all_distinct(origin => origin) and every at, home in homes {
    origins.has(at) == (home == number or holds_on(cards, homes, at, number))
  }
}

// At home, a card has all its holdings, and names just the other sheets where it holds something.
// Anywhere else it has none, and names its home.
spec fn Appearance.is_right(
  self,
  origins: [Size],
  cards: [Card],
  homes: [Int],
  number: Int,
) -> Bool {
  original = cards.get(@origin) else return false
  home = homes.get(@origin) else return false
  @card.members == original.members and match @role {
    :repeat(home_sheet) => home != number and home_sheet == home and @card.holdings.is_empty()
    :home(others) => home == number
      and are_same_holdings(@card.holdings, original.holdings, origins)
      and are_other_sheets(others, cards, homes, @origin)
  }
}

spec fn are_other_sheets(numbers: [Int], cards: [Card], homes: [Int], upper: Int) -> Bool {
  every number: Int {
    numbers.has(number) == (homes.get(upper) != number and holds_on(cards, homes, upper, number))
  }
}

// Returns the cards that are at home on a sheet, and their holders.
fn Deck.drawn_on(self, homes: [Int], number: Int) -> List<Size> {
  require homes.size == @cards.size
  claim are_right_cards(result, @cards, homes, number)

  List<Size>
    .filled_by(homes.size, at => at)
    .filter(at => homes[at] == number or @held[at].any(lower => homes[lower] == number))
}

fn Deck.appearance(self, origin: Size, origins: [Size], homes: [Int], number: Int) -> Appearance {
  claim result.origin == origin, result.is_right(origins, @cards, homes, number)

  card = @cards[origin]
  if homes[origin] != number {
    return Appearance { origin, card: Card { ..card, holdings: [] }, role: :repeat(homes[origin]) }
  }

  holdings = card.holdings.map(holding => Holding {
    ..holding,
    holder: origins.find(holding.holder) else panic("a card's holders are on its home sheet"),
  })

  Appearance { origin, card: Card { ..card, holdings }, role: :home(@continued_on(origin, homes)) }
}

fn Deck.continued_on(self, origin: Size, homes: [Int]) -> List<Int> {
  claim are_other_sheets(result, @cards, homes, origin)

  var numbers = List<Int>()
  for done, lower in @held[origin] {
    invariant every number: Int {
      numbers.has(number)
        == (homes.get(origin) != number
          and @held[origin][..done].any(each => homes.get(each) == number))
    }

    if homes[lower] != homes[origin] { numbers.push_unique(homes[lower]) }
  }

  numbers.sorted()
}

// What a box says about other sheets, which may be nothing.
pub fn Role.reference(self) -> Text {
  match self {
    :repeat(number) => "See sheet {number}"
    :home([]) => ""
    :home([number]) => "Continued on sheet {number}"
    :home(numbers) => "Continued on sheets {ranges(numbers).join(", ")}"
  }
}

fn ranges(rising: [Int]) -> List<Text> {
  var runs = List<(Int, Int)>()
  for number in rising {
    if runs.last()?.1 == number - 1 {
      runs[runs.size - 1].1 = number
    } else {
      runs.push((number, number))
    }
  }

  runs.map(((first, last)) => if first == last { "{first}" } else { "{first}-{last}" })
}

// Returns each company's home sheet, in the group's order.
fn company_homes(cards: [Card], homes: [Int], company_count: Size) -> List<Int> {
  proved require every company in 0..company_count { stacks.times_drawn(cards, company) == 1 }
  claim result.size == company_count
  claim every company, home in result {
    any at, card in cards { card.members.has(company) and homes.get(at) == home }
  }

  var found = List.filled(company_count, 0)
  for at, card in cards {
    invariant every company, home in found {
      stacks.times_drawn(cards[..at], company) == 0 or any earlier in 0..at {
        cards[earlier].members.has(company) and homes.get(earlier) == home
      }
    }

    for member in card.members { found[member] = homes[at] }
  }

  found
}
