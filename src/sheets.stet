// Given each card's home sheet, works out what's on a sheet and where it sends the reader.
import ./group { Holding }
import ./stacks { Card }

// The cards of a whole chart. `held` has, for each one, the positions of those that it holds.
pub type Deck { pub readonly cards: List<Card>, pub readonly held: List<List<Size>> }

pub fn Deck.new(take cards: List<Card>) -> Deck {
  var held = List.filled(cards.size, List<Size>())
  for at, card in cards {
    for holding in card.holdings { held[holding.holder].push(at) }
  }

  Deck { cards, held }
}

// Sheets are numbered from 1.
pub type Role = home(continued_on: List<Int>) | repeat(home_sheet: Int)

// A card as one sheet shows it. `origin` is its position in the deck. In `card`, a holder is a
// position on the sheet.
pub data Appearance { origin: Size, card: Card, role: Role }

// Returns what's on the sheet with this number, in the deck's order. `homes` has each card's sheet.
pub fn Deck.sheet(self, homes: [Int], number: Int) -> List<Appearance> {
  require homes.size == @cards.size

  origins = @drawn_on(homes, number)
  origins.map(origin => @appearance(origin, origins, homes, number))
}

// Returns the cards that are at home on a sheet, and their holders.
fn Deck.drawn_on(self, homes: [Int], number: Int) -> List<Size> {
  List<Size>
    .filled_by(homes.size, at => at)
    .filter(at => homes[at] == number or @held[at].any(lower => homes[lower] == number))
}

fn Deck.appearance(self, origin: Size, origins: [Size], homes: [Int], number: Int) -> Appearance {
  card = @cards[origin]
  if homes[origin] != number {
    return Appearance { origin, card: Card { ..card, holdings: [] }, role: :repeat(homes[origin]) }
  }

  holdings = card.holdings.map(holding => Holding {
    ..holding,
    holder: origins.find(holding.holder) else panic("a card's holders are on its home sheet"),
  })

  Appearance { origin, card: Card { ..card, holdings }, role: :home(@continued_on(origin, homes)) }
}

fn Deck.continued_on(self, origin: Size, homes: [Int]) -> List<Int> {
  var numbers = List<Int>()
  for lower in @held[origin] {
    if homes[lower] != homes[origin] { numbers.push_unique(homes[lower]) }
  }

  numbers.sorted()
}

// What a box says about other sheets, which may be nothing.
pub fn Role.reference(self) -> Text {
  match self {
    :repeat(number) => "See sheet {number}"
    :home([]) => ""
    :home([number]) => "Continued on sheet {number}"
    :home(numbers) => "Continued on sheets {ranges(numbers).join(", ")}"
  }
}

fn ranges(rising: [Int]) -> List<Text> {
  var runs = List<(Int, Int)>()
  for number in rising {
    if runs.last()?.1 == number - 1 {
      runs[runs.size - 1].1 = number
    } else {
      runs.push((number, number))
    }
  }

  runs.map(((first, last)) => if first == last { "{first}" } else { "{first}-{last}" })
}

// Returns each company's home sheet, in the group's order.
pub fn company_homes(cards: [Card], homes: [Int], company_count: Size) -> List<Int> {
  var found = List.filled(company_count, 0)
  for at, card in cards {
    for member in card.members { found[member] = homes[at] }
  }

  found
}
