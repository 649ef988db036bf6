// Finds the small charts that a sheet is part of. A sheet that's too large when it's laid out by
// itself may still fit with its boxes placed as they are in one of these.
import ./chart
import ./sheets { Deck }

// Each guide is a rising list of cards, which has all those that are `drawn` and every holder of
// its own. The first adds only holders. The others are what `--branch` shows for a card that's
// drawn.
pub fn for_sheet(deck: Deck, drawn: [Size]) -> List<List<Size>> {
  var guides = List<List<Size>>()
  if with_holders(deck, drawn) is some(guide) { guides.push(guide) }
  for head in drawn {
    guide = branch_of(deck, head) else continue
    if drawn.all(card => guide.has(card)) { guides.push_unique(guide) }
  }

  guides
}

fn branch_of(deck: Deck, head: Size) -> List<Size>? {
  with_holders(deck, [deck.parent] + try reached([head], at => deck.held[at]))
}

fn with_holders(deck: Deck, cards: [Size]) -> List<Size>? {
  reached(cards, at => deck.cards[at].holders())
}

// Gives up once there are more cards than any sheet could take.
fn reached(starts: [Size], next: fn(Size) -> List<Size>) -> List<Size>? {
  var found = Set<Size>(), pending = copy starts
  while pending.pop() is some(at) {
    if found.add(at) { pending.append(next(at)) }
    if found.size > chart.most_boxes { return none }
  }

  found.keys().sorted()
}
