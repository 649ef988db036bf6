// Finds the small charts that a sheet is part of. A sheet that's too large when it's laid out by
// itself may still fit with its boxes placed as they are in one of these.
import ./sheets { Deck }

// Each guide is a rising list of cards, which has all those that are `drawn` and every holder of
// its own. The first adds only holders. The others are what `--branch` shows for a card that's
// drawn. Any with more than `most_cards` are left out.
pub fn for_sheet(deck: Deck, drawn: [Size], most_cards: Int) -> List<List<Size>> {
  var guides = List<List<Size>>()
  if with_holders(deck, drawn, most_cards) is some(guide) { guides.push(guide) }
  for head in drawn {
    guide = branch_of(deck, head, most_cards) else continue
    if drawn.all(card => guide.has(card)) { guides.push_unique(guide) }
  }

  guides
}

fn branch_of(deck: Deck, head: Size, most_cards: Int) -> List<Size>? {
  held = try reached([head], most_cards, at => deck.held[at])
  with_holders(deck, [deck.parent] + held, most_cards)
}

fn with_holders(deck: Deck, cards: [Size], most_cards: Int) -> List<Size>? {
  reached(cards, most_cards, at => deck.cards[at].holders())
}

// Gives up as soon as there are too many, so that a large group isn't walked for each sheet.
fn reached(starts: [Size], most_cards: Int, next: fn(Size) -> List<Size>) -> List<Size>? {
  var found = Set<Size>(), pending = copy starts
  while pending.pop() is some(at) {
    if found.add(at) { pending.append(next(at)) }
    if found.size > most_cards { return none }
  }

  found.keys().sorted()
}
