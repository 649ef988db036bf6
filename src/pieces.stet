// Divides a chart into the largest families that fit on a sheet, and the single cards above them.
//
// A card's family is itself, and the families of the cards whose main holder it is. That's less
// than its branch, which also has every holder of these, and each venture that they have any part
// of.
import ./sheets { Deck }
import ./stacks { Card }

// Cards that should share a home. They hang from `holder`, which isn't one of them.
pub data Piece { holder: Size?, cards: List<Size> }

// A follower is in no piece, since it has to share the home of something that it holds.
pub fn is_follower(deck: Deck, at: Size) -> Bool {
  at != deck.parent and deck.cards[at].holdings.is_empty() and not deck.held[at].is_empty()
}

// The parent begins the first piece. A family that's cut has all its pieces in a row, apart from
// its head, which stays with its siblings.
pub fn divide(deck: Deck, is_outsider: [Bool], fits: fn([Size]) -> Bool) -> List<Piece> {
  var children = List.filled(deck.cards.size, List<Size>()), other_heads = List<Size>()
  for at, card in deck.cards {
    if at == deck.parent { continue }
    if main_holder(card, is_outsider) is some(holder) {
      children[holder].push(at)
    } else {
      other_heads.push(at)
    }
  }

  var found = List<Piece>()
  var pending: List<(Size?, List<Size>)> = [(none, other_heads), (none, [deck.parent])]
  while pending.pop() is some((holder, heads)) {
    var too_large = List<Size>()
    for head in heads {
      var cards = family_of(head, children)
      if cards.size > 1 and not fits(cards) {
        cards = [head]
        too_large.push(head)
      }

      if not is_follower(deck, head) {
        found.push(Piece { holder, cards })
      } else if cards.size > 1 {
        found.push(Piece { holder: head, cards: cards[1..] })
      }
    }

    for head in reverse too_large { pending.push((head, children[head])) }
  }

  found
}

// The holder whose family a card belongs to.
fn main_holder(card: Card, is_outsider: [Bool]) -> Size? {
  ours = card.holdings.filter(holding => not is_outsider[holding.holder])
  candidates = if ours.is_empty() { card.holdings } else { ours }
  var largest = try candidates.first()
  for holding in candidates {
    if holding.shares.exceeds(largest.shares) { largest = holding }
  }

  largest.holder
}

fn family_of(head: Size, children: [List<Size>]) -> List<Size> {
  var cards = List<Size>(), pending: List<Size> = [head]
  while pending.pop() is some(at) {
    cards.push(at)
    pending.append(children[at].reversed())
  }

  cards
}
