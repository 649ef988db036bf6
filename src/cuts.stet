// Chooses each card's home sheet. Only a layout can tell what fits, so this tries sheets out.
import ./interest { Assessment }
import ./layers
import ./paper { Paper, most_boxes }
import ./pieces { Piece }
import ./sheets { Appearance, Deck }

// Returns the number of each card's sheet.
pub fn choose_homes(assessment: Assessment, deck: Deck, paper: Paper) -> List<Int> {
  all = List<Size>.filled_by(deck.cards.size, at => at)
  followers = all.filter(at => pieces.is_follower(deck, at))
  first_peers = layers.first_peers(deck.cards.map(card => card.holders()))
  cutter = Cutter { deck, paper, followers, first_peers }
  if cutter.can_share_sheet(all) { return cutter.homes([all]) }

  is_outsider = deck.cards.map(card => assessment.standing(card.members[0]) is :outside)
  var drafts = List<Draft>()
  for piece in pieces.divide(deck, is_outsider, family => cutter.can_stay_whole(family)) {
    cutter.place(piece, edit drafts)
  }

  cutter.settled_homes(drafts.map(draft => draft.load))
}

type Cutter { deck: read Deck, paper: read Paper, followers: List<Size>, first_peers: List<Size> }

// The cards that are at home on one sheet, piece by piece.
type Load { pieces: List<List<Size>> }

fn Load.cards(self) -> List<Size> { @pieces.flat_map(cards => cards) }

// Splits between pieces if there are several, and otherwise takes the head off the family.
fn Load.split(self) -> List<Load> {
  if @pieces is [cards] {
    return [Load { pieces: [copy cards[..1]] }, Load { pieces: [copy cards[1..]] }]
  }

  half = @pieces.size.ceil_div(2)
  [Load { pieces: @pieces[..half] }, Load { pieces: @pieces[half..] }]
}

// A sheet that's being filled. `drawn` has its pieces' cards and their holders. Once a piece hasn't
// fitted, only those with fewer boxes than `too_many` are tried, which keeps the trials few.
type Draft { load: Load = Load { pieces: [] }, drawn: Set<Size> = Set(), too_many: Int? = none }

fn Cutter.place(self, piece: Piece, edit drafts: List<Draft>) {
  drawn = @trial(piece.cards).map(box => box.origin)
  at = @find_room(piece, drawn.size, edit drafts) else drafts.size
  drafts.grow_to(at + 1, Draft {})
  drafts[at].load.pieces.push(piece.cards)
  drafts[at].drawn.extend(drawn)
}

// Tries the sheets that show the piece's holder or a card of its own, and then the last one.
// Filling the gaps on other sheets would scatter a family through the set.
fn Cutter.find_room(self, piece: Piece, box_count: Int, edit drafts: [Draft]) -> Size? {
  last = drafts.size - 1
  for at, edit draft in drafts {
    if draft.too_many is some(limit) and box_count >= limit { continue }
    has_holder = piece.holder is some(holder) and draft.drawn.has(holder)
    has_own_card = piece.cards.any(card => draft.drawn.has(card))
    if not (has_holder or has_own_card or at == last) { continue }
    if @can_share_sheet(draft.load.cards() + copy piece.cards) { return at }

    // A card that's too large for any sheet says nothing about the room on this one.
    if piece.cards.size > 1 or @can_share_sheet(piece.cards) { draft.too_many = box_count }
  }

  none
}

// A trial has one line for each reference, but the real numbers may need more. So this splits any
// sheet that they overfill, which changes the numbers again. A single card gets a larger sheet.
fn Cutter.settled_homes(self, take loads: List<Load>) -> List<Int> {
  loop {
    homes = @homes(loads.map(load => load.cards()))
    var next = List<Load>()
    for at, load in loads {
      if load.cards().size == 1 or @paper.fits(@deck.sheet(homes, at + 1)) {
        next.push(load)
      } else {
        next.append(load.split())
      }
    }

    if next.size == loads.size { return homes }
    loads = next
  }
}

// Whether to put these cards on one sheet. This is asked often, so it doesn't search for a guide.
fn Cutter.can_share_sheet(self, cards: [Size]) -> Bool {
  if cards.size > most_boxes { return false }
  sheet = @trial(cards)
  @keeps_listed_order(sheet) and @paper.fits_unguided(sheet)
}

// Whether a family fits on a sheet of its own. Avoiding a cut is worth the search for a guide.
fn Cutter.can_stay_whole(self, family: [Size]) -> Bool {
  family.size <= most_boxes and @paper.fits(@trial(family))
}

// A repeated card hangs from nothing, so the layout can't keep its place among peers that do.
fn Cutter.keeps_listed_order(self, sheet: [Appearance]) -> Bool {
  repeated =
    Set.of(sheet.filter(box => box.role is :repeat(_)).map(box => @first_peers[box.origin]))
  sheet.all(box => box.card.holdings.is_empty() or not repeated.has(@first_peers[box.origin]))
}

// The sheet that has these cards at home, if all the others shared a second one.
fn Cutter.trial(self, cards: [Size]) -> List<Appearance> { @deck.sheet(@homes([copy cards]), 1) }

// Numbers the sheets, and puts any card that's on none of them on one more. A follower's home is
// the first sheet that it's drawn on.
fn Cutter.homes(self, cards_by_sheet: [List<Size>]) -> List<Int> {
  var homes = List.filled(@deck.cards.size, cards_by_sheet.size + 1)
  for at, cards in cards_by_sheet {
    for card in cards { homes[card] = at + 1 }
  }

  for card in @followers {
    homes[card] = @deck.held[card].map(lower => homes[lower]).min() else panic("it holds something")
  }

  homes
}
