// Draws part of a chart on a sheet of A3 paper.
import ./chart { Page, margin }
import ./faces { Face }
import ./guides
import ./interest { Assessment }
import ./layout { Layout, Shape }
import ./legend { Legend }
import ./lettering { Style }
import ./sheets { Appearance, Deck }

const sheet_width = 1650
const sheet_height = 1170

// More boxes than this would cover the paper, even with nothing between them.
pub const most_boxes = sheet_width * sheet_height / faces.least_area

// What every sheet of a set shares. `all_faces` has a face for each card of the deck, so a box has
// the same figures and stack number wherever it's drawn.
pub type Paper { deck: read Deck, title: Text, heading: Page, key: Legend, all_faces: List<Face> }

pub fn Paper.new(assessment: Assessment, given_title: Text?, deck: Deck) -> Paper {
  title = chart.title_of(assessment, given_title)
  heading = Page.new(assessment, title, sheet_width - 2 * margin)
  all_faces = faces.for_cards(deck.cards, assessment)
  key = legend.for_sheets(assessment, all_faces, heading.width)
  Paper { deck, title, heading, key, all_faces }
}

// Whether the sheet fits when it's laid out by itself.
pub fn Paper.fits(self, sheet: [Appearance]) -> Bool {
  @may_fit(@shapes(sheet), @key.size.height) and is_a3(@page(sheet, ""))
}

// Whether `svg` gives an A3 sheet. This takes longer than `fits` to say no.
pub fn Paper.fits_somehow(self, sheet: [Appearance]) -> Bool {
  @fits(sheet) or @guided_page(sheet, "") is not none
}

// Most charts that don't fit can be ruled out without the search that a layout takes.
fn Paper.may_fit(self, boxes: [Shape], key_height: Int) -> Bool {
  least = layout.least_size(boxes)
  least.width <= @heading.width and least.height <= sheet_height - @heading.y - key_height
}

// A sheet is never smaller than the paper, so that a set prints at one scale.
pub fn Paper.svg(self, sheet: [Appearance], number: Int, count: Int) -> Text {
  numbering = "Sheet {number} of {count}"
  var page = @page(sheet, numbering)
  if not is_a3(page) and @guided_page(sheet, numbering) is some(guided) { page = guided }
  page.y = max(page.y, sheet_height - margin)
  page.document(@title).xml()
}

fn is_a3(page: Page) -> Bool {
  page.size().width <= sheet_width and page.size().height <= sheet_height
}

fn Paper.page(self, sheet: [Appearance], numbering: Str) -> Page {
  @page_with(layout.lay_out(@shapes(sheet)), sheet, numbering)
}

// By itself, a sheet has its repeated holders in the top row, where they may need more width than
// in their own rows. With the places that they have in a branch's chart, it's no wider than that.
fn Paper.guided_page(self, sheet: [Appearance], numbering: Str) -> Page? {
  drawn = sheet.map(box => box.origin)
  for cards in guides.for_sheet(@deck, drawn, most_boxes) {
    guide = cards.map(at => @shape_among(cards, at))

    // The branch's own key may be shorter than this one.
    if not @may_fit(guide, key_height: 0) { continue }
    placed = layout.lay_out_as_in(guide, @shapes(sheet), drawn.map(at => place_in(cards, at)))
    page = @page_with(placed, sheet, numbering)
    if is_a3(page) { return page }
  }

  none
}

fn Paper.shape_among(self, cards: [Size], at: Size) -> Shape {
  in_deck = chart.shape(@deck.cards[at], @all_faces[at])
  Shape { ..in_deck, owners: in_deck.owners.map(owner => place_in(cards, owner)) }
}

fn place_in(guide: [Size], card: Size) -> Size {
  guide.find(card) else panic("a guide has the sheet's cards, and every holder")
}

fn Paper.shapes(self, sheet: [Appearance]) -> List<Shape> {
  sheet.map(box => chart.shape(box.card, @face(box)))
}

fn Paper.page_with(self, placed: Layout, sheet: [Appearance], numbering: Str) -> Page {
  cards = sheet.map(box => box.card)
  shown = sheet.map(box => @face(box))
  var page = Page { ..@heading, width: max(@heading.width, placed.size.width) }

  // The number goes in the gap below the heading, so that a chart that just fits isn't cut for it.
  page.parts.push(Style.heading.draw(numbering, margin, page.y, faces.ink))
  page.add_body(chart.diagram(cards, shown, placed), placed.size, @key.with_stack_lists(shown))
  page
}

fn Paper.face(self, box: Appearance) -> Face {
  @all_faces[box.origin].with_reference(box.role.reference())
}
