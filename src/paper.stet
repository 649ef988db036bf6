// Draws part of a chart on a sheet of A3 paper.
//
// A sheet is first laid out unguided, as a chart of its own. That has its repeated holders in the
// top row, where they may need more width than in their own rows. So if it's too large, it's tried
// with the places that its boxes have in a guide, where it's no wider than that guide.
import ./chart { Page, margin }
import ./faces { Face }
import ./guides
import ./interest { Assessment }
import ./layout { Layout, Shape }
import ./legend { Legend }
import ./lettering { Style }
import ./sheets { Appearance, Deck }

const sheet_width = 1650
const sheet_height = 1170

// More boxes than this would cover the paper, even with nothing between them.
pub const most_boxes = sheet_width * sheet_height / faces.least_area

// What every sheet of a set shares. `all_faces` has a face for each card of the deck, so a box has
// the same figures and stack number wherever it's drawn.
pub type Paper { deck: read Deck, title: Text, heading: Page, key: Legend, all_faces: List<Face> }

pub fn Paper.new(assessment: Assessment, given_title: Text?, deck: Deck) -> Paper {
  title = chart.title_of(assessment, given_title)
  heading = Page.new(assessment, title, sheet_width - 2 * margin)
  all_faces = faces.for_cards(deck.cards, assessment)
  key = legend.for_sheets(assessment, all_faces, heading.width)
  Paper { deck, title, heading, key, all_faces }
}

// Whether `svg` gives an A3 sheet.
pub fn Paper.fits(self, sheet: [Appearance]) -> Bool { @try_both_ways(sheet, "") is :on_a3(_) }

// Whether the sheet fits with no need of a guide. This is quicker than `fits` to say no.
pub fn Paper.fits_unguided(self, sheet: [Appearance]) -> Bool {
  @try_unguided(sheet, "") is :on_a3(_)
}

// A sheet is never smaller than the paper, so that a set prints at one scale.
pub fn Paper.svg(self, sheet: [Appearance], number: Int, count: Int) -> Text {
  numbering = "Sheet {number} of {count}"
  var page = match @try_both_ways(sheet, numbering) {
    :on_a3(drawn) | :too_large(drawn) => drawn
    :ruled_out => @draw(sheet, layout.lay_out(@shapes(sheet)), numbering)
  }

  page.y = max(page.y, sheet_height - margin)
  page.document(@title).xml()
}

// How a try at fitting a sheet ended. One that's ruled out is too large as well, but wasn't drawn.
type Outcome = on_a3(Page) | too_large(Page) | ruled_out

// A sheet that no guide can fit on A3 stays unguided.
fn Paper.try_both_ways(self, sheet: [Appearance], numbering: Str) -> Outcome {
  unguided = @try_unguided(sheet, numbering)
  if unguided is :on_a3(_) { return unguided }
  if @try_guides(sheet, numbering) is some(page) { :on_a3(page) } else { unguided }
}

fn Paper.try_unguided(self, sheet: [Appearance], numbering: Str) -> Outcome {
  shapes = @shapes(sheet)
  if @rules_out(shapes, @key.size.height) { return :ruled_out }
  page = @draw(sheet, layout.lay_out(shapes), numbering)
  if is_a3(page) { :on_a3(page) } else { :too_large(page) }
}

// Returns the page from the first guide that fits the sheet on A3.
fn Paper.try_guides(self, sheet: [Appearance], numbering: Str) -> Page? {
  drawn = sheet.map(box => box.origin)
  for cards in guides.for_sheet(@deck, drawn, most_boxes) {
    guide = cards.map(at => @shape_among(cards, at))

    // The branch's own key may be shorter than this one.
    if @rules_out(guide, key_height: 0) { continue }
    placed = layout.lay_out_as_in(guide, @shapes(sheet), drawn.map(at => place_in(cards, at)))
    page = @draw(sheet, placed, numbering)
    if is_a3(page) { return page }
  }

  none
}

// Most charts that don't fit can be ruled out without the search that a layout takes.
fn Paper.rules_out(self, shapes: [Shape], key_height: Int) -> Bool {
  least = layout.least_size(shapes)
  least.width > @heading.width or least.height > sheet_height - @heading.y - key_height
}

fn is_a3(page: Page) -> Bool {
  page.size().width <= sheet_width and page.size().height <= sheet_height
}

fn Paper.shape_among(self, cards: [Size], at: Size) -> Shape {
  in_deck = chart.shape(@deck.cards[at], @all_faces[at])
  Shape { ..in_deck, owners: in_deck.owners.map(owner => place_in(cards, owner)) }
}

fn place_in(guide: [Size], card: Size) -> Size {
  guide.find(card) else panic("a guide has the sheet's cards, and every holder")
}

fn Paper.shapes(self, sheet: [Appearance]) -> List<Shape> {
  sheet.map(box => chart.shape(box.card, @face(box)))
}

// Puts the boxes where they were placed, on a page that's as large as they need.
fn Paper.draw(self, sheet: [Appearance], placed: Layout, numbering: Str) -> Page {
  cards = sheet.map(box => box.card)
  shown = sheet.map(box => @face(box))
  var page = Page { ..@heading, width: max(@heading.width, placed.size.width) }

  // The number goes in the gap below the heading, so that a chart that just fits isn't cut for it.
  page.parts.push(Style.heading.draw(numbering, margin, page.y, faces.ink))
  page.add_body(chart.diagram(cards, shown, placed), placed.size, @key.with_stack_lists(shown))
  page
}

fn Paper.face(self, box: Appearance) -> Face {
  @all_faces[box.origin].with_reference(box.role.reference())
}
