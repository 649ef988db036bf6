// Draws part of a chart on a sheet of A3 paper.
part of chart

const sheet_width = 1650
const sheet_height = 1170

// More boxes than this would cover the paper, even with nothing between them.
pub const most_boxes = sheet_width * sheet_height / faces.least_area

// What every sheet of a set shares. `all_faces` has a face for each card of the whole chart, so a
// box has the same figures and stack number wherever it's drawn.
pub type Paper { title: Text, heading: Page, key: Legend, all_faces: List<Face> }

pub fn Paper.new(assessment: Assessment, given_title: Text?, cards: [Card]) -> Paper {
  title = title_of(assessment, given_title)
  heading = Page.new(assessment, title, sheet_width - 2 * margin)
  all_faces = faces.for_cards(cards, assessment)
  Paper { title, key: legend.for_sheets(assessment, all_faces, heading.width), heading, all_faces }
}

pub fn Paper.fits(self, sheet: [Appearance]) -> Bool {
  // Most sheets that don't fit can be ruled out without the search that a layout takes.
  least = layout.least_size(shapes(sheet.map(box => box.card), sheet.map(box => @face(box))))
  if least.width > @heading.width or least.height > sheet_height - @heading.y - @key.size.height {
    return false
  }

  size = @page(sheet, "").size()
  size.width <= sheet_width and size.height <= sheet_height
}

// A sheet is never smaller than the paper, so that a set prints at one scale.
pub fn Paper.svg(self, sheet: [Appearance], number: Int, count: Int) -> Text {
  var page = @page(sheet, "Sheet {number} of {count}")
  page.y = max(page.y, sheet_height - margin)
  page.document(@title).xml()
}

fn Paper.page(self, sheet: [Appearance], numbering: Str) -> Page {
  cards = sheet.map(box => box.card)
  shown = sheet.map(box => @face(box))
  placed = layout.lay_out(shapes(cards, shown))
  var page = Page { ..@heading, width: max(@heading.width, placed.size.width) }

  // The number goes in the gap below the heading, so that a chart that just fits isn't cut for it.
  page.parts.push(Style.heading.draw(numbering, margin, page.y, faces.ink))
  page.add_body(diagram(cards, shown, placed), placed.size, @key.with_stack_lists(shown))
  page
}

fn Paper.face(self, box: Appearance) -> Face {
  @all_faces[box.origin].with_reference(box.role.reference())
}
