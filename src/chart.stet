// Draws the chart as an SVG document.
import markup
import ./direction
import ./faces { Face, Label }
import ./interest { Assessment }
import ./layout { Extent, Layout, Point, Rect, Shape }
import ./legend { Legend }
import ./lettering { Style }
import ./report
import ./stacks { Card }

pub const margin = 36
const least_width = 720
const corner_radius = 6

// The wash is the pale area behind the controlled part of the group.
const wash = "#e6f4f1"
const wash_reach = 12

pub fn svg(assessment: Assessment, given_title: Text?) -> Text {
  cards = stacks.fold(assessment.group)
  all_faces = faces.for_cards(cards, assessment)
  placed = layout.lay_out(shapes(cards, all_faces))

  title = title_of(assessment, given_title)
  var page = Page.new(assessment, title, max(placed.size.width, least_width))
  key = legend.for_chart(assessment, all_faces, page.width)
  page.add_body(diagram(cards, all_faces, placed), placed.size, key)
  page.document(title).xml()
}

pub fn title_of(assessment: Assessment, given: Text?) -> Text {
  given else "{direction.isolated(assessment.parent_name())}: ownership and control"
}

fn shapes(cards: [Card], all_faces: [Face]) -> List<Shape> {
  List.filled_by(cards.size, at => shape(cards[at], all_faces[at]))
}

pub fn shape(card: Card, face: Face) -> Shape {
  Shape {
    size: face.size(),
    owners: card.holders(),
    labels: card.holdings.map(holding => Label(holding).size()),
    is_outsider: face.standing is :outside,
  }
}

pub fn diagram(cards: [Card], all_faces: [Face], placed: Layout) -> Html {
  var washes = List<Html>(), lines = List<Html>(), fronts = List<Html>()
  var our_frames = List<Rect>()
  for at, box in placed.boxes {
    face = all_faces[at]
    if face.standing.has_our_votes() { our_frames.push(box.frame) }
    fronts.push(face.draw(box.frame))

    for index, holding in cards[at].holdings {
      line = box.lines[index]
      is_ours = all_faces[holding.holder].standing.has_our_votes()
      if is_ours and face.standing.is_shaded() {
        washes.push(path(line.corners, wash, 2 * wash_reach))
      }

      lines.push(
        if is_ours {
          path(line.corners, faces.control_ink, 2)
        } else {
          path(line.corners, faces.gray, 1)
        }
      )
      fronts.push(Label(holding).draw(line.label))
    }
  }

  for area in wash_areas(our_frames) {
    washes.push(faces.rect(area, wash, wash, radius: wash_reach))
  }

  "<g class=\"wash\">\n{washes}</g>\n<g class=\"lines\">\n{lines}</g>\n{fronts}"
}

// Returns an area around each frame, and joins those that touch in a row.
fn wash_areas(frames: [Rect]) -> List<Rect> {
  var areas = List<Rect>()
  for frame in frames.sorted_by(frame => (frame.y, frame.x)) {
    area = Rect {
      x: frame.x - wash_reach,
      y: frame.y - wash_reach,
      width: frame.width + 2 * wash_reach,
      height: frame.height + 2 * wash_reach,
    }

    if areas.last() is some(last) and last.y == area.y and last.x + last.width >= area.x {
      areas[areas.size - 1].width = area.x + area.width - last.x
    } else {
      areas.push(area)
    }
  }

  areas
}

// The corners are rounded, which tells a line that branches from two lines that cross.
fn path(corners: [Point], color: Str, width: Int) -> Html {
  var steps = "M{coordinates(corners[0])}"
  for at in 1..corners.size - 1 {
    corner = corners[at]
    steps.add(" L{coordinates(curve_end(corner, corners[at - 1]))}")
    steps.add(" Q{coordinates(corner)} {coordinates(curve_end(corner, corners[at + 1]))}")
  }

  steps.add(" L{coordinates(corners[corners.size - 1])}")
  "<path d=\"{steps}\" fill=\"none\" stroke=\"{color}\" stroke-width=\"{width}\"/>\n"
}

fn curve_end(corner: Point, toward: Point) -> Point {
  Point {
    x: corner.x + ((toward.x - corner.x) / 2).clamp(-corner_radius, corner_radius),
    y: corner.y + ((toward.y - corner.y) / 2).clamp(-corner_radius, corner_radius),
  }
}

fn coordinates(point: Point) -> Text { "{point.x},{point.y}" }

// A page that's filled from the top. `width` leaves out the margins.
pub data Page { width: Int, y: Int = margin, parts: List<Html> = [] }

// Returns a page that has just its heading.
pub fn Page.new(assessment: Assessment, title: Str, width: Int) -> Page {
  var page = Page { width }
  page.write(:title, title, faces.ink)
  for sentence in report.preamble(assessment, name => direction.isolated(name)) {
    page.write(:body, sentence, faces.soft_ink)
  }

  page
}

fn Page.write(edit self, style: Style, text: Str, color: Str) {
  for line in style.wrap(text, @width) {
    @parts.push(style.draw(line, margin, @y, color))
    @y += style.line_height
  }
}

pub fn Page.add_body(edit self, drawing: Html, size: Extent, key: Legend) {
  @y += margin
  @add(drawing, size)
  @y += wash_reach
  @add(key.drawing(), key.size)
}

fn Page.add(edit self, drawing: Html, size: Extent) {
  x = margin + (@width - size.width) / 2
  @parts.push("<g transform=\"translate({x} {@y})\">\n{drawing}</g>\n")
  @y += size.height
}

pub fn Page.size(self) -> Extent { Extent { width: @width + 2 * margin, height: @y + margin } }

pub fn Page.document(self, title: Str) -> Html {
  Extent { width, height } = @size()
  """
    <svg xmlns="http://www.w3.org/2000/svg" width="{width}" height="{height}" viewBox="0 0 {width} {height}" font-family="{lettering.font_family}">
    <title>{title}</title>
    <rect width="{width}" height="{height}" fill="{faces.white}"/>
    {@parts}</svg>

    """
}
