// Reads a chart's SVG back, so that tests can judge what a person would see in it. What belongs
// together is worked out from where things are, and not from the order that they're written in.
import ./faces
import ./layout { Extent, Point, Rect }
import ./lettering { Style }

// A company's box or a holding's label. Only a box has `names`, and only a stack has more than one
// outline. `frame` and `fill` are those of the outline in front. `writing` is where each text is.
pub data Panel {
  names: List<Text>,
  words: Text,
  writing: List<Rect>,
  frame: Rect,
  fill: Text,
  outlines: List<Rect>,
}

pub fn Panel.is_shaded(self) -> Bool { @fill == faces.control_fill }

pub data Stroke { corners: List<Point>, color: Text, width: Int }

// A line, with the positions in `boxes` of the two that it joins, and the label that's on it.
pub data Link { holder: Size, held: Size, stroke: Stroke, label: Panel }

// The wash is made of areas, and of bands along lines. `room` is the part of the page between the
// heading and the legend, measured from the same origin as the rest.
pub data Picture {
  size: Extent,
  room: Rect,
  boxes: List<Panel>,
  links: List<Link>,
  wash_areas: List<Rect>,
  wash_bands: List<Stroke>,
  legend: Legend,
}

// `swatches` has the fill of each miniature box.
pub data Legend { lines: List<Text>, swatches: List<Text> }

pub fn read_svg(source: Str) -> Picture {
  // Later parts are painted over earlier ones, so these have to come in this order.
  (wash, after_wash) = group_at(source, `<g class="wash">`)
  (lines, after_lines) = group_at(after_wash, `<g class="lines">`)
  (fronts, some(key)) = after_lines.cut_text("<g transform") else panic("there's a legend")

  panels = contents(fronts, "g").map(inner => read_panel(inner))
  boxes = panels.filter(panel => not panel.names.is_empty())
  labels = panels.filter(panel => panel.names.is_empty())
  links = tags(lines, "path").map(tag => follow(read_stroke(tag), boxes, labels))
  expect labels.all(label => links.count(link => link.label == label) == 1)
  expect tags(wash, "rect").all(tag => attribute(tag, "fill") != faces.white)

  page = tags(source, "svg")[0]
  size = Extent { width: number(page, "width"), height: number(page, "height") }
  expect_legible(source.cut_text("<g ").0, Point { x: 0, y: 0 }, size)
  expect_legible(key, read_shifts(source)[1], size)
  Picture {
    size,
    room: read_room(source),
    boxes,
    links,
    wash_areas: tags(wash, "rect").map(tag => read_rect(tag)),
    wash_bands: tags(wash, "path").map(tag => read_stroke(tag)),
    legend: Legend {
      lines: contents(key, "text"),
      swatches: outlines_in(key).map(tag => attribute(tag, "fill")),
    },
  }
}

// The lines of the heading or the legend have to be on the page, and clear of each other.
fn expect_legible(part: Str, shift: Point, size: Extent) {
  page = Rect { x: -shift.x, y: -shift.y, width: size.width, height: size.height }
  areas = read_writing(part.replace("&#39;", "'"))
  for at, area in areas {
    expect covers(page, area) and not areas[..at].any(other => overlap(other, area))
  }
}

fn read_shifts(source: Str) -> List<Point> {
  tags(source, "g")
    .filter(tag => tag.starts_with(" transform"))
    .map(tag => copy attribute(tag, "transform").trim_prefix("translate(").trim_suffix(")"))
    .map(shift => read_point(shift.replace(" ", ",")))
}

fn read_room(source: Str) -> Rect {
  [diagram, key] = read_shifts(source) else panic("there's a diagram and a legend")

  page = tags(source, "svg")[0]
  (width, height) = (number(page, "width"), number(page, "height"))
  expect attribute(page, "viewBox") == "0 0 {width} {height}"
  expect key.y < height

  heading = read_writing(source.cut_text("<g ").0)
  top = heading.map(line => bottom(line)).max() else panic("there's a title")
  Rect { x: -diagram.x, y: top - diagram.y, width, height: key.y - top }
}

fn follow(stroke: Stroke, boxes: [Panel], labels: [Panel]) -> Link {
  (start, end) = (stroke.corners[0], stroke.corners[stroke.corners.size - 1])
  holder = boxes.find_where(box => start.y == bottom(box.frame) and spans(box.frame, start.x))
    else panic("a line starts at the bottom of a box")
  held = boxes.find_where(box => end.y == box.frame.y and spans(box.frame, end.x))
    else panic("a line ends at the top of a box")

  crossed = segments(stroke.corners)
  on_line = labels.filter(label => crossed.any(segment => overlap(label.frame, segment)))
  expect on_line.size == 1
  Link { holder, held, stroke, label: on_line[0] }
}

// A banner is a rectangle too, but a lower one.
fn outlines_in(source: Str) -> List<Text> {
  rects = tags(source, "rect")
  rects.filter(tag => number(tag, "height") == number(rects[0], "height"))
}

fn read_panel(inner: Str) -> Panel {
  outlines = outlines_in(inner)
  front = outlines[outlines.size - 1]

  // Only the front outline's fill is kept, so no other part may be shaded without it.
  expect inner.contains("fill=\"{faces.control_fill}\"")
    == (attribute(front, "fill") == faces.control_fill)

  // Only a banner's words, which come last, are on anything but the front outline.
  has_banner = tags(inner, "rect").size > outlines.size
  texts = tags(inner, "text")
  for text in texts[..texts.size - if has_banner { 1 } else { 0 }] {
    expect attribute(text, "fill") != attribute(front, "fill")
  }

  Panel {
    names: contents(inner, "title").flat_map(title => title.lines().map(name => copy name)),
    words: contents(inner, "text").join(" | "),
    writing: read_writing(inner),
    frame: read_rect(front),
    fill: attribute(front, "fill"),
    outlines: outlines.map(tag => read_rect(tag)),
  }
}

// Widths are the program's own estimates, since a test has no font to measure.
fn read_writing(source: Str) -> List<Rect> {
  all_tags = tags(source, "text")
  var areas = List<Rect>()
  for at, text in contents(source, "text") {
    tag = all_tags[at]
    size = number(tag, "font-size")
    style = Style.all.first_where(each => each.size == size) else panic("a size is a style's")
    width = style.width(text.replace("&lt;", "<").replace("&gt;", ">"))
    before = match attribute(tag, "text-anchor")[..] {
      "middle" => width / 2
      "end" => width
      else => 0
    }

    areas.push(Rect {
      x: number(tag, "x") - before,
      y: number(tag, "y") - size * 4 / 5,
      width,
      height: size,
    })
  }

  areas
}

fn read_rect(tag: Str) -> Rect {
  Rect {
    x: number(tag, "x"),
    y: number(tag, "y"),
    width: number(tag, "width"),
    height: number(tag, "height"),
  }
}

const largest_curve = 12

// A path has to be made of upright and level segments, with no more than a small curve between two.
fn read_stroke(tag: Str) -> Stroke {
  steps: List<Text> = attribute(tag, "d").words().map(step => copy step)
  points = steps.map(step => read_point(step.trim_chars(ascii_set("MLQ"))))
  expect steps[0].starts_with("M") and not steps[1..].any(step => step.starts_with("M"))
  expect segments(points).all(segment => segment.width == 0 or segment.height == 0)

  var corners: List<Point> = [points[0]]
  for at, step in steps {
    if step.starts_with("Q") {
      expect length(points[at - 1..at + 2]) <= largest_curve
      corners.push(points[at])
    }
  }

  corners.push(points[points.size - 1])
  expect length(points) == length(corners)
  expect attribute(tag, "fill") == "none"
  expect attribute(tag, "stroke") != faces.white and number(tag, "stroke-width") > 0
  Stroke { corners, color: attribute(tag, "stroke"), width: number(tag, "stroke-width") }
}

fn read_point(text: Str) -> Point {
  [x, y] = text.split(',').filter_map(part => part.to_int()) else panic("a point is two numbers")
  Point { x, y }
}

// Each straight segment between two points, as a rectangle with no width or no height.
pub fn segments(points: [Point]) -> List<Rect> {
  List.filled_by(points.size - 1, at => {
    (a, b) = (points[at], points[at + 1])
    Rect { x: min(a.x, b.x), y: min(a.y, b.y), width: (a.x - b.x).abs(), height: (a.y - b.y).abs() }
  })
}

fn length(points: [Point]) -> Int {
  segments(points).sum(segment => segment.width + segment.height)
}

fn right(rect: Rect) -> Int { rect.x + rect.width }
fn bottom(rect: Rect) -> Int { rect.y + rect.height }
fn spans(rect: Rect, x: Int) -> Bool { rect.x < x < right(rect) }

pub fn overlap(a: Rect, b: Rect) -> Bool {
  a.x < right(b) and b.x < right(a) and a.y < bottom(b) and b.y < bottom(a)
}

pub fn covers(outer: Rect, inner: Rect) -> Bool {
  outer.x <= inner.x
    and right(inner) <= right(outer)
    and outer.y <= inner.y
    and bottom(inner) <= bottom(outer)
}

pub fn widened(rect: Rect, by: Int) -> Rect {
  Rect { x: rect.x - by, y: rect.y - by, width: rect.width + 2 * by, height: rect.height + 2 * by }
}

// Returns what's inside the group that begins with `opening`, and what follows that group.
fn group_at(source: Str, opening: Str) -> (Text, Text) {
  (inner, after) = (source.cut_text(opening).1 else panic("the group is there")).cut_text("</g>")
  (inner, after else panic("the group is closed"))
}

// The contents of each element with this name. The chart never nests one in another of its kind.
pub fn contents(source: Str, name: Str) -> List<Text> {
  source.split_text("<{name}")
    .list()[1..]
    .map(rest => { copy (rest.cut('>').1 else "").cut_text("</{name}>").0 })
}

// The attributes of each element with this name.
fn tags(source: Str, name: Str) -> List<Text> {
  source.split_text("<{name}").list()[1..].map(rest => copy rest.cut('>').0)
}

fn attribute(tag: Str, name: Str) -> Text {
  (tag.cut_text(" {name}=\"").1 else panic("the attribute is there")).cut('"').0
}

fn number(tag: Str, name: Str) -> Int { attribute(tag, name).to_int() else panic("it's a number") }
