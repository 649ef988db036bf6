// What each company's box and each holding's label says, how big it is, and how it's drawn.
import markup
import ./direction
import ./group { Holding }
import ./interest { Assessment, Standing }
import ./layout { Extent, Rect }
import ./lettering { Style }
import ./percent
import ./stacks { Card }

pub const ink = "#1c2b36"
pub const soft_ink = "#55626d"
pub const gray = "#77838d"
pub const white = "#ffffff"
pub const control_ink = "#1d6a66"
pub const control_fill = "#bfe3dc"
const flag_ink = "#b4500b"
const flag_fill = "#fff3e3"

const box_width = 192
const padding = 10
const figures_height = 24
const banner_height = 20
const stack_step = 4  // How far each outline of a stack shows behind the one in front.

pub const least_area = box_width * (Style.name.line_height + 2 * padding + figures_height)

// What a line of a box can be. A `reference` leads to other sheets.
pub table LineKind | style: Style | is_strong: Bool {
  heading          | :name        | true
  note             | :small       | false
  threshold        | :figure      | true
  reference        | :figure      | false
}

pub data Line { kind: LineKind, text: Text }

fn wrapped(kind: LineKind, words: Str) -> List<Line> {
  kind.style.wrap(words, box_width - 2 * padding).map(text => Line { kind, text })
}

// A stack's number leads to its list of names below the chart. `lines` go above the figures.
pub data Face {
  standing: Standing,
  stack_number: Int?,
  names: List<Text>,
  lines: List<Line>,
  stake: Text,
  votes: Text,
}

pub fn for_cards(cards: [Card], assessment: Assessment) -> List<Face> {
  var all = List<Face>(), stack_count = 0
  for card in cards {
    is_stack = card.members.size > 1
    if is_stack { stack_count += 1 }
    all.push(Face(card, if is_stack { stack_count } else { none }, assessment))
  }

  all
}

fn Face.new(card: Card, stack_number: Int?, assessment: Assessment) -> Face {
  first = card.members[0]
  company = assessment.group.companies[first]
  var heading = direction.isolated(company.name), note = copy company.note
  if stack_number is some(number) {
    heading = "{card.members.size} hotel companies"
    note = if note.is_empty() { "Stack {number}" } else { "{note} · Stack {number}" }
  }

  threshold = assessment.own_threshold(first).map(own => "Control above {percent.exact_text(own)}")
  Face {
    standing: assessment.standing(first),
    stack_number,
    names: card.members.map(member => assessment.group.companies[member].name),
    lines: wrapped(:heading, heading)
      + wrapped(:note, note)
      + wrapped(:threshold, threshold else ""),
    stake: percent.text(assessment.interests[first].stake),
    votes: percent.text(assessment.interests[first].votes),
  }
}

pub fn Face.with_reference(self, reference: Str) -> Face {
  Face { ..self, lines: @lines + wrapped(:reference, reference) }
}

pub fn Face.has_own_threshold(self) -> Bool { @lines.any(line => line.kind is :threshold) }

pub fn Face.size(self) -> Extent {
  Extent { width: box_width, height: @words_height() + 2 * padding + @footer_height() }
}

fn Face.words_height(self) -> Int { @lines.sum(line => line.kind.style.line_height) }

fn Face.footer_height(self) -> Int {
  figures_height + if @standing.is_flagged() { banner_height } else { 0 }
}

pub fn Face.draw(self, frame: Rect) -> Html {
  var parts = List<Html>()
  if @stack_number is not none {
    for shift in [2 * stack_step, stack_step] {
      parts.push(outline(Rect { ..frame, x: frame.x + shift, y: frame.y + shift }, @standing))
    }
  }

  parts.push(outline(frame, @standing))
  (strong, soft) = if @standing is :parent { (white, "#c9d4dc") } else { (ink, soft_ink) }
  center = frame.x + frame.width / 2
  footer = frame.y + frame.height - @footer_height()
  var y = (frame.y + footer - @words_height()) / 2 + 2
  for line in @lines {
    color = if line.kind.is_strong { strong } else { soft }
    parts.push(line.kind.style.draw(line.text, center, y, color, :middle))
    y += line.kind.style.line_height
  }

  if @standing is :parent | :outside {
    parts.push(Style.small.draw(interest.describe(@standing), center, footer + 3, soft, :middle))
  } else {
    parts.push(Style.figure.draw("Stake {@stake}", frame.x + padding, footer + 3, ink))
    parts.push(
      Style.figure.draw("Votes {@votes}", frame.x + frame.width - padding, footer + 3, ink, :end)
    )
  }

  if @standing.is_flagged() { parts.push(banner(frame, interest.describe(@standing))) }
  "<g class=\"{@standing.name}\"><title>{@names.join("\n")}</title>\n{parts}</g>\n"
}

// A box in miniature, for the legend.
pub fn swatch(frame: Rect, standing: Standing) -> Html {
  strip = Rect { ..frame, y: frame.y + frame.height - 8, height: 8 }
  flag: Html = if standing.is_flagged() { rect(strip, flag_ink, flag_ink) } else { "" }
  "{outline(frame, standing)}{flag}"
}

fn outline(frame: Rect, standing: Standing) -> Html {
  match standing {
    :parent => rect(frame, ink, ink)
    :controlled => rect(frame, control_fill, control_ink)
    :controlled_not_owned => rect(frame, control_fill, flag_ink)
    :owned_not_controlled => rect(frame, white, flag_ink)
    :minority => rect(frame, white, soft_ink)
    :outside => rect(frame, white, gray, dashes: "5 3")
  }
}

fn banner(frame: Rect, text: Str) -> Html {
  strip = Rect { ..frame, y: frame.y + frame.height - banner_height, height: banner_height }
  words = Style.figure.draw(text, strip.x + strip.width / 2, strip.y + 3, white, :middle)
  "{rect(strip, flag_ink, flag_ink)}{words}"
}

pub fn rect(frame: Rect, fill: Str, stroke: Str, dashes: Str = "none", radius: Int = 4) -> Html {
  """
    <rect x="{frame.x}" y="{frame.y}" width="{frame.width}" height="{frame.height}" rx="{radius}" fill="{fill}" stroke="{stroke}" stroke-dasharray="{dashes}"/>

    """
}

// A holding's label has one figure, or two if its votes differ from its shares.
pub type Label { lines: List<Text> }

pub fn Label.new(holding: Holding) -> Label {
  shares = percent.text(holding.shares)
  if holding.shares == holding.votes { return Label { lines: [shares] } }
  Label { lines: ["{shares} shares", "{percent.text(holding.votes)} votes"] }
}

pub fn Label.size(self) -> Extent {
  widest = @lines.map(line => Style.figure.width(line)).max() else 0
  Extent { width: (widest + 8).round_up(2), height: @lines.size * Style.figure.line_height + 4 }
}

pub fn Label.draw(self, frame: Rect) -> Html {
  (fill, stroke, color) = if @lines.size > 1 {
    (flag_fill, flag_ink, flag_ink)
  } else {
    (white, gray, ink)
  }

  var parts: List<Html> = [rect(frame, fill, stroke)]
  for at, line in @lines {
    y = frame.y + 2 + at * Style.figure.line_height
    parts.push(Style.figure.draw(line, frame.x + frame.width / 2, y, color, :middle))
  }

  "<g class=\"label\">{parts}</g>\n"
}
