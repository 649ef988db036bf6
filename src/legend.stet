// Below the chart: what its colors and figures mean, and which companies are in each stack.
import markup
import ./faces { Face }
import ./interest { Assessment, Standing }
import ./layout { Extent, Rect }
import ./lettering { Style }
import ./percent

const column_width = 344
const column_gap = 32
const swatch_width = 30
const entry_gap = 10

// A swatch shows what such a company's box looks like.
type Entry { swatch: Standing? = none, heading: Text, lines: List<Text> }

fn Entry.new(heading: Str, words: Str, swatch: Standing? = none) -> Entry {
  indent = if swatch is none { 0 } else { swatch_width + entry_gap }
  Entry { swatch, heading, lines: Style.body.wrap(words, column_width - indent) }
}

// Returns the drawing and its size. It has as many columns as fit in `width`.
pub fn draw(assessment: Assessment, all_faces: [Face], width: Int) -> (Html, Extent) {
  columns = (width + column_gap) / (column_width + column_gap)
  var parts = List<Html>(), y = 0
  for section in [meanings(assessment, all_faces), stack_lists(all_faces)] {
    if section.is_empty() { continue }
    y += 2 * entry_gap
    parts.push("<path d=\"M0,{y} H{width}\" stroke=\"#d9dee2\"/>\n")
    y += entry_gap
    for row in section.chunks(columns) {
      top = y + entry_gap
      for at, entry in row {
        y = max(y, entry.draw(at * (column_width + column_gap), top, edit parts))
      }
    }
  }

  (Html.join(parts), Extent { width, height: y })
}

fn meanings(assessment: Assessment, all_faces: [Face]) -> List<Entry> {
  parent = assessment.parent_name()
  threshold = percent.exact_text(assessment.threshold)
  var entries = List<Entry>()
  for standing in Standing.all {
    if not all_faces.any(face => face.standing == standing) { continue }
    words = match standing {
      :parent => continue
      :controlled => "The votes and the stake are both above {threshold}."
      :controlled_not_owned => "The votes are above {threshold}, but the stake isn't."
      :owned_not_controlled => "The stake is above {threshold}, but the votes aren't."
      :minority => "Neither the votes nor the stake is above {threshold}."
      :outside => "The group has no stake in it, and no votes."
    }

    entries.push(Entry(interest.describe(standing), words, standing))
  }

  stake = "What {parent} owns: the shares multiplied along each chain, and added up."
  votes = "The combined votes of {parent} and the companies that it controls."
  lines = "Each holding runs down from its holder, and is green if its votes count as the group's. "
    + "One figure on it is both its shares and its votes. ≈ marks a rounded figure."
  entries + [Entry("Stake", stake), Entry("Votes", votes), Entry("Lines", lines)]
}

fn stack_lists(all_faces: [Face]) -> List<Entry> {
  all_faces.filter_map(face => {
    heading = "Stack {try face.stack_number}: {face.names.size} hotel companies, each held as shown"
    Entry { heading, lines: Style.body.wrap_list(face.names, column_width) }
  })
}

// Returns the y of the entry's bottom.
fn Entry.draw(self, left: Int, top: Int, edit parts: List<Html>) -> Int {
  var x = left, y = top
  if @swatch is some(standing) {
    parts.push(faces.swatch(Rect { x, y: y + 3, width: swatch_width, height: 26 }, standing))
    x += swatch_width + entry_gap
  }

  parts.push(Style.heading.draw(@heading, x, y, faces.ink))
  y += Style.heading.line_height
  for line in @lines {
    parts.push(Style.body.draw(line, x, y, faces.soft_ink))
    y += Style.body.line_height
  }

  y
}
