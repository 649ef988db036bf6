// Below the chart: what its colors and figures mean, and which companies are in each stack.
import markup
import ./direction
import ./faces { Face }
import ./interest { Assessment, Standing }
import ./layout { Extent, Rect }
import ./lettering { Style }
import ./percent

const column_width = 344
const column_gap = 32
const swatch_width = 30
const entry_gap = 10

// A swatch shows what such a company's box looks like.
type Entry { swatch: Standing? = none, heading: Text, lines: List<Text> }

fn Entry.new(heading: Str, words: Str, width: Int, swatch: Standing? = none) -> Entry {
  indent = if swatch is none { 0 } else { swatch_width + entry_gap }
  Entry { swatch, heading, lines: Style.body.wrap(words, width - indent) }
}

pub type Legend { pub readonly size: Extent, parts: List<Html> = [] }

fn Legend.new(width: Int) -> Legend { Legend { size: Extent { width, height: 0 } } }

pub fn Legend.drawing(self) -> Html { Html.join(@parts) }

pub fn for_chart(assessment: Assessment, all_faces: [Face], width: Int) -> Legend {
  Legend(width)
    .with_section(meanings(assessment, all_faces, column_width), column_width)
    .with_section(stack_lists(all_faces, column_width), column_width)
}

// Returns the part that all the sheets of a set share, which lists no stack.
pub fn for_sheets(assessment: Assessment, all_faces: [Face], width: Int) -> Legend {
  Legend(width).with_shortest_section(entry_width => meanings(assessment, all_faces, entry_width))
}

pub fn Legend.with_stack_lists(self, shown: [Face]) -> Legend {
  @with_shortest_section(entry_width => stack_lists(shown, entry_width))
}

// Paper can't grow, so this takes fewer and wider columns if that saves height.
fn Legend.with_shortest_section(self, entries_for: fn(Int) -> List<Entry>) -> Legend {
  var choices = List<Legend>()
  for columns in reverse 1..=@column_count(column_width) {
    entry_width = (@size.width + column_gap) / columns - column_gap
    choices.push(@with_section(entries_for(entry_width), entry_width))
  }

  choices.min_by(choice => choice.size.height) else panic("a sheet is wider than a column")
}

fn Legend.column_count(self, entry_width: Int) -> Int {
  (@size.width + column_gap) / (entry_width + column_gap)
}

fn Legend.with_section(self, entries: [Entry], entry_width: Int) -> Legend {
  if entries.is_empty() { return self }
  var parts = @parts, y = @size.height + 2 * entry_gap
  parts.push("<path d=\"M0,{y} H{@size.width}\" stroke=\"#d9dee2\"/>\n")
  y += entry_gap
  for row in entries.chunks(@column_count(entry_width)) {
    top = y + entry_gap
    for at, entry in row {
      y = max(y, entry.draw(at * (entry_width + column_gap), top, edit parts))
    }
  }

  Legend { size: Extent { ..@size, height: y }, parts }
}

fn meanings(assessment: Assessment, all_faces: [Face], width: Int) -> List<Entry> {
  parent = direction.isolated(assessment.parent_name())
  threshold = percent.exact_text(assessment.threshold)
  var entries = List<Entry>()
  for standing in Standing.all {
    if not all_faces.any(face => face.standing == standing) { continue }
    words = match standing {
      :parent => continue
      :controlled => "The votes and the stake are both above {threshold}."
      :controlled_not_owned => "The votes are above {threshold}, but the stake isn't."
      :owned_not_controlled => "The stake is above {threshold}, but the votes aren't."
      :minority => "Neither the votes nor the stake is above {threshold}."
      :outside => "The group has no stake in it, and no votes."
    }

    entries.push(Entry(interest.describe(standing), words, width, standing))
  }

  if all_faces.any(face => face.has_own_threshold()) {
    words = "A box's own threshold replaces the general {threshold}, for its votes and its stake."
    entries.push(Entry("Own threshold", words, width))
  }

  stake = "What {parent} owns: the shares multiplied along each chain, and added up."
  votes = "The combined votes of {parent} and the companies that it controls."
  lines = "Each holding runs down from its holder, and is green if its votes count as the group's. "
    + "One figure on it is both its shares and its votes. ≈ marks a rounded figure."
  entries
    + [Entry("Stake", stake, width), Entry("Votes", votes, width), Entry("Lines", lines, width)]
}

fn stack_lists(all_faces: [Face], width: Int) -> List<Entry> {
  all_faces.filter_map(face => {
    heading = "Stack {try face.stack_number}: {face.names.size} hotel companies, each held as shown"
    names = face.names.map(name => direction.isolated(name))
    Entry { heading, lines: Style.body.wrap_list(names, width) }
  })
}

// Returns the y of the entry's bottom.
fn Entry.draw(self, left: Int, top: Int, edit parts: List<Html>) -> Int {
  var x = left, y = top
  if @swatch is some(standing) {
    parts.push(faces.swatch(Rect { x, y: y + 3, width: swatch_width, height: 26 }, standing))
    x += swatch_width + entry_gap
  }

  parts.push(Style.heading.draw(@heading, x, y, faces.ink))
  y += Style.heading.line_height
  for line in @lines {
    parts.push(Style.body.draw(line, x, y, faces.soft_ink))
    y += Style.body.line_height
  }

  y
}
