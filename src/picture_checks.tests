// Checks on a picture that was read back, which hold for the whole chart and for each sheet.
import ./faces
import ./group { Group }
import ./interest { Assessment }
import ./layout { Extent, Layout }
import ./percent
import ./picture { Panel, Picture, covers, overlap, widened }
import ./readable

// A line as (holder, company, label, whether it's green). A line to a stack stands for several.
pub type Traced = (Text, Text, Text, Bool)

pub fn traced(seen: Picture) -> List<Traced> {
  seen.links
    .flat_map(link => {
      holder = seen.boxes[link.holder].names.join("+")
      is_green = link.stroke.color == faces.control_ink
      expect is_green or link.stroke.color == faces.gray
      seen.boxes[link.held].names.map(
        name => (copy holder, copy name, copy link.label.words, is_green)
      )
    })
    .sorted()
}

pub fn expect_lines_match_holdings(assessment: Assessment, pictures: [Picture]) {
  companies = assessment.group.companies
  expected: List<Traced> = companies.flat_map(company => company.holdings.map(holding => {
    (shares, votes) = (percent.text(holding.shares), percent.text(holding.votes))
    label = if holding.shares == holding.votes { shares } else { "{shares} shares | {votes} votes" }
    is_ours = assessment.interests[holding.holder].is_controlled
    (copy companies[holding.holder].name, copy company.name, label, is_ours)
  }))

  expect pictures.flat_map(seen => traced(seen)).sorted() == expected.sorted()
}

// Whether the wash shows all around a box. One that it doesn't surround has to be clear of it.
pub fn is_washed(box: Panel, seen: Picture) -> Bool {
  if seen.wash_areas.any(area => covers(area, widened(box.frame, 4))) { return true }

  bands = seen.wash_bands.flat_map(band => {
    picture.segments(band.corners).map(segment => widened(segment, band.width / 2))
  })

  expect not (seen.wash_areas + bands).any(
    area => box.outlines.any(outline => overlap(area, outline))
  )
  false
}

pub fn expect_only_control_shaded(assessment: Assessment, seen: Picture) {
  var is_ours = List<Bool>()
  for box in seen.boxes {
    for name in box.names {
      at = assessment.group.companies.find_where(company => company.name == name)
        else panic("a box names a listed company")
      is_parent = at == assessment.group.parent
      threshold = assessment.group.companies[at].threshold else assessment.threshold
      is_controlled = assessment.interests[at].votes.exceeds(threshold)
      expect is_washed(box, seen) == (is_parent or is_controlled)
      expect box.fill
        == if is_parent {
          faces.ink
        } else if is_controlled {
          faces.control_fill
        } else {
          faces.white
        }
    }

    is_ours.push(box.fill != faces.white)
  }

  // The wash joins the controlled part up, along the lines that give control.
  expect seen.wash_bands.map(band => band.corners)
    == seen.links
      .filter(link => is_ours[link.holder] and is_ours[link.held])
      .map(link => link.stroke.corners)
}

// A box gives the own threshold of each company in it, and the key explains them if there are any.
pub fn expect_own_thresholds_shown(assessment: Assessment, seen: Picture) {
  var owns = Map<Text, Text>()
  for at, company in assessment.group.companies {
    if at != assessment.group.parent and company.threshold is some(own) {
      owns[company.name] = "Control above {percent.exact_text(own)}"
    }
  }

  for box in seen.boxes {
    shown = box.words.split_text(" | ").filter(line => line.starts_with("Control above")).join("+")
    expect box.names.all(name => shown == (owns.get(name) else ""))
  }

  expect seen.legend.lines.has("Own threshold") == not owns.is_empty()
}

// These have the sizes that real names and figures give them, which the layout's own tests don't.
pub fn expect_readable(seen: Picture) {
  var boxes = seen.boxes.map(box => layout.Placed { frame: box.frame, lines: [] })
  var owners = List.filled(boxes.size, List<Size>())
  for link in seen.links {
    line = layout.Line { corners: link.stroke.corners, label: link.label.frame }
    boxes[link.held].lines.push(line)
    owners[link.held].push(link.holder)
  }

  size = Extent { width: seen.room.x + seen.room.width, height: seen.room.y + seen.room.height }
  readable.expect_rules(Layout { size, boxes }, owners)
  expect seen.wash_areas.all(area => covers(seen.room, area))

  panels = seen.boxes + seen.links.map(link => link.label)
  for at, panel in panels {
    expect (panel.outlines.size > 1) == (panel.names.size > 1)
    for outline in panel.outlines {
      expect covers(seen.room, outline)
      expect not panels[..at].any(other => other.outlines.any(each => overlap(each, outline)))
    }

    for index, area in panel.writing {
      expect covers(panel.frame, area)
      expect not panel.writing[..index].any(other => overlap(other, area))
    }
  }

  outlines = seen.boxes.flat_map(box => box.outlines)
  for link in seen.links {
    expect not picture.segments(link.stroke.corners)
      .any(segment => outlines.any(outline => overlap(outline, segment)))
  }
}

// Joint ownership only has a reason to move a company that holds part of a joint venture, itself or
// through others. Any other two with the same holders could change places at no cost.
pub fn expect_listed_order(group: Group, seen: Picture) {
  holders = group.companies.map(company => company.holdings.map(holding => holding.holder))
  var is_movable = List.filled(holders.size, false)
  for at in reverse 0..holders.size {
    if holders[at].size > 1 or is_movable[at] {
      for holder in holders[at] { is_movable[holder] = true }
    }
  }

  from_left = seen.boxes
    .sorted_by(box => box.frame.x)
    .filter_map(box => group.companies.find_where(company => company.name == box.names[0]))
    .filter(at => not is_movable[at])
  for _, siblings in from_left.group_by(at => holders[at]) { expect siblings.is_sorted() }
}

// Just the stacks have numbers, each leads to a list of its names, and there's no other list.
pub fn expect_stacks_listed(seen: Picture) {
  legend = seen.legend.lines.join(" ") + " Stack "
  expect legend.count("each held as shown") == seen.boxes.count(box => box.names.size > 1)
  for box in seen.boxes {
    words = box.words.replace(" | ", " ")
    expect words.contains("Stack ") == (box.names.size > 1)
    rest = words.cut_text("Stack ").1 else continue
    heading = "Stack {rest.cut(' ').0}: {box.names.size} hotel companies, each held as shown"
    expect legend.contains("{heading} {box.names.join("; ")} Stack ")
  }
}

// A box's <title> only shows under a pointer, so this goes by the words that are printed.
pub fn expect_each_company_named(assessment: Assessment, seen: Picture) {
  expect_stacks_listed(seen)
  var stack_count = 0
  for box in seen.boxes {
    first = assessment.group.companies.first_where(company => company.name == box.names[0])
      else panic("a box names a listed company")
    words = box.words.replace(" | ", " ")
    if box.names.size == 1 {
      expect words.starts_with("{first.name} {first.note}")
      continue
    }

    stack_count += 1
    count = "{box.names.size} hotel companies"
    note = if first.note.is_empty() { "" } else { "{first.note} · " }
    expect words.starts_with("{count} {note}Stack {stack_count} ")
  }

  expect seen.boxes.flat_map(box => box.names).sorted()
    == assessment.group.companies.map(company => company.name).sorted()
}
