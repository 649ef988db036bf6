import random
import ./readable { center }
import ./samples { GroupPlan }

// The sizes vary from box to box, as they do with real names and labels.
fn shapes_for(owners: [List<Size>]) -> List<Shape> {
  List.filled_by(owners.size, at => Shape {
    size: Extent { width: 168, height: 60 + at % 3 * 15 },
    owners: owners[at],
    labels: owners[at].map(owner => Extent {
      width: 30 + (at + owner) % 5 * 13,
      height: 18 + owner % 2 * 12,
    }),
    is_outsider: at > 0 and owners[at].size < at % 3,
  })
}

fn expect_laid_out_well(owners: [List<Size>]) {
  placed = lay_out(shapes_for(owners))
  readable.expect_rules(placed, owners)

  least = least_size(shapes_for(owners))
  expect least.width <= placed.size.width and least.height <= placed.size.height
}

test "a plain tree takes just its least size" {
  shapes = shapes_for([[], [0], [1], [1], [1]])
  expect least_size(shapes) == lay_out(shapes).size
}

test "an owner is centered over what it holds, and a joint venture between its owners" {
  centers = lay_out(shapes_for([[], [0], [0], [1, 2], [3]])).boxes.map(box => center(box.frame))
  expect centers == [180, 84, 276, 180, 180]
}

test "a line that passes several rows stays straight beside them" {
  // The line from 1 to 5 passes two rows, and only steps sideways once.
  layout = lay_out(shapes_for([[], [0], [1], [1], [0, 2], [1, 4], [1, 3]]))
  expect layout.boxes[5].lines[0].corners.size == 4
}

test "awkward groups are readable" {
  expect_laid_out_well([[]])
  expect_laid_out_well([[], [], []])
  expect_laid_out_well([[], [0], [0, 1], [0, 1, 2], [0, 1, 2, 3]])
  expect_laid_out_well([[], [0], [0], [1, 2], [1, 2], [1, 2], [1, 2]])
  expect_laid_out_well([[], [0], [0], [0], [1, 2], [2, 3], [1, 3]])
}

test "any group is readable" (plan: GroupPlan) {
  companies = plan.build().companies
  expect_laid_out_well(companies.map(company => company.holdings.map(holding => holding.holder)))
}

// Generated plans are mostly small, and it takes a crowd for lines to compete for room.
test "a crowded group is readable" {
  var rng = random.new(each(0..6)), owners: List<List<Size>> = [[]]
  for at in 1..40 {
    count = [0, 1, 1, 1, 1, 2, 2, 3][rng.below(8)]
    owners.push(Set.of(List<Size>.filled_by(count, _ => rng.below(at))).keys())
  }

  expect_laid_out_well(owners)
}

// Each box that `has_lines` is kept with its owners, as on a sheet.
fn expect_part_readable(owners: [List<Size>], has_lines: [Bool]) {
  guide = shapes_for(owners)
  all = List<Size>.filled_by(owners.size, at => at)
  places = all.filter(at => has_lines[at] or all.any(box => has_lines[box] and owners[box].has(at)))
  shapes = places.map(at => {
    if not has_lines[at] { return Shape { ..guide[at], owners: [], labels: [] } }
    Shape { ..guide[at], owners: owners[at].filter_map(owner => places.find(owner)) }
  })

  placed = lay_out_as_in(guide, shapes, places)
  readable.expect_rules(placed, shapes.map(shape => shape.owners))

  whole = lay_out(guide)
  expect placed.size.width <= whole.size.width
  if has_lines.all(has => has) { expect placed == whole }
}

test "any part of a layout is readable, and no wider than the whole" (plan: GroupPlan, seed: u8) {
  owners = plan.build().companies.map(company => company.holdings.map(holding => holding.holder))
  var rng = random.new(seed)
  expect_part_readable(owners, owners.map(_ => rng.below(4) <= seed % 4))
}

test "part of a crowded layout is readable, and no wider than the whole" {
  seed = each(0..12)
  var rng = random.new(seed)
  companies = samples.crowded_plan(seed).build().companies
  owners = companies.map(company => company.holdings.map(holding => holding.holder))
  expect_part_readable(owners, owners.map(_ => rng.below(3) == 0))
}

test "a part takes no height for the rows that it leaves out" {
  guide = shapes_for([[], [0], [1], [2]])
  shapes = [Shape { ..guide[2], owners: [], labels: [] }, Shape { ..guide[3], owners: [0] }]
  expect lay_out_as_in(guide, shapes, [2, 3]) == lay_out(shapes)
}
