import random
import ./picture { overlap }
import ./samples { GroupPlan }

// The sizes vary from box to box, as they do with real names and labels.
fn shapes_for(owners: [List<Size>]) -> List<Shape> {
  List.filled_by(owners.size, at => Shape {
    size: Extent { width: 168, height: 60 + at % 3 * 15 },
    owners: owners[at],
    labels: owners[at].map(owner => Extent {
      width: 30 + (at + owner) % 5 * 13,
      height: 18 + owner % 2 * 12,
    }),
    is_outsider: at > 0 and owners[at].size < at % 3,
  })
}

fn Rect.center(self) -> Int { @x + @width / 2 }

// Whether two pieces go the same way, and touch or nearly do.
fn run_together(a: Rect, b: Rect) -> Bool {
  (a.width == 0) == (b.width == 0)
    and overlap(a, Rect { x: b.x - 4, y: b.y - 4, width: b.width + 8, height: b.height + 8 })
}

fn expect_readable(owners: [List<Size>]) {
  layout = lay_out(shapes_for(owners))
  frames = layout.boxes.map(box => box.frame)
  var lines = List<(Size, Line)>()
  for at, box in layout.boxes {
    expect box.lines.size == owners[at].size
    if owners[at].size > 1 {
      expect owners[at].any(owner => frames[owner].center() < box.frame.center())
      expect owners[at].any(owner => frames[owner].center() > box.frame.center())
    }

    for index, line in box.lines {
      owner = frames[owners[at][index]]
      end = line.corners[line.corners.size - 1]
      expect line.corners[0] == Point { x: owner.center(), y: owner.y + owner.height }
      expect line.corners.map(corner => corner.y).is_sorted()
      expect end == Point { x: line.label.center(), y: box.frame.y }
      expect box.frame.x < end.x < box.frame.x + box.frame.width
      lines.push((owners[at][index], line))
    }
  }

  solids = frames + lines.map(((_, line)) => line.label)
  for at, solid in solids { expect not solids[..at].any(other => overlap(other, solid)) }
  for frame in frames {
    expect frame.x >= 0 and frame.x + frame.width <= layout.size.width
    expect frame.y >= 0 and frame.y + frame.height <= layout.size.height
  }

  pieces = lines.map(((_, line)) => picture.pieces(line.corners))
  for at, (owner, line) in lines {
    for piece in pieces[at] {
      expect (piece.width == 0) != (piece.height == 0)
      expect 0 <= piece.x and piece.x + piece.width <= layout.size.width
      expect solids.all(solid => solid == line.label or not overlap(solid, piece))
      for other in 0..at {
        expect lines[other].0 == owner or not pieces[other].any(each => run_together(each, piece))
      }
    }
  }
}

test "an owner is centered over what it holds, and a joint venture between its owners" {
  centers = lay_out(shapes_for([[], [0], [0], [1, 2], [3]])).boxes.map(box => box.frame.center())
  expect centers == [180, 84, 276, 180, 180]
}

test "a line that passes several rows stays straight beside them" {
  // The line from 1 to 5 passes two rows, and only steps sideways once.
  layout = lay_out(shapes_for([[], [0], [1], [1], [0, 2], [1, 4], [1, 3]]))
  expect layout.boxes[5].lines[0].corners.size == 4
}

test "awkward groups are readable" {
  expect_readable([[]])
  expect_readable([[], [], []])
  expect_readable([[], [0], [0, 1], [0, 1, 2], [0, 1, 2, 3]])
  expect_readable([[], [0], [0], [1, 2], [1, 2], [1, 2], [1, 2]])
  expect_readable([[], [0], [0], [0], [1, 2], [2, 3], [1, 3]])
}

test "any group is readable" (plan: GroupPlan) {
  companies = plan.build().companies
  expect_readable(companies.map(company => company.holdings.map(holding => holding.holder)))
}

// Generated plans are mostly small, and it takes a crowd for lines to compete for room.
test "a crowded group is readable" {
  var rng = random.new(each(0..6)), owners: List<List<Size>> = [[]]
  for at in 1..40 {
    count = [0, 1, 1, 1, 1, 2, 2, 3][rng.below(8)]
    owners.push(Set.of(List<Size>.filled_by(count, _ => rng.below(at))).keys())
  }

  expect_readable(owners)
}
