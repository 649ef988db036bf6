// Rules 5 and 6 of NOTES.md, for a layout as it's worked out, or as it's read back from an SVG.
import ./layout { Layout, Line, Point, Rect }
import ./picture { overlap }

pub fn center(rect: Rect) -> Int { rect.x + rect.width / 2 }

// Whether two segments go the same way, and touch or nearly do.
fn run_together(a: Rect, b: Rect) -> Bool {
  (a.width == 0) == (b.width == 0)
    and overlap(a, Rect { x: b.x - 4, y: b.y - 4, width: b.width + 8, height: b.height + 8 })
}

// `owners` has, for each box, the box where each of its lines should start.
pub fn expect_rules(layout: Layout, owners: [List<Size>]) {
  frames = layout.boxes.map(box => box.frame)
  var lines = List<(Size, Line)>()
  for at, box in layout.boxes {
    expect box.lines.size == owners[at].size
    if owners[at].size > 1 {
      expect owners[at].any(owner => center(frames[owner]) < center(box.frame))
      expect owners[at].any(owner => center(frames[owner]) > center(box.frame))
    }

    for index, line in box.lines {
      owner = frames[owners[at][index]]
      end = line.corners[line.corners.size - 1]
      expect line.corners[0] == Point { x: center(owner), y: owner.y + owner.height }
      expect line.corners.map(corner => corner.y).is_sorted()
      expect end == Point { x: center(line.label), y: box.frame.y }
      expect box.frame.x < end.x < box.frame.x + box.frame.width
      lines.push((owners[at][index], line))
    }
  }

  solids = frames + lines.map(((_, line)) => line.label)
  for at, solid in solids { expect not solids[..at].any(other => overlap(other, solid)) }
  for frame in frames {
    expect frame.x >= 0 and frame.x + frame.width <= layout.size.width
    expect frame.y >= 0 and frame.y + frame.height <= layout.size.height
  }

  segments = lines.map(((_, line)) => picture.segments(line.corners))
  for at, (owner, line) in lines {
    for segment in segments[at] {
      expect (segment.width == 0) != (segment.height == 0)
      expect 0 <= segment.x and segment.x + segment.width <= layout.size.width
      expect solids.all(solid => solid == line.label or not overlap(solid, segment))
      for other in 0..at {
        expect lines[other].0 == owner
          or not segments[other].any(each => run_together(each, segment))
      }
    }
  }
}
