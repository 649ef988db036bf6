// Between two rows, gives each holder's horizontal line a track that keeps it apart from the
// others.

// A line comes down at `stem`, runs along its track, and goes on down at each of `drops`.
pub type Bus { stem: Int, drops: List<Int>, left: Int, right: Int }

pub fn Bus.new(stem: Int, take drops: List<Int>) -> Bus {
  left = min(stem, drops.min() else stem)
  right = max(stem, drops.max() else stem)
  Bus { stem, drops, left, right }
}

// Two buses on one track stay further apart than this, so that they don't read as one line.
const clearance = 12

// Returns each bus's track, where 0 is the highest.
pub fn assign(buses: [Bus]) -> List<Int> {
  var waiting = List.filled_by(buses.size, at => Waiting.new(buses, at))
  var tracks = List.filled(buses.size, 0)
  while not waiting.is_empty() {
    next = waiting.find_min_by(each => (each.blockers, each.regret)) else panic("it isn't empty")
    placed = waiting.remove(next)
    if placed.blockers > 0 { panic("buses never block each other in a circle") }

    tracks[placed.bus] = placed.highest_free
    for edit other in waiting {
      if not buses[other.bus].meets(buses[placed.bus]) { continue }
      other.highest_free = max(other.highest_free, placed.highest_free + 1)
      other.tally(buses, placed.bus, -1)
    }
  }

  tracks
}

// A bus without a track yet. Of the other such buses, `blockers` have to go above it, and `regret`
// is how many more crossings it makes above them than below.
type Waiting { bus: Size, highest_free: Int = 0, blockers: Int = 0, regret: Int = 0 }

fn Waiting.new(buses: [Bus], at: Size) -> Waiting {
  var waiting = Waiting { bus: at }
  for other, bus in buses {
    if other != at and bus.meets(buses[at]) { waiting.tally(buses, other, 1) }
  }

  waiting
}

fn Waiting.tally(edit self, buses: [Bus], other: Size, sign: Int) {
  ours = buses[@bus]
  theirs = buses[other]
  @regret += sign * (ours.crossings_above(theirs) - theirs.crossings_above(ours))

  // From a higher track, our drop would run along their stem.
  if ours.drops.has(theirs.stem) { @blockers += sign }
}

fn Bus.meets(self, other: Bus) -> Bool {
  @left < @right
    and other.left < other.right
    and @left <= other.right + clearance
    and other.left <= @right + clearance
}

fn Bus.crossings_above(self, lower: Bus) -> Int {
  @drops.count(drop => lower.spans(drop)) + if @spans(lower.stem) { 1 } else { 0 }
}

fn Bus.spans(self, x: Int) -> Bool { @left <= x <= @right }

expect assign([Bus(0, [-50, 50]), Bus(200, [150, 250])]) == [0, 0]

test "buses that run the same way nest without crossing" {
  expect assign([Bus(0, [300]), Bus(100, [400]), Bus(200, [500])]) == [2, 1, 0]
  expect assign([Bus(300, [0]), Bus(400, [100]), Bus(500, [200])]) == [0, 1, 2]
}

test "a drop goes below a stem in line with it, even if more lines cross that way" {
  expect assign([Bus(0, [100]), Bus(100, [10, 20, 30, 40])]) == [1, 0]
}
