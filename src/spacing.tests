fn pull(from: Size, to: Size) -> Pull { Pull { from, to, offset: 0, weight: 2 } }

test "a point that's pulled by two others is centered between them" {
  expect solve(3, [Gap { left: 1, right: 2, least: 10 }], [pull(0, 1), pull(0, 2)]) == [5, 0, 10]
}

test "a pull lines points up at its offset" {
  expect solve(2, [], [Pull { from: 0, to: 1, offset: -7, weight: 2 }]) == [7, 0]
}

expect solve(1, [], []) == [0]

type Point = Int where 0 <= it < 4
type Distance = Int where 0 <= it <= 2

fn cost(positions: [Int], pulls: [Pull]) -> Int {
  width = (positions.max() else 0) - (positions.min() else 0)
  width + pulls.sum(
    each => each.weight * (positions[each.to] - positions[each.from] - each.offset).abs()
  )
}

test "no placement of four points costs less" (
  gap_plans: [(Point, Point, Distance); 3],
  pull_plans: [(Point, Point, Distance, Distance); 4],
) {
  gaps = gap_plans
    .filter(((left, right, _)) => left < right)
    .map(((left, right, least)) => Gap { left, right, least })
  pulls =
    pull_plans.map(((from, to, offset, weight)) => Pull { from, to, offset, weight: weight + 1 })
  found = cost(solve(4, gaps, pulls), pulls)

  // No best answer is wider than three distances, so each position is a digit in base 7.
  for digits in 0..7 * 7 * 7 * 7 {
    other = [digits % 7, digits / 7 % 7, digits / 49 % 7, digits / 343]
    if gaps.all(gap => gap.is_kept(other)) { expect cost(other, pulls) >= found }
  }
}
