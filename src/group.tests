import ./fraction { of }

// A company whose holders each have the same percentage of its shares as of its votes.
fn company(name: Str, holders: [(Size, u64)]) -> Company {
  holdings = holders.map(((holder, part)) => {
    Holding { holder, shares: of(part, 100), votes: of(part, 100) }
  })

  Company { name, holdings }
}

fn flaws(listed: [Company]) -> List<Flaw> {
  _ = Group(listed, 0) catch refusal { return refusal.flaws }
  []
}

test "holders move ahead of what they hold, and keep their holdings" {
  group = Group([company("C", [(2, 30)]), company("P", []), company("B", [(1, 60)])], 1)
  expect group.companies == [company("P", []), company("B", [(0, 60)]), company("C", [(1, 30)])]
  expect group.parent == 0
}

test "companies that wait for one later holder follow it level by level" {
  listed = [
    company("UK", [(3, 100)]),
    company("Bath", [(0, 100)]),
    company("Asia", [(3, 100)]),
    company("Top", []),
  ]
  expect Group(listed, 3).companies.map(each => each.name) == ["Top", "UK", "Asia", "Bath"]
}

test "a circle is named in the order of its holdings, without the companies around it" {
  listed = [
    company("P", []),
    company("Below", [(2, 10)]),
    company("A", [(0, 50), (4, 1)]),
    company("B", [(2, 100)]),
    company("C", [(3, 100)]),
  ]
  expect flaws(listed) == [:circle(["B", "C", "A"])]
}

expect flaws([company("P", [(0, 5)])]) == [:circle(["P"])]

test "exactly the whole is accepted, and the least bit more is refused" {
  var listed = [company("P", []), company("Q", []), company("JV", [(0, 50), (1, 50)])]
  expect flaws(listed) == []

  listed[2].holdings[1].votes = of(500_000_000_000_000_001, 1_000_000_000_000_000_000)
  total = of(1_000_000_000_000_000_001, 1_000_000_000_000_000_000)
  expect flaws(listed) == [:above_whole("JV", :votes, total, ["P", "Q"])]
}

test "a circle doesn't hide a total above the whole" {
  expect flaws([company("P", [(1, 1)]), company("A", [(0, 101)])]) == [
    :circle(["A", "P"]),
    :above_whole("A", :shares, of(101, 100), ["P"]),
    :above_whole("A", :votes, of(101, 100), ["P"]),
  ]
}

// Each company's holder, as a company that has to come earlier, and a key that shuffles the list.
test "companies with the same holder keep their listed order" (plans: List<(u8, u8)>) {
  shuffled = List<Size>.filled_by(plans.size, at => at).sorted_by(at => plans[at].1)
  listed = shuffled.map(at => {
    holder = shuffled.find(Int(plans[at].0) % max(at, 1)) else panic("each one is in the list")
    company("C{at}", if at == 0 { [] } else { [(holder, 100)] })
  })

  if listed.is_empty() { return }
  ordered = Group(listed, 0).companies
  for at, holder in listed {
    position = ordered.find_where(each => each.name == holder.name) else panic("it's kept")
    expect held_by(position, ordered) == held_by(at, listed)
  }
}

fn held_by(holder: Int, companies: [Company]) -> List<Text> {
  companies
    .filter(each => each.holdings.any(holding => holding.holder == holder))
    .map(each => each.name)
}

type OneOfFive = u8 where it < 5
type Percentage = u8 where it <= 101

// Any of five companies may hold any other, or itself.
test "only a circle or an excess is refused, and the circle that's named is real" (
  plans: [(OneOfFive, OneOfFive, Percentage); 5],
) {
  listed = List.filled_by(5, at => {
    company(
      "{at}",
      plans.filter(plan => plan.1 == at).map(((holder, _, part)) => (Size(holder), u64(part))),
    )
  })

  // Only a circle can make a chain of five holdings.
  var chain_ends: List<u8> = [0, 1, 2, 3, 4]
  for _ in 0..5 {
    chain_ends = plans.filter(plan => chain_ends.has(plan.0)).map(plan => plan.1)
  }

  has_circle = not chain_ends.is_empty()
  has_excess =
    [0, 1, 2, 3, 4].any(at => plans.filter(plan => plan.1 == at).sum(plan => Int(plan.2)) > 100)

  found = flaws(listed)
  expect found.is_empty() == not (has_circle or has_excess)
  expect found.count(flaw => flaw is :circle(_)) == if has_circle { 1 } else { 0 }
  if found.first() is some(:circle(names)) {
    expect not names.is_empty() and Set.of(names).size == names.size
    for at, name in names {
      expect plans.any(plan => "{plan.0}" == name and "{plan.1}" == names[(at + 1) % names.size])
    }
  }
}
