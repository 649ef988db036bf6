import ./samples { GroupPlan, Twelfths }

// Whether `upper` is `lower`, or holds it directly or indirectly.
fn reaches(group: Group, upper: Size, lower: Size) -> Bool {
  var pending: List<Size> = [lower], seen = Set<Size>()
  while pending.pop() is some(at) {
    if seen.add(at) {
      pending.append(group.companies[at].holdings.map(holding => holding.holder))
    }
  }

  seen.has(upper)
}

fn expect_branch(whole: Assessment, head: Size) {
  group = whole.group
  all = List<Size>.filled_by(group.companies.size, at => at)
  core = all.filter(at => at == group.parent or reaches(group, head, at))
  expected = all.filter(at => core.any(lower => reaches(group, at, lower)))

  part = extract(whole, head)
  expect part.group.companies.map(company => company.name)
    == expected.map(at => group.companies[at].name)
  for position, at in expected {
    expect part.interests[position] == whole.interests[at]
    expect part.standing(position) == whole.standing(at)

    var company = copy part.group.companies[position]
    for edit holding in company.holdings { holding.holder = expected[holding.holder] }
    expect company == group.companies[at]
  }

  // A lender who works the figures out from the extract alone gets the same ones.
  expect Assessment(part.group, part.threshold).interests == part.interests
}

test "a branch has just its own companies, with their holdings and figures" (
  plan: GroupPlan,
  twelfths: Twelfths,
  pick: u8,
) {
  whole = plan.assess(twelfths)
  expect_branch(whole, Int(pick) % whole.group.companies.size)
}

test "each branch of a crowded group has just its own companies, holdings and figures" {
  whole = samples.crowded_plan(each(0..8)).assess()
  for head in 0..whole.group.companies.size { expect_branch(whole, head) }
}
