// Picks out one branch of a group, with all that its figures depend on.
import ./group { Company, Group }
import ./interest { Assessment }

// Returns the part of `whole` that's shown for the company at `head`.
pub fn extract(whole: Assessment, head: Size) -> Assessment {
  require head < whole.group.companies.size

  // It has the branch's companies and no others, with the whole group's order, figures and
  // standings.
  claim any origins: List<Size> {
    are_rising(origins)
      and (every at in 0..whole.group.companies.size {
        origins.has(at) == is_in_branch(whole.group, head, at)
      })
      and result.group.is_part_of(whole.group, origins)
      and has_same_figures(result, whole, origins)
      and every position, at in origins { result.standing(position) == whole.standing(at) }
  }

  kept = marked(in_branch(whole.group, head))
  whole.only(kept, whole.group.companies[head].name)
}

spec fn is_in_branch(group: Group, head: Int, at: Int) -> Bool {
  decreases group.companies.size - at

  if not (0 <= at < group.companies.size) { return false }
  at == group.parent or is_held_from(group, head, at) or any lower in at + 1..group.companies.size {
    group.companies[lower].holdings.any(holding => holding.holder == at)
      and is_in_branch(group, head, lower)
  }
}

spec fn is_held_from(group: Group, head: Int, at: Int) -> Bool {
  decreases at

  company = group.companies.get(at) else return false
  at == head or any holding in company.holdings { is_held_from(group, head, holding.holder) }
}

spec fn are_rising(positions: [Size]) -> Bool {
  every at in 1..positions.size { positions[at - 1] < positions[at] }
}

spec fn has_same_figures(part: Assessment, whole: Assessment, origins: [Size]) -> Bool {
  part.threshold == whole.threshold
    and part.interests.size == origins.size
    and every position, at in origins {
      at < whole.interests.size and part.interests[position] == whole.interests[at]
    }
}

// Marks `head`, and whatever it holds directly or indirectly.
fn held_from(group: Group, head: Size) -> List<Bool> {
  claim result.size == group.companies.size
  claim every at, mark in result { mark == is_held_from(group, head, at) }

  var is_held = List<Bool>()
  for at, company in group.companies {
    is_held.push(at == head or company.holdings.any(holding => is_held[holding.holder]))
  }

  is_held
}

// Marks those, the parent, and every direct or indirect holder of any of them.
fn in_branch(group: Group, head: Size) -> List<Bool> {
  claim result.size == group.companies.size
  claim every at, mark in result { mark == is_in_branch(group, head, at) }

  var is_shown = held_from(group, head)
  is_shown[group.parent] = true
  for at, company in reverse group.companies {
    invariant every upper, mark in is_shown {
      mark
        == (upper == group.parent
          or is_held_from(group, head, upper)
          or any lower in at..group.companies.size {
            group.companies[lower].holdings.any(holding => holding.holder == upper)
              and is_in_branch(group, head, lower)
          })
    }

    if is_shown[at] { mark_holders(company, edit is_shown) }
  }

  is_shown
}

fn mark_holders(company: Company, edit marks: [Bool]) {
  claim every at, mark in marks {
    mark == ((old marks)[at] or company.holdings.any(holding => holding.holder == at))
  }

  for holding in company.holdings { marks[holding.holder] = true }
}

fn marked(marks: [Bool]) -> List<Size> {
  claim are_rising(result), every at, mark in marks { result.has(at) == mark }

  List<Size>.filled_by(marks.size, at => at).filter(at => marks[at])
}
