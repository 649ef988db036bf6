// Picks out one branch of a group, with all that its figures depend on.
import ./group { Group }
import ./interest { Assessment }

// Returns the part of `whole` that's shown for the company at `head`.
pub fn extract(whole: Assessment, head: Size) -> Assessment {
  require head < whole.group.companies.size

  is_shown = with_holders(whole.group, held_from(whole.group, head))
  whole.only(marked(is_shown), whole.group.companies[head].name)
}

// Marks `head`, and whatever it holds directly or indirectly.
fn held_from(group: Group, head: Size) -> List<Bool> {
  var is_held = List<Bool>()
  for at, company in group.companies {
    is_held.push(at == head or company.holdings.any(holding => is_held[holding.holder]))
  }

  is_held
}

// Adds the parent, and then every direct or indirect holder of a marked company.
fn with_holders(group: Group, is_held: [Bool]) -> List<Bool> {
  var is_shown = copy is_held
  is_shown[group.parent] = true
  for at, company in reverse group.companies {
    if not is_shown[at] { continue }
    for holding in company.holdings { is_shown[holding.holder] = true }
  }

  is_shown
}

fn marked(marks: [Bool]) -> List<Size> {
  List<Size>.filled_by(marks.size, at => at).filter(at => marks[at])
}
