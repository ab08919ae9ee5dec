// Any parents for a few packages, which are given by their numbers. 0 is the runtime package.
type Member = Int where 0 <= it <= 5

fn package_of(member: Member) -> Package {
  if member == 0 { :runtime } else { :extra("e{member}") }
}

// The member and its ancestors, nearest first. A loop goes round until each member has had a turn.
fn line_of(member: Member, parents: [Member?; 5]) -> List<Member> {
  var line: List<Member> = [member]
  while line.size < 12 and line.last() is some(last) and last != 0 {
    line.push(parents[last - 1] else 0)
  }

  line
}

test "parents are refused just if they loop, and else give each pair's nearest common ancestor" (
  parents: [Member?; 5],
) {
  var declared = Map<Kind, Package>()
  for at, parent in parents {
    if parent is some(member) { declared[package_of(at + 1).kind()] = package_of(member) }
  }

  hierarchy = Hierarchy(declared) catch e {
    expect not e.kinds.is_empty()
    for at, kind in e.kinds {
      expect declared[kind].kind() == e.kinds[(at + 1) % e.kinds.size]
    }

    return
  }

  for first in 0..=5 {
    expect line_of(first, parents).last() == 0
    for second in 0..=5 {
      shared = line_of(first, parents).filter(member => line_of(second, parents).has(member))
      expect hierarchy.nearest_common_ancestor(package_of(first), package_of(second))
        == package_of(shared[0])
    }
  }
}
