// Turns each entry's fate into a list of entries for each package.
import ./packages { Fate, Package }

// The lists hold positions in the tree, in order.
pub data Contents { members: Map<Package, List<Size>>, discarded: List<Size>, system: List<Size> }

// Whether `list` has each entry that `belongs` in it once, and nothing else.
spec fn lists_exactly(list: [Size], fates: [Fate], belongs: fn(Fate) -> Bool) -> Bool {
  (every at in list { at < fates.size }) and every at in 0..fates.size {
    list.count(listed => listed == at) == if belongs(fates[at]) { 1 } else { 0 }
  }
}

pub spec fn is_sorted_out(contents: Contents, fates: [Fate]) -> Bool {
  (every fate in fates {
    if fate is :packaged(package) { contents.members.has(package) }
  })
    and (every package, members in contents.members {
      lists_exactly(members, fates, fate => fate == :packaged(package))
    })
    and lists_exactly(contents.discarded, fates, fate => fate is :discarded(_))
    and lists_exactly(contents.system, fates, fate => fate is :system)
}

// The runtime package is there even if it's empty, as it's an ancestor of all the others.
pub fn sort_out(fates: [Fate]) -> Contents {
  claim is_sorted_out(result, fates)
  claim result.members.has(:runtime)

  var contents = Contents { members: Map(), discarded: [], system: [] }
  contents.members[:runtime] = []
  for at, fate in fates {
    invariant is_sorted_out(contents, fates[..at]) and contents.members.has(:runtime)

    match fate {
      :packaged(package) => contents.members.get_or_insert(package, []).push(at)
      :discarded(_) => contents.discarded.push(at)
      :system => contents.system.push(at)
    }
  }

  contents
}

test "each entry is on one list" {
  contents = sort_out([:system, :packaged(:development), :discarded("a"), :packaged(:development)])
  expect contents.members.size == 2 and contents.members[:runtime].is_empty()
  expect contents.members[:development] == [1, 3]
  expect contents.discarded == [2] and contents.system == [0]
}
