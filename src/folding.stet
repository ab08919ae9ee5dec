// Folds tiny packages into their parents.
import ./hierarchy { Hierarchy }
import ./listing { Entry }
import ./packages { Fate, Package }
import ./policy { Policy }

part proofs/folding

// Each package that exists, and the one that ends up with its entries.
pub type Holders = Map<Package, Package>

// `packages` are the ones that were folded away.
pub data Folded { fates: List<Fate>, packages: List<Package>, holders: Holders }

// Whether what's placed in `origin` gets to `package`, to stay there or to be folded further.
spec fn reaches(
  origin: Package,
  package: Package,
  folded: [Package],
  hierarchy: Hierarchy,
) -> Bool {
  decreases hierarchy.depth(origin)

  origin == package
    or (origin != :runtime
      and folded.has(origin)
      and reaches(hierarchy.parent(origin), package, folded, hierarchy))
}

// Whether an entry that's placed with this fate is the package's own, or one that it receives.
spec fn gets(package: Package, fate: Fate, folded: [Package], hierarchy: Hierarchy) -> Bool {
  fate is :packaged(origin) and reaches(origin, package, folded, hierarchy)
}

spec fn exists(package: Package, fates: [Fate], folded: [Package], hierarchy: Hierarchy) -> Bool {
  package == :runtime or any fate in fates { gets(package, fate, folded, hierarchy) }
}

spec fn size_of(
  package: Package,
  entries: [Entry],
  fates: [Fate],
  folded: [Package],
  hierarchy: Hierarchy,
) -> Int {
  range_list(0, fates.size).sum(at => {
    if at < entries.size and gets(package, fates[at], folded, hierarchy) {
      entries[at].size()
    } else {
      0
    }
  })
}

// Whether the package exists, has a parent, and is under its limit with all that it receives.
spec fn is_tiny(
  package: Package,
  entries: [Entry],
  fates: [Fate],
  folded: [Package],
  policy: Policy,
) -> Bool {
  package != :runtime
    and exists(package, fates, folded, policy.hierarchy)
    and size_of(package, entries, fates, folded, policy.hierarchy) < policy.fold_below(package)
}

// The nearest of a package's ancestors that isn't folded, which may be itself.
pub spec fn holder_of(package: Package, folded: [Package], hierarchy: Hierarchy) -> Package {
  decreases hierarchy.depth(package)
  claim hierarchy.is_ancestor(result, package)

  if package == :runtime or not folded.has(package) { return package }
  holder_of(hierarchy.parent(package), folded, hierarchy)
}

// Whether `folded` names just the tiny packages, and `after` is `before` with each package's
// entries in its holder.
pub spec fn is_folded(
  after: [Fate],
  folded: [Package],
  entries: [Entry],
  before: [Fate],
  policy: Policy,
) -> Bool {
  (every package: Package {
    folded.has(package) == is_tiny(package, entries, before, folded, policy)
  })
    and after.size == before.size
    and every at in 0..before.size {
      if before[at] is :packaged(package) {
        after[at] == :packaged(holder_of(package, folded, policy.hierarchy))
      } else {
        after[at] == before[at]
      }
    }
}

// Whether `holders` has just the packages that exist, each with its holder.
pub spec fn are_holders(
  holders: Holders,
  folded: [Package],
  before: [Fate],
  hierarchy: Hierarchy,
) -> Bool {
  (every package: Package {
    holders.has(package) == exists(package, before, folded, hierarchy)
  }) and every package, holder in holders { holder == holder_of(package, folded, hierarchy) }
}

// Whether each packaged entry is in the package that `holders` gives for the one it was placed in.
pub spec fn is_held(after: [Fate], holders: Holders, before: [Fate]) -> Bool {
  after.size == before.size and every at, fate in before {
    if fate is :packaged(package) {
      holders.get(package) is some(holder) and after[at] == :packaged(holder)
    }
  }
}

// Whether `totals` has just the packages that exist so far, each with its size.
spec fn are_totals(
  totals: Map<Package, i128>,
  entries: [Entry],
  fates: [Fate],
  folded: [Package],
  hierarchy: Hierarchy,
) -> Bool {
  (every package: Package {
    totals.has(package) == exists(package, fates, folded, hierarchy)
  })
    and every package: Package {
      (totals.get(package) else 0) == size_of(package, entries, fates, folded, hierarchy)
    }
}

// Many sizes that each fit an Int needn't add up to one.
fn sizes(entries: [Entry], fates: [Fate]) -> Map<Package, i128> {
  require entries.size == fates.size
  claim every hierarchy: Hierarchy { are_totals(result, entries, fates, [], hierarchy) }

  var totals = Map<Package, i128>()
  totals[:runtime] = 0
  for at, fate in fates {
    invariant every hierarchy: Hierarchy { are_totals(totals, entries, fates[..at], [], hierarchy) }

    if fate is :packaged(package) { totals.get_or_insert(package, 0) += entries[at].size() }
  }

  totals
}

fn holders_of(packages: [Package], tiny: Set<Package>, hierarchy: Hierarchy) -> Holders {
  require not tiny.has(:runtime)
  claim every package: Package { result.has(package) == packages.has(package) }
  claim every package, holder in result { holder == holder_of(package, tiny.keys(), hierarchy) }

  var holders = Holders()
  for package in packages {
    var holder = copy package
    while tiny.has(holder) {
      invariant holder_of(holder, tiny.keys(), hierarchy)
        == holder_of(package, tiny.keys(), hierarchy)

      holder = hierarchy.parent(holder)
    }

    holders[package] = holder
  }

  holders
}

pub fn fold(entries: [Entry], fates: [Fate], policy: Policy) -> Folded {
  require entries.size == fates.size
  claim is_folded(result.fates, result.packages, entries, fates, policy)
  claim are_holders(result.holders, result.packages, fates, policy.hierarchy)
  claim is_held(result.fates, result.holders, fates)

  // A holder is shipped, so what it provides and requires gets written.
  claim every _, holder in result.holders {
    holder == :runtime or result.fates.has(:packaged(holder))
  }

  var totals = sizes(entries, fates), tiny = Set<Package>()
  hierarchy = policy.hierarchy
  order = hierarchy.children_first(totals.keys())
  for at, package in order {
    invariant are_totals(totals, entries, fates, tiny.keys(), hierarchy)
    invariant every other, _ in totals { order.has(other) }
    invariant every other: Package {
      tiny.has(other)
        == (order[..at].has(other)
          and other != :runtime
          and totals.get(other) is some(total)
          and total < policy.fold_below(other))
    }

    size = totals.get(package) else continue
    if package != :runtime and size < policy.fold_below(package) {
      prove not order[..at].has(package) and not order[..at].has(hierarchy.parent(package))
      spec before = tiny.keys()
      tiny.add(package)
      totals.get_or_insert(hierarchy.parent(package), 0) += size
      prove is_next(tiny.keys(), before, package, hierarchy)
      prove every other: Package {
        totals.has(other) == exists(other, fates, tiny.keys(), hierarchy)
      } by {
        only_its_parent_appears(other, fates, tiny.keys(), before, package, hierarchy)
      }

      prove every other: Package {
        (totals.get(other) else 0) == size_of(other, entries, fates, tiny.keys(), hierarchy)
      } by {
        only_its_parent_grows(other, entries, fates, tiny.keys(), before, package, hierarchy)
      }
    }
  }

  holders = holders_of(totals.keys(), tiny, hierarchy)
  folded = fates.map(fate => if fate is :packaged(package) {
    Fate.packaged(holders[package])
  } else {
    fate
  })

  proof holders_have_entries(holders, folded, tiny.keys(), entries, fates, policy)
  Folded { fates: folded, packages: tiny.keys(), holders }
}
