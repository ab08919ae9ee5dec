// Folds tiny packages into their parents.
import ./hierarchy { Hierarchy }
import ./listing { Entry }
import ./packages { Fate, Package }
import ./policy { Policy }

// Each package that exists, and the one that ends up with its entries.
pub type Holders = Map<Package, Package>

// `packages` are the ones that were folded away.
pub data Folded { fates: List<Fate>, packages: List<Package>, holders: Holders }

// Whether what's placed in `origin` gets to `package`, to stay there or to be folded further.
spec fn reaches(
  origin: Package,
  package: Package,
  folded: [Package],
  hierarchy: Hierarchy,
) -> Bool {
  decreases hierarchy.depth(origin)

  origin == package
    or (origin != :runtime
      and folded.has(origin)
      and reaches(hierarchy.parent(origin), package, folded, hierarchy))
}

// Whether an entry that's placed with this fate is the package's own, or one that it receives.
spec fn gets(package: Package, fate: Fate, folded: [Package], hierarchy: Hierarchy) -> Bool {
  fate is :packaged(origin) and reaches(origin, package, folded, hierarchy)
}

spec fn exists(package: Package, fates: [Fate], folded: [Package], hierarchy: Hierarchy) -> Bool {
  package == :runtime or any fate in fates { gets(package, fate, folded, hierarchy) }
}

spec fn size_of(
  package: Package,
  entries: [Entry],
  fates: [Fate],
  folded: [Package],
  hierarchy: Hierarchy,
) -> Int {
  range_list(0, fates.size).sum(at => {
    if at < entries.size and gets(package, fates[at], folded, hierarchy) {
      entries[at].size()
    } else {
      0
    }
  })
}

// Whether the package exists, has a parent, and is under its limit with all that it receives.
spec fn is_tiny(
  package: Package,
  entries: [Entry],
  fates: [Fate],
  folded: [Package],
  policy: Policy,
) -> Bool {
  package != :runtime
    and exists(package, fates, folded, policy.hierarchy)
    and size_of(package, entries, fates, folded, policy.hierarchy) < policy.fold_below(package)
}

// The nearest of a package's ancestors that isn't folded, which may be itself.
pub spec fn holder_of(package: Package, folded: [Package], hierarchy: Hierarchy) -> Package {
  decreases hierarchy.depth(package)
  claim hierarchy.is_ancestor(result, package)

  if package == :runtime or not folded.has(package) { return package }
  holder_of(hierarchy.parent(package), folded, hierarchy)
}

// Whether `folded` names just the tiny packages, and `after` is `before` with each package's
// entries in its holder.
pub spec fn is_folded(
  after: [Fate],
  folded: [Package],
  entries: [Entry],
  before: [Fate],
  policy: Policy,
) -> Bool {
  (every package: Package {
    folded.has(package) == is_tiny(package, entries, before, folded, policy)
  })
    and after.size == before.size
    and every at in 0..before.size {
      if before[at] is :packaged(package) {
        after[at] == :packaged(holder_of(package, folded, policy.hierarchy))
      } else {
        after[at] == before[at]
      }
    }
}

// Whether `holders` has just the packages that exist, each with its holder.
pub spec fn are_holders(
  holders: Holders,
  folded: [Package],
  before: [Fate],
  hierarchy: Hierarchy,
) -> Bool {
  (every package: Package {
    holders.has(package) == exists(package, before, folded, hierarchy)
  }) and every package, holder in holders { holder == holder_of(package, folded, hierarchy) }
}

// Many sizes that each fit an Int needn't add up to one.
fn sizes(entries: [Entry], fates: [Fate]) -> Map<Package, i128> {
  require entries.size == fates.size

  var totals = Map<Package, i128>()
  totals[:runtime] = 0
  for at, fate in fates {
    if fate is :packaged(package) { totals.get_or_insert(package, 0) += entries[at].size() }
  }

  totals
}

fn find_holder(package: Package, tiny: Set<Package>, hierarchy: Hierarchy) -> Package {
  var holder = copy package
  while tiny.has(holder) { holder = hierarchy.parent(holder) }
  holder
}

pub fn fold(entries: [Entry], fates: [Fate], policy: Policy) -> Folded {
  require entries.size == fates.size
  claim is_folded(result.fates, result.packages, entries, fates, policy)
  claim are_holders(result.holders, result.packages, fates, policy.hierarchy)

  var totals = sizes(entries, fates), tiny = Set<Package>()
  for package in policy.hierarchy.children_first(totals.keys()) {
    size = totals.get(package) else continue
    if package != :runtime and size < policy.fold_below(package) {
      tiny.add(package)
      totals.get_or_insert(policy.hierarchy.parent(package), 0) += size
    }
  }

  holders =
    Map.of(totals.keys(), package => (copy package, find_holder(package, tiny, policy.hierarchy)))
  folded = fates.map(fate => if fate is :packaged(package) {
    Fate.packaged(holders[package])
  } else {
    fate
  })

  Folded { fates: folded, packages: tiny.keys(), holders }
}
