// Folds tiny packages into their parent, the runtime package.
import ./listing { Entry }
import ./packages { Fate, Package }
import ./policy { Policy }

// `packages` are the ones that were folded away.
pub data Folded { fates: List<Fate>, packages: List<Package> }

spec fn size_of(package: Package, entries: [Entry], fates: [Fate]) -> Int {
  range_list(0, fates.size).sum(at => {
    if at < entries.size and fates[at] == :packaged(package) { entries[at].size() } else { 0 }
  })
}

pub spec fn is_tiny(package: Package, entries: [Entry], fates: [Fate], policy: Policy) -> Bool {
  size_of(package, entries, fates) < policy.fold_below(package)
}

// Whether `after` is `before` with just its tiny packages moved to the runtime package, and
// `folded` names just those.
pub spec fn is_folded(
  after: [Fate],
  folded: [Package],
  entries: [Entry],
  before: [Fate],
  policy: Policy,
) -> Bool {
  (every package: Package {
    folded.has(package)
      == (package != :runtime
        and before.has(:packaged(package))
        and is_tiny(package, entries, before, policy))
  })
    and after.size == before.size
    and every at in 0..before.size {
      if before[at] is :packaged(package) and folded.has(package) {
        after[at] == :packaged(:runtime)
      } else {
        after[at] == before[at]
      }
    }
}

// Many sizes that each fit an Int needn't add up to one.
fn sizes(entries: [Entry], fates: [Fate]) -> Map<Package, i128> {
  require entries.size == fates.size
  claim every package: Package { result.has(package) == fates.has(:packaged(package)) }
  claim every package: Package {
    (result.get(package) else 0) == size_of(package, entries, fates)
  }

  var totals = Map<Package, i128>()
  for at, fate in fates {
    if fate is :packaged(package) { totals.get_or_insert(package, 0) += entries[at].size() }
  }

  totals
}

pub fn fold(entries: [Entry], fates: [Fate], policy: Policy) -> Folded {
  require entries.size == fates.size
  claim is_folded(result.fates, result.packages, entries, fates, policy)

  var tiny = Set<Package>()
  for package, size in sizes(entries, fates) {
    if package != :runtime and size < policy.fold_below(package) { tiny.add(package) }
  }

  prove every package: Package {
    tiny.has(package)
      == (package != :runtime
        and fates.has(:packaged(package))
        and is_tiny(package, entries, fates, policy))
  }

  folded = fates.map(fate => {
    if fate is :packaged(package) and tiny.has(package) { Fate.packaged(:runtime) } else { fate }
  })

  Folded { fates: folded, packages: tiny.keys() }
}
