// What became of each package of an earlier release.
import ./history { History }
import ./packages { Name, Package }
import ./policy { Policy }

// Whether `names` has just the earlier packages that a `keep` statement matches, and that are
// neither still shipped nor folded.
pub spec fn are_all_kept(
  names: Set<Name>,
  current: Set<Name>,
  folded: [Package],
  policy: Policy,
  history: History,
) -> Bool {
  every name: Name {
    names.has(name)
      == (history.packages.has(name)
        and policy.asks_to_keep(name)
        and not current.has(name)
        and not any package in folded { policy.name_of(package) == name })
  }
}

// The earlier packages that would be gone, but are left installed. A folded one can't be, since its
// holder provides its name.
pub fn kept_packages(
  current: Set<Name>,
  folded: [Package],
  policy: Policy,
  history: History,
) -> Set<Name> {
  claim are_all_kept(result, current, folded, policy, history)

  provided = Set.of(folded.map(package => policy.name_of(package)))
  dropped = history.packages.difference(current).difference(provided)
  dropped.filter(name => policy.asks_to_keep(name))
}

// Whether another program now ships this package. `own` are those that this release ships or folds.
pub spec fn has_moved(name: Name, own: [Package], policy: Policy) -> Bool {
  policy.is_external(name) and not any package in own { policy.name_of(package) == name }
}

pub fn moved_packages(own: [Package], policy: Policy) -> Set<Name> {
  claim every name: Name { result.has(name) == has_moved(name, own, policy) }

  policy.external_names().difference(Set.of(own.map(package => policy.name_of(package))))
}
