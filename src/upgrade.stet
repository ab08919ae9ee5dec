// The declarations that let an upgrade move files between packages.
import ./history { History }
import ./listing { Entry }
import ./packages { Fate, Name, Package }
import ./policy { Policy }

// `taker` now has the entry at this position in the tree, which the package named `giver` had.
pub data Takeover { taker: Package, giver: Name, at: Size }

// Owners are compared by name, which is all that a package manager knows them by.
pub spec fn are_all_declared(
  takeovers: Set<Takeover>,
  entries: [Entry],
  fates: [Fate],
  policy: Policy,
  history: History,
) -> Bool {
  every takeover: Takeover {
    takeovers.has(takeover)
      == (takeover.at < entries.size
        and takeover.at < fates.size
        and fates[takeover.at] == :packaged(takeover.taker)
        and history.held(takeover.giver, entries[takeover.at].path)
        and takeover.giver != policy.name_of(takeover.taker))
  }
}

pub fn takeovers(
  entries: [Entry],
  fates: [Fate],
  policy: Policy,
  history: History,
) -> Set<Takeover> {
  require entries.size == fates.size
  claim are_all_declared(result, entries, fates, policy, history)

  var found = Set<Takeover>()
  for at, entry in entries {
    invariant are_all_declared(found, entries, fates[..at], policy, history)

    :packaged(taker) = fates[at] else continue
    givers = history.owners.get(entry.path) else continue
    name = policy.name_of(taker)
    spec before = found
    for done, giver in givers {
      invariant every takeover: Takeover {
        found.has(takeover)
          == (before.has(takeover)
            or (takeover.at == at
              and takeover.taker == taker
              and takeover.giver != name
              and givers[..done].has(takeover.giver)))
      }

      if giver != name { found.add(Takeover { taker, giver, at }) }
    }
  }

  found
}

// A package that's gone is obsoleted by those that took its entries, so that an upgrade keeps the
// files that the user had. If none did, the runtime package obsoletes it. Left installed, it would
// hold back the packages whose old version it requires.
pub fn obsoletions(
  shipped: Set<Name>,
  declared: Set<Takeover>,
  history: History,
) -> Set<(Package, Name)> {
  var found = Set<(Package, Name)>(), without_heir = history.packages.difference(shipped)
  for takeover in declared {
    if shipped.has(takeover.giver) { continue }
    found.add((takeover.taker, takeover.giver))
    without_heir.swap_remove(takeover.giver)
  }

  for name in without_heir { found.add((:runtime, name)) }
  found
}
