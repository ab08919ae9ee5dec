// The declarations that let an upgrade move files between packages.
import ./history { History }
import ./listing { Entry }
import ./packages { Fate, Name, Package }
import ./policy { Policy }

// `taker` now has the entry at this position in the tree, which the package named `giver` had.
pub data Takeover { taker: Package, giver: Name, at: Size }

// Owners are compared by name, which is all that a package manager knows them by.
pub spec fn are_all_declared(
  takeovers: Set<Takeover>,
  entries: [Entry],
  fates: [Fate],
  policy: Policy,
  history: History,
) -> Bool {
  every takeover: Takeover {
    takeovers.has(takeover)
      == (takeover.at < entries.size
        and takeover.at < fates.size
        and fates[takeover.at] == :packaged(takeover.taker)
        and history.held(takeover.giver, entries[takeover.at].path)
        and takeover.giver != policy.name_of(takeover.taker))
  }
}

pub fn takeovers(
  entries: [Entry],
  fates: [Fate],
  policy: Policy,
  history: History,
) -> Set<Takeover> {
  require entries.size == fates.size
  claim are_all_declared(result, entries, fates, policy, history)

  var found = Set<Takeover>()
  for at, entry in entries {
    invariant are_all_declared(found, entries, fates[..at], policy, history)

    :packaged(taker) = fates[at] else continue
    givers = history.owners.get(entry.path) else continue
    name = policy.name_of(taker)
    spec before = found
    for done, giver in givers {
      invariant every takeover: Takeover {
        found.has(takeover)
          == (before.has(takeover)
            or (takeover.at == at
              and takeover.taker == taker
              and takeover.giver != name
              and givers[..done].has(takeover.giver)))
      }

      if giver != name { found.add(Takeover { taker, giver, at }) }
    }
  }

  found
}

// Whether just the packages that are gone are obsoleted, each by those that took something from it,
// or else by the runtime package.
pub spec fn are_all_obsoleted(
  obsoleted: Set<(Package, Name)>,
  current: Set<Name>,
  declared: Set<Takeover>,
  history: History,
) -> Bool {
  every heir: Package, name: Name {
    obsoleted.has((heir, name))
      == (not current.has(name)
        and if any takeover in declared { takeover.giver == name } {
          any takeover in declared { takeover.giver == name and takeover.taker == heir }
        } else {
          heir == :runtime and history.packages.has(name)
        })
  }
}

// A package that's gone is obsoleted by those that took its entries, so that an upgrade keeps the
// files that the user had. If none did, the runtime package obsoletes it. Left installed, it would
// hold back the packages whose old version it requires.
pub fn obsoletions(
  current: Set<Name>,
  declared: Set<Takeover>,
  history: History,
) -> Set<(Package, Name)> {
  claim are_all_obsoleted(result, current, declared, history)

  var found = Set<(Package, Name)>(), without_heir = history.packages.difference(current)
  for takeover in declared {
    invariant every heir: Package, name: Name {
      found.has((heir, name))
        == (not current.has(name) and any done in declared {
          not _rest.has(done) and done.giver == name and done.taker == heir
        })
    }

    invariant every name: Name {
      without_heir.has(name)
        == (history.packages.has(name)
          and not current.has(name)
          and not any done in declared { not _rest.has(done) and done.giver == name })
    }

    if current.has(takeover.giver) { continue }
    found.add((takeover.taker, takeover.giver))
    without_heir.swap_remove(takeover.giver)
  }

  spec by_heirs = found
  for name in without_heir {
    invariant every heir: Package, gone: Name {
      found.has((heir, gone))
        == (by_heirs.has((heir, gone))
          or (heir == :runtime and without_heir.has(gone) and not _rest.has(gone)))
    }

    found.add((:runtime, name))
  }

  found
}
