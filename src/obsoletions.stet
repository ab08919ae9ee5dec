// Which packages an upgrade installs in place of each one that it removes.
import ./history { History }
import ./listing { Entry }
import ./packages { Name, Package }
import ./standing { Standings }
import ./takeovers { Takeover }

// Whether `heir` succeeds the package named `giver`, or took a path from it and has a file or a
// link there.
spec fn is_heir(
  heir: Package,
  giver: Name,
  successors: Set<(Package, Name)>,
  declared: Set<Takeover>,
  entries: [Entry],
) -> Bool {
  successors.has((heir, giver)) or any takeover in declared {
    takeover.giver == giver and takeover.taker == heir and is_file_or_link(entries, takeover.at)
  }
}

spec fn is_file_or_link(entries: [Entry], at: Size) -> Bool {
  at < entries.size and entries[at].content is not :directory
}

// Whether just the packages that are gone or folded are obsoleted: each by its heirs, and by the
// runtime package if it has none or was a runtime package itself.
pub spec fn are_all_obsoleted(
  obsoleted: Set<(Package, Name)>,
  standings: Standings,
  successors: Set<(Package, Name)>,
  declared: Set<Takeover>,
  entries: [Entry],
  history: History,
) -> Bool {
  every heir: Package, name: Name {
    obsoleted.has((heir, name))
      == (standings.get(name) is some(:folded | :gone)
        and (is_heir(heir, name, successors, declared, entries)
          or (heir == :runtime
            and (history.was_runtime(name)
              or not any other: Package { is_heir(other, name, successors, declared, entries) }))))
  }
}

// A package is obsoleted by those that took its files and links, and by its successors, so that an
// upgrade keeps what the user had. If there are none, the runtime package obsoletes it. Left
// installed, it would hold back the packages whose old version it requires. An earlier runtime
// package stands for the program, whatever became of its files, so the new one always obsoletes it.
pub fn declare(
  standings: Standings,
  successors: Set<(Package, Name)>,
  declared: Set<Takeover>,
  entries: [Entry],
  history: History,
) -> Set<(Package, Name)> {
  claim are_all_obsoleted(result, standings, successors, declared, entries, history)

  obsolete = Set.of(standings.keys().filter(name => standings[name].is_obsoleted))
  var found = successors.filter(((_, name)) => obsolete.has(name))
  var with_heir = Set.of(found.map(((_, name)) => copy name))
  for takeover in declared {
    invariant every heir: Package, name: Name {
      found.has((heir, name))
        == (obsolete.has(name)
          and (successors.has((heir, name)) or any done in declared {
            not _rest.has(done)
              and done.giver == name
              and done.taker == heir
              and is_file_or_link(entries, done.at)
          }))
    }

    invariant every name: Name {
      with_heir.has(name) == any heir: Package { found.has((heir, name)) }
    }

    if not obsolete.has(takeover.giver) or entries[takeover.at].content is :directory { continue }
    found.add((takeover.taker, takeover.giver))
    with_heir.add(takeover.giver)
  }

  spec by_heirs = found
  for name in obsolete {
    invariant every heir: Package, other: Name {
      found.has((heir, other))
        == (by_heirs.has((heir, other))
          or (heir == :runtime
            and obsolete.has(other)
            and not _rest.has(other)
            and (history.was_runtime(other) or not with_heir.has(other))))
    }

    if history.was_runtime(name) or not with_heir.has(name) { found.add((:runtime, name)) }
  }

  found
}
