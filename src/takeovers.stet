// The declarations that let an upgrade move files between packages.
import ./history { History, Owner }
import ./listing { Entry }
import ./packages { Fate, Name, Package }
import ./paths { is_below }
import ./policy { Policy }
import ./requirements { Requirements }
import ./standing { Standings }
import ./tree { Tree }

part proofs/takeovers

// `taker` takes the path at this position in the tree from the package named `giver`.
pub data Takeover { taker: Package, giver: Name, at: Size }

// Owners are compared by name, which is all that a package manager knows them by.
pub spec fn are_all_declared(
  takeovers: Set<Takeover>,
  entries: [Entry],
  fates: [Fate],
  standings: Standings,
  policy: Policy,
  history: History,
) -> Bool {
  every takeover: Takeover {
    takeovers.has(takeover)
      == ((takes_same_path(takeover, entries, fates, standings, history)
          or takes_implied_directory(takeover, entries, fates, history)
          or takes_system_directory(takeover, entries, fates, history))
        and takeover.giver != policy.name_of(takeover.taker))
  }
}

spec fn has_the_entry(takeover: Takeover, entries: [Entry], fates: [Fate]) -> Bool {
  takeover.at < entries.size and fates.get(takeover.at) == :packaged(takeover.taker)
}

spec fn takes_same_path(
  takeover: Takeover,
  entries: [Entry],
  fates: [Fate],
  standings: Standings,
  history: History,
) -> Bool {
  has_the_entry(takeover, entries, fates)
    and gives_up(takeover.giver, entries[takeover.at], standings, history)
}

// The taker has a file or a link, and the giver had an entry below it.
spec fn takes_implied_directory(
  takeover: Takeover,
  entries: [Entry],
  fates: [Fate],
  history: History,
) -> Bool {
  has_the_entry(takeover, entries, fates)
    and entries[takeover.at].content is not :directory
    and history.held_below(takeover.giver, entries[takeover.at].path)
}

spec fn takes_system_directory(
  takeover: Takeover,
  entries: [Entry],
  fates: [Fate],
  history: History,
) -> Bool {
  is_in_the_way(takeover.giver, takeover.at, entries, fates, history)
    and has_entry_below(takeover, entries, fates)
}

// Whether the package had a file or a link where the base system now has a directory.
spec fn is_in_the_way(
  name: Name,
  at: Size,
  entries: [Entry],
  fates: [Fate],
  history: History,
) -> Bool {
  at < entries.size
    and fates.get(at) is some(:system)
    and history.held_file_or_link(name, entries[at].path)
}

spec fn has_entry_below(takeover: Takeover, entries: [Entry], fates: [Fate]) -> Bool {
  takeover.at < entries.size and any inside in 0..entries.size {
    fates.get(inside) == :packaged(takeover.taker)
      and is_below(entries[inside].path, entries[takeover.at].path)
  }
}

// Whether the package named `giver` had something that this entry replaces. One that's kept or has
// moved shares its directories.
spec fn gives_up(giver: Name, entry: Entry, standings: Standings, history: History) -> Bool {
  if standings.get(giver) is some(:kept | :moved) and entry.content is :directory {
    history.held_file_or_link(giver, entry.path)
  } else {
    history.held(giver, entry.path)
  }
}

pub fn declare(
  tree: Tree,
  fates: [Fate],
  standings: Standings,
  policy: Policy,
  history: History,
) -> Set<Takeover> {
  require tree.entries.size == fates.size
  claim are_all_declared(result, tree.entries, fates, standings, policy, history)

  var found = of_same_paths(tree.entries, fates, standings, policy, history)
  found.add_all(of_implied_directories(tree, fates, policy, history))
  found.add_all(of_system_directories(tree, fates, policy, history))
  found
}

// A package takes nothing over from its own earlier versions, which it upgrades.
fn take_over(edit found: Set<Takeover>, taker: Package, at: Size, givers: [Owner], policy: Policy) {
  claim every takeover: Takeover {
    found.has(takeover)
      == ((old found).has(takeover)
        or (takeover.at == at
          and takeover.taker == taker
          and takeover.giver != policy.name_of(taker)
          and any giver in givers { giver.name == takeover.giver }))
  }

  name = policy.name_of(taker)
  for giver in givers {
    if giver.name != name { found.add(Takeover { taker, giver: giver.name, at }) }
  }
}

fn of_same_paths(
  entries: [Entry],
  fates: [Fate],
  standings: Standings,
  policy: Policy,
  history: History,
) -> Set<Takeover> {
  require entries.size == fates.size
  claim every takeover: Takeover {
    result.has(takeover)
      == (takes_same_path(takeover, entries, fates, standings, history)
        and takeover.giver != policy.name_of(takeover.taker))
  }

  var found = Set<Takeover>()
  for at, entry in entries {
    invariant every takeover: Takeover {
      found.has(takeover)
        == (takeover.at < at
          and takes_same_path(takeover, entries, fates, standings, history)
          and takeover.giver != policy.name_of(takeover.taker))
    }

    :packaged(taker) = fates[at] else continue
    owners = history.owners.get(entry.path) else continue
    if entry.content is :directory {
      givers = owners.filter(owner => not shares_directory(owner, standings))
      take_over(edit found, taker, at, givers, policy)
    } else {
      take_over(edit found, taker, at, owners, policy)
    }
  }

  found
}

fn shares_directory(owner: Owner, standings: Standings) -> Bool {
  owner.has_directory and standings.get(owner.name)?.shares_directories == true
}

// Whether the taker has a file or a link above this earlier path, which the giver owned.
spec fn buries(
  takeover: Takeover,
  path: Text,
  owners: [Owner],
  entries: [Entry],
  fates: [Fate],
) -> Bool {
  has_the_entry(takeover, entries, fates)
    and entries[takeover.at].content is not :directory
    and is_below(path, entries[takeover.at].path)
    and any owner in owners { owner.name == takeover.giver }
}

fn of_implied_directories(
  tree: Tree,
  fates: [Fate],
  policy: Policy,
  history: History,
) -> Set<Takeover> {
  require tree.entries.size == fates.size
  claim every takeover: Takeover {
    result.has(takeover)
      == (takes_implied_directory(takeover, tree.entries, fates, history)
        and takeover.giver != policy.name_of(takeover.taker))
  }

  var found = Set<Takeover>()
  for path, owners in history.owners {
    invariant every takeover: Takeover {
      found.has(takeover)
        == (takeover.giver != policy.name_of(takeover.taker)
          and any done, its_owners in history.owners {
            not _rest.has(done) and buries(takeover, done, its_owners, tree.entries, fates)
          })
    }

    // Most paths are still in the build, and so have only directories above them.
    if tree.find(path) is some(same) {
      proof tree.has_directories_above(same)
      continue
    }

    above = tree.above(path)
    spec before = found
    for count, at in above {
      invariant every takeover: Takeover {
        found.has(takeover)
          == (before.has(takeover)
            or (above[..count].has(takeover.at)
              and takeover.giver != policy.name_of(takeover.taker)
              and buries(takeover, path, owners, tree.entries, fates)))
      }

      if tree.entries[at].content is not :directory and fates[at] is :packaged(taker) {
        take_over(edit found, taker, at, owners, policy)
      }
    }
  }

  found
}

// The earlier packages that are in the way of each of the base system's directories, if any are.
fn obstacles(entries: [Entry], fates: [Fate], history: History) -> Map<Size, List<Owner>> {
  require entries.size == fates.size
  claim every name: Name, at: Size {
    is_in_the_way(name, at, entries, fates, history)
      == (result.get(at) is some(givers) and any giver in givers { giver.name == name })
  }

  var found = Map<Size, List<Owner>>()
  for at, entry in entries {
    if fates[at] is :system and history.owners.get(entry.path) is some(owners) {
      givers = owners.filter(owner => not owner.has_directory)
      if not givers.is_empty() { found[at] = givers }
    }
  }

  found
}

// No package owns such a directory, so each that's unpacked through it has to clear the way itself.
fn of_system_directories(
  tree: Tree,
  fates: [Fate],
  policy: Policy,
  history: History,
) -> Set<Takeover> {
  require tree.entries.size == fates.size
  claim every takeover: Takeover {
    result.has(takeover)
      == (takes_system_directory(takeover, tree.entries, fates, history)
        and takeover.giver != policy.name_of(takeover.taker))
  }

  var found = Set<Takeover>()
  in_the_way = obstacles(tree.entries, fates, history)
  if in_the_way.is_empty() { return found }
  for inside, entry in tree.entries {
    invariant every takeover: Takeover {
      found.has(takeover)
        == (is_in_the_way(takeover.giver, takeover.at, tree.entries, fates, history)
          and has_entry_below(takeover, tree.entries, fates[..inside])
          and takeover.giver != policy.name_of(takeover.taker))
    }

    :packaged(taker) = fates[inside] else continue
    above = tree.above(entry.path)
    spec before = found
    for count, at in above {
      invariant every takeover: Takeover {
        found.has(takeover)
          == (before.has(takeover)
            or (above[..count].has(takeover.at)
              and takeover.taker == taker
              and takeover.giver != policy.name_of(taker)
              and is_in_the_way(takeover.giver, takeover.at, tree.entries, fates, history)))
      }

      if in_the_way.get(at) is some(givers) { take_over(edit found, taker, at, givers, policy) }
    }
  }

  found
}

// Whether this entry can't be unpacked as it's listed while the earlier package is installed: one
// of the two has a file or a link, at or above a path of the other's.
pub spec fn clashes(entry: Entry, name: Name, history: History) -> Bool {
  any path: Text { clashes_at(entry, name, path, history) }
}

spec fn clashes_at(entry: Entry, name: Name, path: Text, history: History) -> Bool {
  (history.held_file_or_link(name, path)
      and (path == entry.path or (path.size > 0 and is_below(entry.path, path))))
    or (entry.content is not :directory
      and history.held(name, path)
      and (path == entry.path or is_below(path, entry.path)))
}

// Whether installing these packages upgrades the earlier package, or takes something over from it.
pub spec fn displaces(
  installed: Set<Package>,
  name: Name,
  declared: Set<Takeover>,
  policy: Policy,
) -> Bool {
  (any package in installed { policy.name_of(package) == name })
    or any takeover in declared { takeover.giver == name and installed.has(takeover.taker) }
}
