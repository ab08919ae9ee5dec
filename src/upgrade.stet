// The declarations that let an upgrade move files between packages.
import ./folding { Holders }
import ./history { History, Index, Owner }
import ./listing { Entry }
import ./packages { Fate, Name, Package }
import ./paths { is_below }
import ./policy { Policy }
import ./requirements { Requirements }
import ./tree { Tree }

part proofs/upgrade

// `taker` takes the path at this position in the tree from the package named `giver`.
pub data Takeover { taker: Package, giver: Name, at: Size }

// Whether `names` has just the earlier packages that a `keep` statement matches, and that are
// neither still shipped nor folded.
pub spec fn are_all_kept(
  names: Set<Name>,
  current: Set<Name>,
  folded: [Package],
  policy: Policy,
  history: History,
) -> Bool {
  every name: Name {
    names.has(name)
      == (history.packages.has(name)
        and policy.asks_to_keep(name)
        and not current.has(name)
        and not any package in folded { policy.name_of(package) == name })
  }
}

// The earlier packages that would be gone, but are left installed. A folded one can't be, since its
// holder provides its name.
pub fn kept_packages(
  current: Set<Name>,
  folded: [Package],
  policy: Policy,
  history: History,
) -> Set<Name> {
  claim are_all_kept(result, current, folded, policy, history)

  provided = Set.of(folded.map(package => policy.name_of(package)))
  dropped = history.packages.difference(current).difference(provided)
  dropped.filter(name => policy.asks_to_keep(name))
}

// Whether another program now ships this package. `own` are those that this release ships or folds.
pub spec fn has_moved(name: Name, own: [Package], policy: Policy) -> Bool {
  policy.is_external(name) and not any package in own { policy.name_of(package) == name }
}

pub fn moved_packages(own: [Package], policy: Policy) -> Set<Name> {
  claim every name: Name { result.has(name) == has_moved(name, own, policy) }

  policy.external_names().difference(Set.of(own.map(package => policy.name_of(package))))
}

// Owners are compared by name, which is all that a package manager knows them by.
pub spec fn are_all_declared(
  takeovers: Set<Takeover>,
  entries: [Entry],
  fates: [Fate],
  sharers: Set<Name>,
  policy: Policy,
  history: History,
) -> Bool {
  every takeover: Takeover {
    takeovers.has(takeover)
      == ((takes_same_path(takeover, entries, fates, sharers, history)
          or takes_implied_directory(takeover, entries, fates, history)
          or takes_system_directory(takeover, entries, fates, history))
        and takeover.giver != policy.name_of(takeover.taker))
  }
}

spec fn has_the_entry(takeover: Takeover, entries: [Entry], fates: [Fate]) -> Bool {
  takeover.at < entries.size and fates.get(takeover.at) == :packaged(takeover.taker)
}

spec fn takes_same_path(
  takeover: Takeover,
  entries: [Entry],
  fates: [Fate],
  sharers: Set<Name>,
  history: History,
) -> Bool {
  has_the_entry(takeover, entries, fates)
    and gives_up(takeover.giver, entries[takeover.at], sharers, history)
}

// The taker has a file or a link, and the giver had an entry below it.
spec fn takes_implied_directory(
  takeover: Takeover,
  entries: [Entry],
  fates: [Fate],
  history: History,
) -> Bool {
  has_the_entry(takeover, entries, fates)
    and entries[takeover.at].content is not :directory
    and history.held_below(takeover.giver, entries[takeover.at].path)
}

spec fn takes_system_directory(
  takeover: Takeover,
  entries: [Entry],
  fates: [Fate],
  history: History,
) -> Bool {
  is_in_the_way(takeover.giver, takeover.at, entries, fates, history)
    and has_entry_below(takeover, entries, fates)
}

// Whether the package had a file or a link where the base system now has a directory.
spec fn is_in_the_way(
  name: Name,
  at: Size,
  entries: [Entry],
  fates: [Fate],
  history: History,
) -> Bool {
  at < entries.size
    and fates.get(at) is some(:system)
    and history.held_file_or_link(name, entries[at].path)
}

spec fn has_entry_below(takeover: Takeover, entries: [Entry], fates: [Fate]) -> Bool {
  takeover.at < entries.size and any inside in 0..entries.size {
    fates.get(inside) == :packaged(takeover.taker)
      and is_below(entries[inside].path, entries[takeover.at].path)
  }
}

// Whether the package named `giver` had something that this entry replaces. Those in `sharers` stay
// installed beside this release, so they share their directories: a takeover would force them out.
spec fn gives_up(giver: Name, entry: Entry, sharers: Set<Name>, history: History) -> Bool {
  if sharers.has(giver) and entry.content is :directory {
    history.held_file_or_link(giver, entry.path)
  } else {
    history.held(giver, entry.path)
  }
}

pub fn takeovers(
  tree: Tree,
  fates: [Fate],
  sharers: Set<Name>,
  policy: Policy,
  history: History,
) -> Set<Takeover> {
  require tree.entries.size == fates.size
  claim are_all_declared(result, tree.entries, fates, sharers, policy, history)

  var found = of_same_paths(tree.entries, fates, sharers, policy, history)
  found.add_all(of_implied_directories(tree, fates, policy, history))
  found.add_all(of_system_directories(tree, fates, policy, history))
  found
}

fn of_same_paths(
  entries: [Entry],
  fates: [Fate],
  sharers: Set<Name>,
  policy: Policy,
  history: History,
) -> Set<Takeover> {
  require entries.size == fates.size
  claim every takeover: Takeover {
    result.has(takeover)
      == (takes_same_path(takeover, entries, fates, sharers, history)
        and takeover.giver != policy.name_of(takeover.taker))
  }

  var found = Set<Takeover>()
  for at, entry in entries {
    invariant every takeover: Takeover {
      found.has(takeover)
        == (takeover.at < at
          and takes_same_path(takeover, entries, fates, sharers, history)
          and takeover.giver != policy.name_of(takeover.taker))
    }

    :packaged(taker) = fates[at] else continue
    owners = history.owners.get(entry.path) else continue
    name = policy.name_of(taker)
    spec before = found
    for done, owner in owners {
      invariant every takeover: Takeover {
        found.has(takeover)
          == (before.has(takeover)
            or (takeover.at == at
              and takeover.taker == taker
              and takeover.giver != name
              and any other in owners[..done] {
                other.name == takeover.giver and not is_shared(entry, other, sharers)
              }))
      }

      if owner.name == name or is_shared(entry, owner, sharers) { continue }
      found.add(Takeover { taker, giver: owner.name, at })
    }
  }

  found
}

fn is_shared(entry: Entry, owner: Owner, sharers: Set<Name>) -> Bool {
  entry.content is :directory and owner.has_directory and sharers.has(owner.name)
}

fn take_over(edit found: Set<Takeover>, taker: Package, at: Size, givers: [Owner], policy: Policy) {
  claim every takeover: Takeover {
    found.has(takeover)
      == ((old found).has(takeover)
        or (takeover.at == at
          and takeover.taker == taker
          and takeover.giver != policy.name_of(taker)
          and any giver in givers { giver.name == takeover.giver }))
  }

  name = policy.name_of(taker)
  for giver in givers {
    if giver.name != name { found.add(Takeover { taker, giver: giver.name, at }) }
  }
}

// Whether the taker has a file or a link above this earlier path, which the giver owned.
spec fn buries(
  takeover: Takeover,
  path: Text,
  owners: [Owner],
  entries: [Entry],
  fates: [Fate],
) -> Bool {
  has_the_entry(takeover, entries, fates)
    and entries[takeover.at].content is not :directory
    and is_below(path, entries[takeover.at].path)
    and any owner in owners { owner.name == takeover.giver }
}

fn of_implied_directories(
  tree: Tree,
  fates: [Fate],
  policy: Policy,
  history: History,
) -> Set<Takeover> {
  require tree.entries.size == fates.size
  claim every takeover: Takeover {
    result.has(takeover)
      == (takes_implied_directory(takeover, tree.entries, fates, history)
        and takeover.giver != policy.name_of(takeover.taker))
  }

  var found = Set<Takeover>()
  for path, owners in history.owners {
    invariant every takeover: Takeover {
      found.has(takeover)
        == (takeover.giver != policy.name_of(takeover.taker)
          and any done, its_owners in history.owners {
            not _rest.has(done) and buries(takeover, done, its_owners, tree.entries, fates)
          })
    }

    // Most paths are still in the build, and so have only directories above them.
    if tree.find(path) is some(same) {
      proof tree.has_directories_above(same)
      continue
    }

    above = tree.above(path)
    spec before = found
    for count, at in above {
      invariant every takeover: Takeover {
        found.has(takeover)
          == (before.has(takeover)
            or (above[..count].has(takeover.at)
              and takeover.giver != policy.name_of(takeover.taker)
              and buries(takeover, path, owners, tree.entries, fates)))
      }

      if tree.entries[at].content is not :directory and fates[at] is :packaged(taker) {
        take_over(edit found, taker, at, owners, policy)
      }
    }
  }

  found
}

// The earlier packages that are in the way of each of the base system's directories, if any are.
fn obstacles(entries: [Entry], fates: [Fate], history: History) -> Map<Size, List<Owner>> {
  require entries.size == fates.size
  claim every name: Name, at: Size {
    is_in_the_way(name, at, entries, fates, history)
      == (result.get(at) is some(givers) and any giver in givers { giver.name == name })
  }

  var found = Map<Size, List<Owner>>()
  for at, entry in entries {
    if fates[at] is :system and history.owners.get(entry.path) is some(owners) {
      givers = owners.filter(owner => not owner.has_directory)
      if not givers.is_empty() { found[at] = givers }
    }
  }

  found
}

// No package owns such a directory, so each that's unpacked through it has to clear the way itself.
fn of_system_directories(
  tree: Tree,
  fates: [Fate],
  policy: Policy,
  history: History,
) -> Set<Takeover> {
  require tree.entries.size == fates.size
  claim every takeover: Takeover {
    result.has(takeover)
      == (takes_system_directory(takeover, tree.entries, fates, history)
        and takeover.giver != policy.name_of(takeover.taker))
  }

  var found = Set<Takeover>()
  in_the_way = obstacles(tree.entries, fates, history)
  if in_the_way.is_empty() { return found }
  for inside, entry in tree.entries {
    invariant every takeover: Takeover {
      found.has(takeover)
        == (is_in_the_way(takeover.giver, takeover.at, tree.entries, fates, history)
          and has_entry_below(takeover, tree.entries, fates[..inside])
          and takeover.giver != policy.name_of(takeover.taker))
    }

    :packaged(taker) = fates[inside] else continue
    above = tree.above(entry.path)
    spec before = found
    for count, at in above {
      invariant every takeover: Takeover {
        found.has(takeover)
          == (before.has(takeover)
            or (above[..count].has(takeover.at)
              and takeover.taker == taker
              and takeover.giver != policy.name_of(taker)
              and is_in_the_way(takeover.giver, takeover.at, tree.entries, fates, history)))
      }

      if in_the_way.get(at) is some(givers) { take_over(edit found, taker, at, givers, policy) }
    }
  }

  found
}

// Whether this entry can't be unpacked as it's listed while the earlier package is installed: one
// of the two has a file or a link, at or above a path of the other's.
pub spec fn clashes(entry: Entry, name: Name, history: History) -> Bool {
  any path: Text { clashes_at(entry, name, path, history) }
}

spec fn clashes_at(entry: Entry, name: Name, path: Text, history: History) -> Bool {
  (history.held_file_or_link(name, path)
      and (path == entry.path or (path.size > 0 and is_below(entry.path, path))))
    or (entry.content is not :directory
      and history.held(name, path)
      and (path == entry.path or is_below(path, entry.path)))
}

// Whether installing these packages upgrades the earlier package, or takes something over from it.
pub spec fn displaces(
  installed: Set<Package>,
  name: Name,
  declared: Set<Takeover>,
  policy: Policy,
) -> Bool {
  (any package in installed { policy.name_of(package) == name })
    or any takeover in declared { takeover.giver == name and installed.has(takeover.taker) }
}

// Whether `heir` holds a package that would be called `name`, if `{name}` stood for another program
// whose release lists that name.
pub spec fn is_successor(
  heir: Package,
  name: Name,
  holders: Holders,
  policy: Policy,
  indexes: [Index],
) -> Bool {
  any index in indexes {
    index.program != policy.program
      and index.packages.has(name)
      and any package, holder in holders {
        holder == heir and policy.name_for(index.program, package) == name
      }
  }
}

// A rename can change every path that a package has, which leaves only its name to follow it by.
pub fn successors(holders: Holders, policy: Policy, indexes: [Index]) -> Set<(Package, Name)> {
  claim every heir: Package, name: Name {
    result.has((heir, name)) == is_successor(heir, name, holders, policy, indexes)
  }

  var found = Set<(Package, Name)>()
  for at, index in indexes {
    invariant every heir: Package, name: Name {
      found.has((heir, name)) == is_successor(heir, name, holders, policy, indexes[..at])
    }

    if index.program == policy.program { continue }
    listed = Set.of(index.packages)
    spec before = found
    for package, holder in holders {
      invariant every heir: Package, name: Name {
        found.has((heir, name))
          == (before.has((heir, name))
            or (listed.has(name) and any done, its_holder in holders {
              not _rest.has(done)
                and its_holder == heir
                and policy.name_for(index.program, done) == name
            }))
      }

      name = policy.name_for(index.program, package)
      if listed.has(name) { found.add((holder, name)) }
    }
  }

  found
}

// Whether `heir` succeeds the package named `giver`, or took a path from it and has a file or a
// link there.
spec fn is_heir(
  heir: Package,
  giver: Name,
  renamed: Set<(Package, Name)>,
  declared: Set<Takeover>,
  entries: [Entry],
) -> Bool {
  renamed.has((heir, giver)) or any takeover in declared {
    takeover.giver == giver and takeover.taker == heir and is_file_or_link(entries, takeover.at)
  }
}

spec fn is_file_or_link(entries: [Entry], at: Size) -> Bool {
  at < entries.size and entries[at].content is not :directory
}

// Whether just the packages that are gone are obsoleted: each by its heirs, and by the runtime
// package if it has none or was a runtime package itself.
pub spec fn are_all_obsoleted(
  obsoleted: Set<(Package, Name)>,
  staying: Set<Name>,
  renamed: Set<(Package, Name)>,
  declared: Set<Takeover>,
  entries: [Entry],
  history: History,
) -> Bool {
  every heir: Package, name: Name {
    obsoleted.has((heir, name))
      == (history.packages.has(name)
        and not staying.has(name)
        and (is_heir(heir, name, renamed, declared, entries)
          or (heir == :runtime
            and (history.was_runtime(name)
              or not any other: Package { is_heir(other, name, renamed, declared, entries) }))))
  }
}

// A package that's gone is obsoleted by those that took its files and links, and by its successors
// in `renamed`, so that an upgrade keeps what the user had. If there are none, the runtime package
// obsoletes it. Left installed, it would hold back the packages whose old version it requires. An
// earlier runtime package stands for the program, whatever became of its files, so the new one
// always obsoletes it.
pub fn obsoletions(
  staying: Set<Name>,
  renamed: Set<(Package, Name)>,
  declared: Set<Takeover>,
  entries: [Entry],
  history: History,
) -> Set<(Package, Name)> {
  claim are_all_obsoleted(result, staying, renamed, declared, entries, history)

  gone = history.packages.difference(staying)
  var found = renamed.filter(((_, name)) => gone.has(name))
  var with_heir = Set.of(found.map(((_, name)) => copy name))
  for takeover in declared {
    invariant every heir: Package, name: Name {
      found.has((heir, name))
        == (gone.has(name)
          and (renamed.has((heir, name)) or any done in declared {
            not _rest.has(done)
              and done.giver == name
              and done.taker == heir
              and is_file_or_link(entries, done.at)
          }))
    }

    invariant every name: Name {
      with_heir.has(name) == any heir: Package { found.has((heir, name)) }
    }

    if not gone.has(takeover.giver) or entries[takeover.at].content is :directory { continue }
    found.add((takeover.taker, takeover.giver))
    with_heir.add(takeover.giver)
  }

  spec by_heirs = found
  for name in gone {
    invariant every heir: Package, other: Name {
      found.has((heir, other))
        == (by_heirs.has((heir, other))
          or (heir == :runtime
            and gone.has(other)
            and not _rest.has(other)
            and (history.was_runtime(other) or not with_heir.has(other))))
    }

    if history.was_runtime(name) or not with_heir.has(name) { found.add((:runtime, name)) }
  }

  found
}

// Whether `names` has just the packages that are gone or kept, and that a release with another
// program's name listed.
pub spec fn are_all_unversioned(
  names: Set<Name>,
  current: Set<Name>,
  program: Name,
  indexes: [Index],
) -> Bool {
  every name: Name {
    names.has(name)
      == (not current.has(name)
        and any index in indexes { index.program != program and index.packages.has(name) })
  }
}

// Another program's versions can't be compared with this one's, so the declarations about a package
// that it left behind have to cover them all.
pub fn unversioned(current: Set<Name>, program: Name, indexes: [Index]) -> Set<Name> {
  claim are_all_unversioned(result, current, program, indexes)

  var listed = Set<Name>()
  for at, index in indexes {
    invariant are_all_unversioned(listed, Set(), program, indexes[..at])

    if index.program != program { listed.extend(index.packages) }
  }

  listed.difference(current)
}
