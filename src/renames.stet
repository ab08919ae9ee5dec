// What changes in an upgrade if an earlier release had another program's name.
import ./folding { Holders }
import ./history { Index }
import ./packages { Name, Package }
import ./policy { Policy }
import ./standing { Standings }

// Whether `heir` holds a package that would be called `name`, if `{name}` stood for another program
// whose release lists that name.
pub spec fn is_successor(
  heir: Package,
  name: Name,
  holders: Holders,
  policy: Policy,
  indexes: [Index],
) -> Bool {
  any index in indexes {
    index.program != policy.program
      and index.packages.has(name)
      and any package, holder in holders {
        holder == heir and policy.name_for(index.program, package) == name
      }
  }
}

// A rename can change every path that a package has, which leaves only its name to follow it by.
pub fn successors(holders: Holders, policy: Policy, indexes: [Index]) -> Set<(Package, Name)> {
  claim every heir: Package, name: Name {
    result.has((heir, name)) == is_successor(heir, name, holders, policy, indexes)
  }

  var found = Set<(Package, Name)>()
  for at, index in indexes {
    // The claim already holds for the releases that have been looked at.
    invariant every heir: Package, name: Name {
      found.has((heir, name)) == is_successor(heir, name, holders, policy, indexes[..at])
    }

    if index.program == policy.program { continue }
    listed = Set.of(index.packages)
    spec before = found
    for package, holder in holders {
      invariant every heir: Package, name: Name {
        found.has((heir, name))
          == (before.has((heir, name))
            or (listed.has(name) and any done, its_holder in holders {
              not _rest.has(done)
                and its_holder == heir
                and policy.name_for(index.program, done) == name
            }))
      }

      name = policy.name_for(index.program, package)
      if listed.has(name) { found.add((holder, name)) }
    }
  }

  found
}

spec fn was_another_programs(name: Name, program: Name, indexes: [Index]) -> Bool {
  any index in indexes { index.program != program and index.packages.has(name) }
}

// Whether `names` has just the packages that are folded, kept or gone, and that a release with
// another program's name listed.
pub spec fn are_all_unversioned(
  names: Set<Name>,
  standings: Standings,
  program: Name,
  indexes: [Index],
) -> Bool {
  every name: Name {
    names.has(name)
      == (standings.get(name) is some(:folded | :kept | :gone)
        and was_another_programs(name, program, indexes))
  }
}

// Another program's versions can't be compared with this one's, so the declarations about a package
// that it left behind have to cover them all.
pub fn unversioned(standings: Standings, program: Name, indexes: [Index]) -> Set<Name> {
  claim are_all_unversioned(result, standings, program, indexes)

  var listed = Set<Name>()
  for at, index in indexes {
    invariant every name: Name {
      listed.has(name) == was_another_programs(name, program, indexes[..at])
    }

    if index.program != program { listed.extend(index.packages) }
  }

  listed.filter(name => standings.get(name)?.is_still_made == false)
}
