// Splits a build into the packages of one release. This is where the steps are put together.
import ./contents { Contents }
import ./folding { Folded, Holders }
import ./history { History }
import ./links
import ./listing { Entry }
import ./lookup
import ./obsoletions
import ./packages { Fate, Name, Package, Version }
import ./placement { Stopped }
import ./policy { Policy }
import ./renames
import ./requirements { Requirements }
import ./standing { Standings }
import ./takeovers { Takeover }
import ./tree { Tree }

pub data Release {
  version: Version,
  fates: List<Fate>,
  contents: Contents,
  folded: List<Package>,
  holders: Holders,
  requirements: Requirements,
  standings: Standings,
  takeovers: Set<Takeover>,
  obsoletions: Set<(Package, Name)>,
  unversioned: Set<Name>,  // the earlier packages whose declarations have no version
  warnings: List<Text>,
}

spec fn have_distinct_names(packages: [Package], policy: Policy) -> Bool {
  every second in 0..packages.size {
    every first in 0..second {
      policy.name_of(packages[first]) != policy.name_of(packages[second])
    }
  }
}

fn check_names(packages: [Package], required: Requirements, policy: Policy) {
  claim if succeeds { have_distinct_names(packages, policy) }

  var named = Map<Name, Package>(), problems = List<Text>()
  for at, package in packages {
    invariant every done in 0..at {
      if policy.name_of(packages[done]) returns taken { named.has(taken) }
    }

    invariant if problems.is_empty() { have_distinct_names(packages[..at], policy) }

    name = policy.name_of(package)
    if named.put(name, package) is some(other) {
      problems.push("{other.word()} and {package.word()} would both be named {name}")
    }
  }

  for (_, need), reason in required {
    if need is :external(name) and named.has(name) {
      statement = if reason is :policy { "require-external" } else { "an external rule" }
      problems.push_unique("{statement} names {name}, which is a package of this build")
    }
  }

  if not problems.is_empty() { fail Stopped { problems } }
}

fn check_base_system(entries: [Entry], fates: [Fate], policy: Policy) {
  require entries.size == fates.size
  claim succeeds == placement.spares_base_system(entries, fates, policy)

  var problems = List<Text>()
  for at, entry in entries {
    if fates[at] is not :packaged(_) { continue }
    if policy.base.directories.has(entry.path) {
      problems.push("{entry.path}: the base system has a directory here")
    } else if policy.base.links.has(entry.path) {
      problems.push("{entry.path}: the base system has a link here")
    } else if policy.base.link_above(entry.path) is some(link) {
      problems.push("{entry.path}: the base system has a link at {link}")
    }
  }

  if not problems.is_empty() { fail Stopped { problems } }
}

// A takeover forces its giver out, which the summary's "is kept" would hide.
fn forced_out_warnings(standings: Standings, taken: Set<Takeover>, policy: Policy) -> List<Text> {
  var forced_out = Set<(Name, Package)>()
  for takeover in taken {
    if standings.get(takeover.giver) is some(:kept) {
      forced_out.add((takeover.giver, takeover.taker))
    }
  }

  forced_out.map(((giver, taker)) => {
    "{giver} can't stay installed beside {policy.name_of(taker)}, which takes over paths from it"
  })
}

pub fn split(tree: Tree, policy: Policy, history: History, version: Version) -> Release {
  claim if succeeds {
    result.fates.size == tree.entries.size and contents.is_sorted_out(result.contents, result.fates)
  }

  // A file is where its rules put it, unless that package was folded into one of its ancestors.
  claim if succeeds {
    every at in 1..result.fates.size {
      rules = policy.destinations(tree.entries[at].path)
      tree.entries[at].content is :directory
        or placement.is_ordered_by(rules, result.fates[at])
        or (result.fates[at] is :packaged(holder) and any package in result.folded {
          placement.is_ordered_by(rules, :packaged(package))
            and policy.hierarchy.is_ancestor(holder, package)
        })
    }
  }

  // Each entry is placed by the policy, and then moves only if its package is folded.
  claim if succeeds {
    placed = placement.place(tree, policy).fates
    (every at in 1..placed.size { placement.is_placed(tree, placed, policy, at) })
      and folding.is_folded(result.fates, result.folded, tree.entries, placed, policy)
      and folding.are_holders(result.holders, result.folded, placed, policy.hierarchy)
  }

  claim if succeeds {
    placement.spares_base_system(tree.entries, result.fates, policy)
  }

  // These are about the packages as they're shipped, after folding.
  claim if succeeds {
    every at in 0..result.fates.size {
      requirements.link_works(result.requirements, tree, result.fates, policy, at)
        and requirements.link_resolves(result.requirements, tree, result.fates, policy, at)
    }
  }

  // The commonest case again, without relying on the definition of a lookup.
  claim if succeeds {
    every at in 0..result.fates.size {
      requirements.has_target(result.requirements, tree, result.fates, at)
    }
  }

  claim if succeeds {
    every at in 1..result.fates.size {
      requirements.has_directory(result.requirements, tree, result.fates, at)
    }
  }

  claim if succeeds {
    requirements.meets_declared(result.requirements, result.holders, policy)
  }

  claim if succeeds {
    every _, holder in result.holders { result.contents.members.has(holder) }
  }

  // A declared requirement survives folding.
  claim if succeeds {
    placed = placement.place(tree, policy).fates
    requirements.installs_declared(result.requirements, placed, result.fates, policy)
  }

  claim if succeeds {
    takeovers.are_all_declared(
      result.takeovers, tree.entries, result.fates, result.standings, policy, history,
    )
  }

  // No package replaces another's file or link without saying so, even if that one is kept.
  claim if succeeds {
    every name: Name, at: Size {
      if at < result.fates.size
          and result.fates[at] is :packaged(taker)
          and history.held_file_or_link(name, tree.entries[at].path) {
        name == policy.name_of(taker) or result.takeovers.has(Takeover { taker, giver: name, at })
      }
    }
  }

  // Installing a package, with what it requires, upgrades or takes over from every earlier package
  // whose paths clash with its own.
  claim if succeeds {
    every installed: Set<Package>, name: Name, at: Size {
      if requirements.is_complete(installed, result.requirements)
          and at < result.fates.size
          and result.fates[at] is :packaged(package)
          and installed.has(package)
          and takeovers.clashes(tree.entries[at], name, history) {
        takeovers.displaces(installed, name, result.takeovers, policy)
      }
    }
  }

  // A shared directory never forces out a package that's kept or has moved to another program.
  claim if succeeds {
    every takeover in result.takeovers {
      if result.standings.get(takeover.giver) is some(:kept | :moved) {
        tree.entries.get(takeover.at) is some(entry)
          and (entry.content is not :directory
            or history.held_file_or_link(takeover.giver, entry.path))
      }
    }
  }

  claim if succeeds {
    shipped = result.contents.members.keys()
    standing.are_standings(result.standings, shipped, result.folded, policy, history)
  }

  claim if succeeds {
    successors = renames.successors(result.holders, policy, history.indexes)
    obsoletions.are_all_obsoleted(
      result.obsoletions, result.standings, successors, result.takeovers, tree.entries, history,
    )
  }

  claim if succeeds {
    renames.are_all_unversioned(
      result.unversioned, result.standings, policy.program, history.indexes,
    )
  }

  // An upgrade that removes an earlier runtime package installs the new one.
  claim if succeeds {
    every heir: Package, name: Name {
      if result.obsoletions.has((heir, name)) and history.was_runtime(name) {
        result.obsoletions.has((:runtime, name))
      }
    }
  }

  // It only installs another package for the sake of a rename, or of a file or a link at or
  // above a path that the user had.
  claim if succeeds {
    every heir: Package, name: Name {
      if result.obsoletions.has((heir, name)) and heir != :runtime {
        renames.is_successor(heir, name, result.holders, policy, history.indexes)
          or any at in 0..result.fates.size {
            result.fates[at] == :packaged(heir)
              and tree.entries[at].content is not :directory
              and (history.held(name, tree.entries[at].path)
                or history.held_below(name, tree.entries[at].path))
          }
      }
    }
  }

  // An upgrade never removes a package that the policy says another program ships.
  claim if succeeds {
    every heir: Package, name: Name {
      not (policy.is_external(name) and result.obsoletions.has((heir, name)))
    }
  }

  // Nor one that this release requires from another program.
  claim if succeeds {
    every requirer: Package, heir: Package, name: Name {
      not (result.requirements.has((requirer, :external(name)))
        and result.obsoletions.has((heir, name)))
    }
  }

  // Nor one that's kept.
  claim if succeeds {
    every heir: Package, name: Name {
      not (result.standings.get(name) is some(:kept) and result.obsoletions.has((heir, name)))
    }
  }

  // Two packages with one name would be one package to a package manager.
  claim if succeeds {
    have_distinct_names(result.contents.members.keys() + result.folded, policy)
  }

  placed = placement.place(tree, policy)
  Folded { fates, packages: folded, holders } = folding.fold(tree.entries, placed.fates, policy)
  check_base_system(tree.entries, fates, policy)
  sorted_out = contents.sort_out(fates)
  required = requirements.gather(tree, fates, holders, policy)
  prove every at in 0..fates.size { requirements.has_target(required, tree, fates, at) } by {
    requirements.covered_link_has_target(required, tree, fates, policy, at)
  }

  proof requirements.survives_folding(required, holders, placed.fates, fates, policy)
  shipped = sorted_out.members.keys()
  check_names(shipped + folded, required, policy)
  standings = standing.of_earlier_packages(shipped, folded, policy, history)
  taken = takeovers.declare(tree, fates, standings, policy, history)
  proof takeovers.no_clash_is_left(taken, required, tree, fates, standings, policy, history)
  successors = renames.successors(holders, policy, history.indexes)
  obsoleted = obsoletions.declare(standings, successors, taken, tree.entries, history)

  // An exception that has outlived its file, or has a typing mistake, would go unnoticed.
  warnings = policy.exceptions
    .filter(origin => not placed.deciding_rules.has(origin))
    .map(origin => "{origin} places nothing")
  Release {
    version,
    fates,
    contents: sorted_out,
    folded,
    holders,
    requirements: required,
    standings,
    takeovers: taken,
    obsoletions: obsoleted,
    unversioned: renames.unversioned(standings, policy.program, history.indexes),
    warnings: warnings + forced_out_warnings(standings, taken, policy),
  }
}
