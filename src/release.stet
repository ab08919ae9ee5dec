// Splits a build into the packages of one release. This is where the steps are put together.
import ./contents { Contents }
import ./folding { Folded, Holders }
import ./history { History }
import ./links
import ./listing { Entry }
import ./lookup
import ./obsoletions
import ./packages { Fate, Name, Package, Version }
import ./placement { Stopped }
import ./policy { Policy }
import ./renames
import ./requirements { Requirements }
import ./standing { Standings }
import ./takeovers { Takeover }
import ./tree { Tree }

part guarantees

pub data Release {
  version: Version,
  fates: List<Fate>,
  contents: Contents,
  folded: List<Package>,
  holders: Holders,
  requirements: Requirements,
  standings: Standings,
  takeovers: Set<Takeover>,
  obsoletions: Set<(Package, Name)>,
  unversioned: Set<Name>,  // the earlier packages whose declarations have no version
  warnings: List<Text>,
}

spec fn have_distinct_names(packages: [Package], policy: Policy) -> Bool {
  every second in 0..packages.size {
    every first in 0..second {
      policy.name_of(packages[first]) != policy.name_of(packages[second])
    }
  }
}

fn check_names(packages: [Package], required: Requirements, policy: Policy) {
  claim if succeeds { have_distinct_names(packages, policy) }

  var named = Map<Name, Package>(), problems = List<Text>()
  for at, package in packages {
    invariant every done in 0..at {
      if policy.name_of(packages[done]) returns taken { named.has(taken) }
    }

    invariant if problems.is_empty() { have_distinct_names(packages[..at], policy) }

    name = policy.name_of(package)
    if named.put(name, package) is some(other) {
      problems.push("{other.word()} and {package.word()} would both be named {name}")
    }
  }

  for (_, need), reason in required {
    if need is :external(name) and named.has(name) {
      statement = if reason is :policy { "require-external" } else { "an external rule" }
      problems.push_unique("{statement} names {name}, which is a package of this build")
    }
  }

  if not problems.is_empty() { fail Stopped { problems } }
}

fn check_base_system(entries: [Entry], fates: [Fate], policy: Policy) {
  require entries.size == fates.size
  claim succeeds == placement.spares_base_system(entries, fates, policy)

  var problems = List<Text>()
  for at, entry in entries {
    if fates[at] is not :packaged(_) { continue }
    if policy.base.directories.has(entry.path) {
      problems.push("{entry.path}: the base system has a directory here")
    } else if policy.base.links.has(entry.path) {
      problems.push("{entry.path}: the base system has a link here")
    } else if policy.base.link_above(entry.path) is some(link) {
      problems.push("{entry.path}: the base system has a link at {link}")
    }
  }

  if not problems.is_empty() { fail Stopped { problems } }
}

// A takeover forces its giver out, which the summary's "is kept" would hide.
fn forced_out_warnings(standings: Standings, taken: Set<Takeover>, policy: Policy) -> List<Text> {
  var forced_out = Set<(Name, Package)>()
  for takeover in taken {
    if standings.get(takeover.giver) is some(:kept) {
      forced_out.add((takeover.giver, takeover.taker))
    }
  }

  forced_out.map(((giver, taker)) => {
    "{giver} can't stay installed beside {policy.name_of(taker)}, which takes over paths from it"
  })
}

// The claims are grouped by the rules in NOTES.md, and guarantees.stet spells each one out. The
// last rule is about saving, so its claims are in main.stet.
pub fn split(tree: Tree, policy: Policy, history: History, version: Version) -> Release {
  // 1. Placement
  claim if succeeds { result.has_each_entry_once(tree) }
  claim if succeeds { result.has_files_where_rules_say(tree, policy) }
  claim if succeeds { result.has_distinct_names(policy) }

  // 2. Ranking
  claim if succeeds {
    is_placed_by_policy(placement.place(tree, policy).fates, tree, policy)
  }

  // 3. Folding
  claim if succeeds {
    result.folds_just_the_tiny(placement.place(tree, policy).fates, tree, policy)
  }

  claim if succeeds { result.ships_each_holder() }
  claim if succeeds { result.meets_declared_needs(policy) }
  claim if succeeds {
    result.installs_declared_needs(placement.place(tree, policy).fates, policy)
  }

  // 4. The base system
  claim if succeeds { result.spares_base_system(tree, policy) }

  // 5. Directories
  claim if succeeds { result.installs_each_directory(tree) }

  // 6. Links
  claim if succeeds { result.has_working_links(tree, policy) }
  claim if succeeds { result.installs_each_direct_target(tree) }

  // 7. Takeovers
  claim if succeeds { result.has_exact_takeovers(tree, policy, history) }
  claim if succeeds { result.replaces_no_file_silently(tree, policy, history) }
  claim if succeeds { result.leaves_no_clash(tree, policy, history) }
  claim if succeeds { result.shares_with_kept_and_moved(tree, history) }
  claim if succeeds { result.has_exact_versions(policy, history) }

  // 8. Obsoleting
  claim if succeeds {
    successors = renames.successors(result.holders, policy, history.indexes)
    result.has_exact_obsoletions(successors, tree, history)
  }

  claim if succeeds { result.replaces_old_runtime(history) }
  claim if succeeds { result.installs_only_heirs(tree, policy, history) }
  claim if succeeds { result.obsoletes_nothing_external(policy) }
  claim if succeeds { result.obsoletes_nothing_required() }

  // 9. Keeping
  claim if succeeds { result.has_exact_standings(policy, history) }
  claim if succeeds { result.obsoletes_nothing_kept() }

  placed = placement.place(tree, policy)
  Folded { fates, packages: folded, holders } = folding.fold(tree.entries, placed.fates, policy)
  check_base_system(tree.entries, fates, policy)
  sorted_out = contents.sort_out(fates)
  required = requirements.gather(tree, fates, holders, policy)
  prove every at in 0..fates.size { requirements.has_target(required, tree, fates, at) } by {
    requirements.covered_link_has_target(required, tree, fates, policy, at)
  }

  proof requirements.survives_folding(required, holders, placed.fates, fates, policy)
  shipped = sorted_out.members.keys()
  check_names(shipped + folded, required, policy)
  standings = standing.of_earlier_packages(shipped, folded, policy, history)
  taken = takeovers.declare(tree, fates, standings, policy, history)
  proof takeovers.no_clash_is_left(taken, required, tree, fates, standings, policy, history)
  successors = renames.successors(holders, policy, history.indexes)
  obsoleted = obsoletions.declare(standings, successors, taken, tree.entries, history)

  // An exception that has outlived its file, or has a typing mistake, would go unnoticed.
  warnings = policy.exceptions
    .filter(origin => not placed.deciding_rules.has(origin))
    .map(origin => "{origin} places nothing")
  Release {
    version,
    fates,
    contents: sorted_out,
    folded,
    holders,
    requirements: required,
    standings,
    takeovers: taken,
    obsoletions: obsoleted,
    unversioned: renames.unversioned(standings, policy.program, history.indexes),
    warnings: warnings + forced_out_warnings(standings, taken, policy),
  }
}
