// Splits a build into the packages of one release. This is where the steps are put together.
import ./contents { Contents }
import ./folding { Folded }
import ./packages { Fate, Name, Package, Version }
import ./placement { Stopped }
import ./policy { Policy }
import ./tree { Tree }

pub data Release {
  version: Version,
  fates: List<Fate>,
  contents: Contents,
  folded: List<Package>,
  warnings: List<Text>,
}

fn check_names_differ(packages: [Package], policy: Policy) {
  var named = Map<Name, Package>(), problems = List<Text>()
  for package in packages {
    name = policy.name_of(package)
    if named.put(name, package) is some(other) {
      problems.push("{other.label()} and {package.label()} would both be named {name}")
    }
  }

  if not problems.is_empty() { fail Stopped { problems } }
}

pub fn split(tree: Tree, policy: Policy, version: Version) -> Release {
  claim if succeeds {
    result.fates.size == tree.entries.size and contents.is_sorted_out(result.contents, result.fates)
  }

  placed = placement.place(tree, policy)
  Folded { fates, packages: folded } = folding.fold(tree.entries, placed.fates, policy)
  sorted_out = contents.sort_out(fates)
  check_names_differ(sorted_out.members.keys() + folded.keys(), policy)

  // An exception that has outlived its file, or has a typing mistake, would go unnoticed.
  warnings = policy.exceptions
    .filter(origin => not placed.deciding_rules.has(origin))
    .map(origin => "{origin} places nothing")
  Release { version, fates, contents: sorted_out, folded: folded.keys(), warnings }
}
