// Works out which packages each package requires.
import ./folding { Holders }
import ./links { Route }
import ./lookup { End }
import ./packages { Fate, Need, Package }
import ./placement { Stopped }
import ./policy { Policy, Supplier }
import ./ranking
import ./tree { Tree }

part proofs/requirements

// The numbers are positions in the tree.
pub type Reason = link(Size) | directory(Size) | policy

// Each requirement comes with the first reason that was found for it.
pub type Requirements = Map<(Package, Need), Reason>

// Whether installing `package` is sure to install an entry that has this fate.
pub spec fn brings_in(requirements: Requirements, package: Package, fate: Fate) -> Bool {
  match fate {
    :packaged(owner) => owner == package or requirements.has((package, :sibling(owner)))
    :system => true
    :discarded(_) => false
  }
}

// Whether these packages include each sibling that any of them requires.
pub spec fn is_complete(installed: Set<Package>, requirements: Requirements) -> Bool {
  every package: Package, other: Package {
    if installed.has(package) and requirements.has((package, :sibling(other))) {
      installed.has(other)
    }
  }
}

// Whether a link in `package` may end here: at something that's installed, or at a path that an
// `external` rule accounts for.
spec fn is_sound(requirements: Requirements, package: Package, end: End, policy: Policy) -> Bool {
  match end {
    :found(_) => true
    :outside(bytes) => any path: Text {
      path == bytes and is_supplied(requirements, package, policy.suppliers(path))
    }
    :broken => false
  }
}

spec fn is_supplied(
  requirements: Requirements,
  package: Package,
  rules: [ranking.Candidate<Supplier>],
) -> Bool {
  :decided(at) = ranking.decide(rules) else return false
  :package(name) = rules[at].answer else return true
  requirements.has((package, :external(name)))
}

// Whether all that's required from other programs is what the policy says that they ship.
spec fn are_externals_named(requirements: Requirements, policy: Policy) -> Bool {
  every key, _ in requirements {
    if key.1 is :external(name) { policy.is_external(name) }
  }
}

// Why a link can't be shipped, in words that follow its path and its target.
data BrokenLink { why: Text }

fn supplier_of(path: Str, tree: Tree, policy: Policy) -> Supplier {
  rules = policy.suppliers(path)
  match ranking.decide(rules) {
    :decided(at) => rules[at].answer
    :unmatched => {
      state = if tree.find(path) is none { "isn't in the build" } else { "is discarded" }
      fail BrokenLink { why: "{path} {state}, and no external rule names its package" }
    }
    :tied(first, second) => fail BrokenLink {
      why: "equally specific rules disagree: {rules[first].origin} and {rules[second].origin}",
    }
  }
}

// What a link in `package` needs from other packages.
fn needs_of(
  package: Package,
  route: Route,
  tree: Tree,
  fates: [Fate],
  policy: Policy,
) -> List<Need> {
  claim if succeeds {
    every step in route.steps {
      if step < fates.size and fates[step] is :packaged(owner) {
        owner == package or result.has(:sibling(owner))
      }
    }
  }

  claim if succeeds {
    every need in result {
      if need is :external(name) { policy.is_external(name) }
    }
  }

  claim if succeeds { route.ending is :inside | :outside(_) }
  claim if succeeds and route.ending is :outside(path) {
    rules = policy.suppliers(path)
    ranking.decide(rules) is :decided(at)
      and if rules[at].answer is :package(name) { result.has(:external(name)) }
  }

  var needs = List<Need>()
  for step in route.steps {
    if fates[step] is :packaged(owner) and owner != package { needs.push(:sibling(owner)) }
  }

  match route.ending {
    :inside => {}
    :outside(path) => if supplier_of(path, tree, policy) is :package(name) {
      needs.push(:external(name))
    }
    :through_unknown(path) => fail BrokenLink {
      why: "it goes through {path}, which isn't installed",
    }
    :through_file(path) => fail BrokenLink { why: "{path} isn't a directory" }
    :endless => fail BrokenLink { why: "too many levels of symbolic links" }
  }

  needs
}

spec fn keeps_all(after: Requirements, before: Requirements) -> Bool {
  every key, _ in before { after.has(key) }
}

fn add_all(edit requirements: Requirements, package: Package, needs: [Need], reason: Reason) {
  claim keeps_all(requirements, old requirements)
  claim every need in needs { requirements.has((package, need)) }
  claim every key, _ in requirements { (old requirements).has(key) or needs.has(key.1) }

  for need in needs { _ = requirements.get_or_insert((package, need), reason) }
}

// Whether the entry at `at`, if it's a link, brings in everything on its way.
pub spec fn link_works(
  requirements: Requirements,
  tree: Tree,
  fates: [Fate],
  policy: Policy,
  at: Size,
) -> Bool {
  if tree.entries[at].content is :link(_) and fates[at] is :packaged(package) {
    way = lookup.of_link(tree, links.undiscarded(fates), policy, at)
    (every step in way.passed {
      fates.get(step) is some(fate) and brings_in(requirements, package, fate)
    }) and is_sound(requirements, package, way.end, policy)
  }
}

// Whether the entry at `at`, if it's a link, leads to the same place when just its package and what
// that requires are installed, as when all of the packages are. That place has to be installed too,
// unless an `external` rule says who has it.
pub spec fn link_resolves(
  requirements: Requirements,
  tree: Tree,
  fates: [Fate],
  policy: Policy,
  at: Size,
) -> Bool {
  if tree.entries[at].content is :link(_) and fates[at] is :packaged(package) {
    installed = fates.map(fate => brings_in(requirements, package, fate))
    end = lookup.of_link(tree, installed, policy, at).end
    end == lookup.of_link(tree, links.undiscarded(fates), policy, at).end
      and is_sound(requirements, package, end, policy)
  }
}

// Whether the link at `at` brings in the entry that it points straight at, if that's in a package.
pub spec fn has_target(requirements: Requirements, tree: Tree, fates: [Fate], at: Size) -> Bool {
  every target in 0..fates.size {
    if lookup.points_at(tree, at, target)
        and fates[at] is :packaged(package)
        and fates[target] is :packaged(owner) {
      owner == package or requirements.has((package, :sibling(owner)))
    }
  }
}

fn for_links(tree: Tree, fates: [Fate], policy: Policy) -> Requirements {
  require fates.size == tree.entries.size
  claim if succeeds {
    every at in 0..fates.size { link_works(result, tree, fates, policy, at) }
  }

  claim if succeeds { are_externals_named(result, policy) }

  var requirements = Requirements(), problems = List<Text>()
  for at, entry in tree.entries {
    invariant if problems.is_empty() {
      every done in 0..at { link_works(requirements, tree, fates, policy, done) }
    }

    :link(target) = entry.content else continue
    :packaged(package) = fates[at] else continue
    needs = needs_of(package, links.follow(tree, fates, policy, at), tree, fates, policy) catch e {
      problems.push("{entry.path} -> {target}: {e.why}")
      continue
    }

    add_all(edit requirements, package, needs, :link(at))
  }

  if not problems.is_empty() { fail Stopped { problems } }
  requirements
}

// Whether the directory that holds the entry at `at` is installed wherever the entry is.
pub spec fn has_directory(requirements: Requirements, tree: Tree, fates: [Fate], at: Size) -> Bool {
  if fates[at] is :packaged(package) { brings_in(requirements, package, fates[tree.parents[at]]) }
}

fn add_for_directories(edit requirements: Requirements, tree: Tree, fates: [Fate]) {
  require fates.size == tree.entries.size
  claim keeps_all(requirements, old requirements)
  claim every key, _ in requirements { (old requirements).has(key) or key.1 is :sibling(_) }
  claim every at in 1..fates.size {
    fates[tree.parents[at]] is :discarded(_) or has_directory(requirements, tree, fates, at)
  }

  for at in 1..fates.size {
    :packaged(package) = fates[at] else continue
    parent = tree.parents[at]
    if fates[parent] is :packaged(owner) and owner != package {
      add_all(edit requirements, package, [:sibling(owner)], :directory(parent))
    }
  }
}

// Whether `holder` meets a need that's declared for one of the packages that it holds.
spec fn is_met(requirements: Requirements, holder: Package, need: Need, holders: Holders) -> Bool {
  match need {
    :sibling(other) => if holders.get(other) is some(owner) {
      brings_in(requirements, holder, :packaged(owner))
    }
    :external(_) => requirements.has((holder, need))
  }
}

pub spec fn meets_declared(requirements: Requirements, holders: Holders, policy: Policy) -> Bool {
  every package, holder in holders {
    every need: Need {
      if policy.declares(package, need) { is_met(requirements, holder, need, holders) }
    }
  }
}

// Whether installing an entry that was placed in one package installs each entry that was placed in
// a package that it's declared to require, wherever the two were folded to.
pub spec fn installs_declared(
  requirements: Requirements,
  placed: [Fate],
  fates: [Fate],
  policy: Policy,
) -> Bool {
  placed.size == fates.size and every at in 0..placed.size {
    every needed in 0..placed.size {
      if placed[at] is :packaged(package)
          and placed[needed] is :packaged(other)
          and policy.declares(package, :sibling(other)) {
        fates[at] is :packaged(holder) and brings_in(requirements, holder, fates[needed])
      }
    }
  }
}

// What `holder` has to require to meet the need, if anything.
fn passed_on(need: Need, holder: Package, holders: Holders) -> Need? {
  :sibling(other) = need else return need
  owner = try holders.get(other)
  if owner == holder { none } else { :sibling(owner) }
}

fn add_declared(edit requirements: Requirements, holders: Holders, policy: Policy) {
  claim keeps_all(requirements, old requirements)
  claim meets_declared(requirements, holders, policy)
  claim if are_externals_named(old requirements, policy) {
    are_externals_named(requirements, policy)
  }

  for package, holder in holders {
    invariant every done, its_holder in holders {
      every need: Need {
        if not _rest.has(done) and policy.declares(done, need) {
          is_met(requirements, its_holder, need, holders)
        }
      }
    }

    needs = policy.declared_needs(package).filter_map(need => passed_on(need, holder, holders))
    add_all(edit requirements, holder, needs, :policy)
    prove every need: Need {
      if policy.declares(package, need) { is_met(requirements, holder, need, holders) }
    }
  }
}

pub fn gather(tree: Tree, fates: [Fate], holders: Holders, policy: Policy) -> Requirements {
  require fates.size == tree.entries.size
  claim if succeeds {
    every at in 0..fates.size { link_works(result, tree, fates, policy, at) }
  }

  claim if succeeds {
    every at in 0..fates.size { link_resolves(result, tree, fates, policy, at) }
  }

  claim if succeeds {
    every at in 1..fates.size {
      fates[tree.parents[at]] is :discarded(_) or has_directory(result, tree, fates, at)
    }
  }

  claim if succeeds { are_externals_named(result, policy) }
  claim if succeeds { meets_declared(result, holders, policy) }

  var requirements = for_links(tree, fates, policy)
  add_for_directories(edit requirements, tree, fates)
  add_declared(edit requirements, holders, policy)
  prove every at in 0..fates.size { link_works(requirements, tree, fates, policy, at) }
  prove every at in 0..fates.size { link_resolves(requirements, tree, fates, policy, at) } by {
    covered_link_resolves(requirements, tree, fates, policy, at)
  }

  requirements
}
