// Lemmas for the claim that an upgrade leaves no clash.
part of takeovers

// Whether each entry that's packaged or the base system's comes with its directory.
pub spec fn has_directories(required: Requirements, tree: Tree, fates: [Fate]) -> Bool {
  fates.size == tree.entries.size and every at in 1..fates.size {
    requirements.has_directory(required, tree, fates, at)
      and if fates[at] is :system { fates[tree.parents[at]] is :system }
  }
}

spec fn is_there(fate: Fate, installed: Set<Package>) -> Bool {
  fate is :system or (fate is :packaged(owner) and installed.has(owner))
}

// A package's requirements bring in every directory above its entries, however far up.
proof fn brings_in_above(
  installed: Set<Package>,
  required: Requirements,
  tree: Tree,
  fates: [Fate],
  at: Size,
  directory: Text,
) {
  require has_directories(required, tree, fates), requirements.is_complete(installed, required)
  require at < fates.size, is_there(fates[at], installed)
  require directory.size > 0, is_below(tree.entries[at].path, directory)
  decreases at
  claim any above in 0..fates.size {
    tree.entries[above].path == directory and is_there(fates[above], installed)
  }

  parent = tree.parents[at]
  if tree.entries[parent].path != directory {
    brings_in_above(installed, required, tree, fates, parent, directory)
  }
}

pub proof fn no_clash_is_left(
  declared: Set<Takeover>,
  required: Requirements,
  tree: Tree,
  fates: [Fate],
  standings: Standings,
  policy: Policy,
  history: History,
) {
  require has_directories(required, tree, fates)
  require are_all_declared(declared, tree.entries, fates, standings, policy, history)
  claim every installed: Set<Package>, package: Package, name: Name, at: Size {
    if requirements.is_complete(installed, required)
        and at < fates.size
        and fates[at] == :packaged(package)
        and installed.has(package)
        and clashes(tree.entries[at], name, history) {
      displaces(installed, name, declared, policy)
    }
  } by {
    prove every path: Text {
      if clashes_at(tree.entries[at], name, path, history) {
        displaces(installed, name, declared, policy)
      }
    } by {
      if path.size > 0
          and is_below(tree.entries[at].path, path)
          and history.held_file_or_link(name, path) {
        brings_in_above(installed, required, tree, fates, at, path)
        above = tree.find(path) else 0
        taker = if fates[above] is :packaged(owner) { owner } else { package }
        prove name == policy.name_of(taker)
          or declared.has(Takeover { taker, giver: name, at: above })
      } else {
        prove name == policy.name_of(package)
          or declared.has(Takeover { taker: package, giver: name, at })
      }
    }
  }
}
