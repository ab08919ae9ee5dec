// Lemmas that lead from `link_works` to the other claims about links, and one about folding.
part of requirements

proof fn covered_link_resolves(
  requirements: Requirements,
  tree: Tree,
  fates: [Fate],
  policy: Policy,
  at: Size,
) {
  require at < fates.size,
    fates.size == tree.entries.size,
    link_works(requirements, tree, fates, policy, at)
  claim link_resolves(requirements, tree, fates, policy, at)

  if tree.entries[at].content is :link(_) and fates[at] is :packaged(package) {
    installed = fates.map(fate => brings_in(requirements, package, fate))
    lookup.needs_only_what_it_passes(tree, installed, links.undiscarded(fates), policy, at)
  }
}

pub proof fn covered_link_has_target(
  requirements: Requirements,
  tree: Tree,
  fates: [Fate],
  policy: Policy,
  at: Size,
) {
  require at < fates.size,
    fates.size == tree.entries.size,
    link_works(requirements, tree, fates, policy, at)
  require lookup.has_its_directories(links.undiscarded(fates), tree)
  require placement.spares_base_system(tree.entries, fates, policy)
  claim has_target(requirements, tree, fates, at)

  prove every target in 0..fates.size {
    if lookup.points_at(tree, at, target) and fates[target] is :packaged(_) {
      lookup.of_link(tree, links.undiscarded(fates), policy, at).passed.has(target)
    }
  } by {
    lookup.passes_what_it_points_at(tree, links.undiscarded(fates), policy, at, target)
  }
}

pub proof fn survives_folding(
  requirements: Requirements,
  holders: Holders,
  placed: [Fate],
  fates: [Fate],
  policy: Policy,
) {
  require folding.is_held(fates, holders, placed), meets_declared(requirements, holders, policy)
  claim installs_declared(requirements, placed, fates, policy)
}
