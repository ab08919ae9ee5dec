// Lemmas for the claims about folding.
part of folding

// Whether `after` is `before` and `moved`, whose parent is still to be settled.
spec fn is_next(after: [Package], before: [Package], moved: Package, hierarchy: Hierarchy) -> Bool {
  moved != :runtime
    and not before.has(moved)
    and not before.has(hierarchy.parent(moved))
    and every package: Package {
      after.has(package) == (before.has(package) or package == moved)
    }
}

proof fn only_its_parent_is_reached(
  origin: Package,
  package: Package,
  after: [Package],
  before: [Package],
  moved: Package,
  hierarchy: Hierarchy,
) {
  require is_next(after, before, moved, hierarchy)
  decreases hierarchy.depth(origin)
  claim reaches(origin, package, after, hierarchy)
    == (reaches(origin, package, before, hierarchy)
      or (package == hierarchy.parent(moved) and reaches(origin, moved, before, hierarchy)))
  claim not (reaches(origin, moved, before, hierarchy)
    and reaches(origin, hierarchy.parent(moved), before, hierarchy))

  if origin != :runtime {
    only_its_parent_is_reached(hierarchy.parent(origin), package, after, before, moved, hierarchy)
  }
}

proof fn only_its_parent_grows(
  package: Package,
  entries: [Entry],
  fates: [Fate],
  after: [Package],
  before: [Package],
  moved: Package,
  hierarchy: Hierarchy,
) {
  require is_next(after, before, moved, hierarchy)
  decreases fates.size
  claim size_of(package, entries, fates, after, hierarchy)
    == size_of(package, entries, fates, before, hierarchy)
      + if package == hierarchy.parent(moved) {
        size_of(moved, entries, fates, before, hierarchy)
      } else {
        0
      }

  last = fates.last() else return
  only_its_parent_grows(package, entries, fates[..fates.size - 1], after, before, moved, hierarchy)
  if last is :packaged(origin) {
    only_its_parent_is_reached(origin, package, after, before, moved, hierarchy)
  }
}

proof fn only_its_parent_appears(
  package: Package,
  fates: [Fate],
  after: [Package],
  before: [Package],
  moved: Package,
  hierarchy: Hierarchy,
) {
  require is_next(after, before, moved, hierarchy), exists(moved, fates, before, hierarchy)
  claim exists(package, fates, after, hierarchy)
    == (exists(package, fates, before, hierarchy) or package == hierarchy.parent(moved))

  prove every fate in fates {
    gets(package, fate, after, hierarchy)
      == (gets(package, fate, before, hierarchy)
        or (package == hierarchy.parent(moved) and gets(moved, fate, before, hierarchy)))
  } by {
    if fate is :packaged(origin) {
      only_its_parent_is_reached(origin, package, after, before, moved, hierarchy)
    }
  }
}

proof fn share_a_holder(
  origin: Package,
  package: Package,
  folded: [Package],
  hierarchy: Hierarchy,
) {
  decreases hierarchy.depth(origin)
  claim if reaches(origin, package, folded, hierarchy) {
    holder_of(origin, folded, hierarchy) == holder_of(package, folded, hierarchy)
  }

  if origin != :runtime {
    share_a_holder(hierarchy.parent(origin), package, folded, hierarchy)
  }
}

proof fn holders_have_entries(
  holders: Holders,
  after: [Fate],
  folded: [Package],
  entries: [Entry],
  before: [Fate],
  policy: Policy,
) {
  require is_folded(after, folded, entries, before, policy)
  require are_holders(holders, folded, before, policy.hierarchy)
  claim every _, holder in holders { holder == :runtime or after.has(:packaged(holder)) }

  prove every package: Package {
    every at, fate in before {
      if gets(package, fate, folded, policy.hierarchy) {
        after[at] == :packaged(holder_of(package, folded, policy.hierarchy))
      }
    }
  } by {
    if fate is :packaged(origin) { share_a_holder(origin, package, folded, policy.hierarchy) }
  }
}
