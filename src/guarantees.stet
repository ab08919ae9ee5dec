// What each of the claims on `split` says, under the same headings as there and in NOTES.md. None
// of this is built into the program.
//
// A release has its packages as they're shipped, after folding. Wherever there's a `placed`, it has
// the entries' fates before folding.
part of release

// 1. Placement

// Each entry is listed once: in its package, on the discard list, or as the base system's.
spec fn Release.has_each_entry_once(self, tree: Tree) -> Bool {
  @fates.size == tree.entries.size and contents.is_sorted_out(@contents, @fates)
}

// A file is where its rules put it, unless that package was folded into one of its ancestors.
spec fn Release.has_files_where_rules_say(self, tree: Tree, policy: Policy) -> Bool {
  every at in 1..@fates.size {
    rules = policy.destinations(tree.entries[at].path)
    tree.entries[at].content is :directory
      or placement.is_ordered_by(rules, @fates[at])
      or (@fates[at] is :packaged(holder) and any package in @folded {
        placement.is_ordered_by(rules, :packaged(package))
          and policy.hierarchy.is_ancestor(holder, package)
      })
  }
}

// Two packages with one name would be one package to a package manager.
spec fn Release.has_distinct_names(self, policy: Policy) -> Bool {
  have_distinct_names(@contents.members.keys() + @folded, policy)
}

// 2. Ranking

// The most specific rule places each entry, except that a directory follows its contents.
spec fn is_placed_by_policy(placed: [Fate], tree: Tree, policy: Policy) -> Bool {
  every at in 1..placed.size { placement.is_placed(tree, placed, policy, at) }
}

// 3. Folding

// Just the tiny packages are folded, and an entry moves only to its package's holder.
spec fn Release.folds_just_the_tiny(self, placed: [Fate], tree: Tree, policy: Policy) -> Bool {
  folding.is_folded(@fates, @folded, tree.entries, placed, policy)
    and folding.are_holders(@holders, @folded, placed, policy.hierarchy)
}

// Each holder is shipped, so what it provides and requires gets written.
spec fn Release.ships_each_holder(self) -> Bool {
  every _, holder in @holders { @contents.members.has(holder) }
}

// A holder requires all that's declared for the packages that it holds.
spec fn Release.meets_declared_needs(self, policy: Policy) -> Bool {
  requirements.meets_declared(@requirements, @holders, policy)
}

// Installing a package's files installs the files of each package that it's declared to require.
spec fn Release.installs_declared_needs(self, placed: [Fate], policy: Policy) -> Bool {
  requirements.installs_declared(@requirements, placed, @fates, policy)
}

// 4. The base system

// No package has anything at a directory that's spelled out, or at or below a system link.
spec fn Release.spares_base_system(self, tree: Tree, policy: Policy) -> Bool {
  placement.spares_base_system(tree.entries, @fates, policy)
}

// 5. Directories

// An entry's directory belongs to its package, to one that it requires, or to the base system.
spec fn Release.installs_each_directory(self, tree: Tree) -> Bool {
  every at in 1..@fates.size { requirements.has_directory(@requirements, tree, @fates, at) }
}

// 6. Links

// A link's package requires all that's on its way, so it leads to the same place with just those
// installed as with every package.
spec fn Release.has_working_links(self, tree: Tree, policy: Policy) -> Bool {
  every at in 0..@fates.size {
    requirements.link_works(@requirements, tree, @fates, policy, at)
      and requirements.link_resolves(@requirements, tree, @fates, policy, at)
  }
}

// The commonest case again, without relying on the definition of a lookup.
spec fn Release.installs_each_direct_target(self, tree: Tree) -> Bool {
  every at in 0..@fates.size { requirements.has_target(@requirements, tree, @fates, at) }
}

// 7. Takeovers

// The takeovers are exactly the changes of owner.
spec fn Release.has_exact_takeovers(self, tree: Tree, policy: Policy, history: History) -> Bool {
  takeovers.are_all_declared(@takeovers, tree.entries, @fates, @standings, policy, history)
}

// No package replaces another's file or link without saying so, even if that one is kept.
spec fn Release.replaces_no_file_silently(
  self,
  tree: Tree,
  policy: Policy,
  history: History,
) -> Bool {
  every name: Name, at: Size {
    if at < @fates.size
        and @fates[at] is :packaged(taker)
        and history.held_file_or_link(name, tree.entries[at].path) {
      name == policy.name_of(taker) or @takeovers.has(Takeover { taker, giver: name, at })
    }
  }
}

// Installing a package, with what it requires, upgrades or takes over from every earlier package
// whose paths clash with its own.
spec fn Release.leaves_no_clash(self, tree: Tree, policy: Policy, history: History) -> Bool {
  every installed: Set<Package>, name: Name, at: Size {
    if requirements.is_complete(installed, @requirements)
        and at < @fates.size
        and @fates[at] is :packaged(package)
        and installed.has(package)
        and takeovers.clashes(tree.entries[at], name, history) {
      takeovers.displaces(installed, name, @takeovers, policy)
    }
  }
}

// A shared directory never forces out a package that's kept or has moved to another program.
spec fn Release.shares_with_kept_and_moved(self, tree: Tree, history: History) -> Bool {
  every takeover in @takeovers {
    if @standings.get(takeover.giver) is some(:kept | :moved) {
      tree.entries.get(takeover.at) is some(entry)
        and (entry.content is not :directory
          or history.held_file_or_link(takeover.giver, entry.path))
    }
  }
}

// After a rename, takeovers and obsoletions have no version just if they're about a package that
// the old program left behind.
spec fn Release.has_exact_versions(self, policy: Policy, history: History) -> Bool {
  renames.are_all_unversioned(@unversioned, @standings, policy.program, history.indexes)
}

// 8. Obsoleting

// Just the packages that are gone or folded are obsoleted, each by its heirs or the runtime
// package.
spec fn Release.has_exact_obsoletions(
  self,
  successors: Set<(Package, Name)>,
  tree: Tree,
  history: History,
) -> Bool {
  obsoletions.are_all_obsoleted(
    @obsoletions, @standings, successors, @takeovers, tree.entries, history,
  )
}

// An upgrade that removes an earlier runtime package installs the new one.
spec fn Release.replaces_old_runtime(self, history: History) -> Bool {
  every heir: Package, name: Name {
    if @obsoletions.has((heir, name)) and history.was_runtime(name) {
      @obsoletions.has((:runtime, name))
    }
  }
}

// An upgrade only installs a package other than the runtime package for the sake of a rename, or of
// a file or a link at or above a path that the user had.
spec fn Release.installs_only_heirs(self, tree: Tree, policy: Policy, history: History) -> Bool {
  every heir: Package, name: Name {
    if @obsoletions.has((heir, name)) and heir != :runtime {
      renames.is_successor(heir, name, @holders, policy, history.indexes)
        or any at in 0..@fates.size {
          @fates[at] == :packaged(heir)
            and tree.entries[at].content is not :directory
            and (history.held(name, tree.entries[at].path)
              or history.held_below(name, tree.entries[at].path))
        }
    }
  }
}

// An upgrade never removes a package that the policy says another program ships.
spec fn Release.obsoletes_nothing_external(self, policy: Policy) -> Bool {
  every heir: Package, name: Name {
    not (policy.is_external(name) and @obsoletions.has((heir, name)))
  }
}

// An upgrade never removes a package that this release requires from another program.
spec fn Release.obsoletes_nothing_required(self) -> Bool {
  every requirer: Package, heir: Package, name: Name {
    not (@requirements.has((requirer, :external(name))) and @obsoletions.has((heir, name)))
  }
}

// 9. Keeping

// Each earlier package has its true standing. So it's kept just if `keep` matches it, and it isn't
// shipped, folded or another program's.
spec fn Release.has_exact_standings(self, policy: Policy, history: History) -> Bool {
  standing.are_standings(@standings, @contents.members.keys(), @folded, policy, history)
}

// An upgrade never removes a package that's kept.
spec fn Release.obsoletes_nothing_kept(self) -> Bool {
  every heir: Package, name: Name {
    not (@standings.get(name) is some(:kept) and @obsoletions.has((heir, name)))
  }
}
