// Gives every entry of a build its fate.
import ./hierarchy { Hierarchy }
import ./listing { Entry }
import ./packages { Fate, Package }
import ./policy { Destination, Policy }
import ./ranking { Candidate }
import ./tree { Tree }

// The inputs are well formed, but the build can't go on. Each problem is one line for the user.
pub data Stopped { problems: List<Text> }

// `fates` has one fate for each of the tree's entries. `deciding_rules` holds the origins of the
// rules that placed something.
pub data Placement { fates: List<Fate>, deciding_rules: Set<Text> }

// Whether a directory with this fate is sure to be installed along with an entry inside it, given
// that a package requires the owners of its directories.
pub spec fn can_hold(directory: Fate, entry: Fate, hierarchy: Hierarchy) -> Bool {
  match entry {
    :discarded(_) => true
    :system => directory is :system
    :packaged(package) => directory is :system
      or (directory is :packaged(owner) and hierarchy.is_ancestor(owner, package))
  }
}

// Whether the rules that match a path agree on this fate.
pub spec fn is_ordered_by(rules: [Candidate<Destination>], fate: Fate) -> Bool {
  :decided(at) = ranking.decide(rules) else return false
  match fate {
    :packaged(package) => rules[at].answer == :package(package)
    :discarded(origin) => rules[at].answer is :discard and rules[at].origin == origin
    :system => false
  }
}

// Whether what's in a directory calls for this fate: something there is the base system's, or it's
// a package that no common ancestor of the packages there is below. With `can_hold`, that makes it
// their nearest common ancestor. Only the entries from position `from` on are counted.
spec fn is_called_for(
  tree: Tree,
  fates: [Fate],
  hierarchy: Hierarchy,
  directory: Int,
  fate: Fate,
  from: Int,
) -> Bool {
  match fate {
    :discarded(_) => false
    :system => any at in from..fates.size { tree.parents[at] == directory and fates[at] is :system }
    :packaged(owner) => (any at in from..fates.size {
      tree.parents[at] == directory and fates[at] is :packaged(_)
    })
      and every other: Package {
        hierarchy.is_ancestor(other, owner) or any at in from..fates.size {
          tree.parents[at] == directory
            and fates[at] is :packaged(user)
            and not hierarchy.is_ancestor(other, user)
        }
      }
  }
}

// Whether the entry at `at` has the fate that the policy gives it, before any folding.
pub spec fn is_placed(tree: Tree, fates: [Fate], policy: Policy, at: Int) -> Bool {
  entry = tree.entries[at]
  if entry.content is not :directory {
    is_ordered_by(policy.destinations(entry.path), fates[at])
  } else if policy.is_system_directory(entry.path) {
    fates[at] is :system
  } else if any inside in at + 1..fates.size {
    tree.parents[inside] == at and fates[inside] is not :discarded(_)
  } {
    is_called_for(tree, fates, policy.hierarchy, at, fates[at], at + 1)
  } else {
    is_ordered_by(policy.destinations(entry.path), fates[at])
  }
}

// Whether no package has anything where the base system is sure to have a directory or a link, or
// below such a link.
pub spec fn spares_base_system(entries: [Entry], fates: [Fate], policy: Policy) -> Bool {
  every at, entry in entries {
    if fates.get(at) is some(:packaged(_)) {
      not policy.base.directories.has(entry.path) and policy.base.is_clear_of_links(entry.path)
    }
  }
}

// Returns what a directory's fate has to be once `entry` is counted among its contents. It's none
// while all that's inside it is discarded.
fn holding(directory: Fate?, entry: Fate, hierarchy: Hierarchy) -> Fate? {
  if entry is :discarded(_) { return directory }
  so_far = directory else return entry
  (:packaged(owner), :packaged(user)) = (so_far, entry) else return :system
  :packaged(hierarchy.nearest_common_ancestor(owner, user))
}

fn fate_by(rule: Candidate<Destination>) -> Fate {
  match rule.answer {
    :package(package) => :packaged(package)
    :discard => :discarded(rule.origin)
  }
}

type Ruling = placed(Candidate<Destination>) | refused(Text)

fn ruling_for(path: Str, rules: [Candidate<Destination>]) -> Ruling {
  match ranking.decide(rules) {
    :decided(at) => :placed(rules[at])
    :unmatched => :refused("{path}: no rule places it")
    :tied(first, second) => {
      says = [rules[first], rules[second]].map(rule => "{rule.origin} says {rule.answer.word()}")
      :refused("{path}: equally specific rules disagree: {says.join(", but ")}")
    }
  }
}

// A directory follows its contents. Rules only place one that's empty, or whose contents are all
// discarded.
pub fn place(tree: Tree, policy: Policy) -> Placement {
  claim if succeeds {
    result.fates.size == tree.entries.size and result.fates[0] is :system
  }

  claim if succeeds {
    every at in 1..tree.entries.size {
      can_hold(result.fates[tree.parents[at]], result.fates[at], policy.hierarchy)
    }
  }

  claim if succeeds {
    every at in 1..tree.entries.size { is_placed(tree, result.fates, policy, at) }
  }

  var fates = List.filled(tree.entries.size, Fate.system)
  var by_contents: List<Fate?> = List.filled(tree.entries.size, none)
  var deciding_rules = Set<Text>(), problems = List<Text>()
  for at in reverse 1..tree.entries.size {
    invariant every done in at..fates.size {
      above = tree.parents[done]
      can_hold(by_contents[above] else :discarded(""), fates[done], policy.hierarchy)
    }

    invariant every other in 0..fates.size {
      by_contents[other] is none or tree.entries[other].content is :directory
    }

    invariant every other in 0..fates.size {
      if by_contents[other] is some(fate) {
        is_called_for(tree, fates, policy.hierarchy, other, fate, max(at, other + 1))
      }
    }

    invariant if problems.is_empty() {
      every done in at..fates.size { is_placed(tree, fates, policy, done) }
    }

    entry = tree.entries[at]
    if entry.content is :directory and policy.is_system_directory(entry.path) {
      fates[at] = :system
    } else if by_contents[at] is some(fate) {
      fates[at] = fate
    } else {
      match ruling_for(entry.path, policy.destinations(entry.path)) {
        :placed(rule) => {
          fates[at] = fate_by(rule)
          deciding_rules.add(rule.origin)
        }
        // Its fate stays :system, which keeps its directories from being reported too.
        :refused(problem) => problems.push(problem)
      }
    }

    parent = tree.parents[at]
    by_contents[parent] = holding(by_contents[parent], fates[at], policy.hierarchy)
  }

  if not problems.is_empty() { fail Stopped { problems: problems.reversed() } }
  Placement { fates, deciding_rules }
}
