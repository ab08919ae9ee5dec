// Gives every entry of a build its fate.
import ./packages { Fate }
import ./policy { Destination, Policy }
import ./ranking { Candidate }
import ./tree { Tree }

// The inputs are well formed, but the build can't go on. Each problem is one line for the user.
pub data Stopped { problems: List<Text> }

// `fates` has one fate for each of the tree's entries. `deciding_rules` holds the origins of the
// rules that placed something.
pub data Placement { fates: List<Fate>, deciding_rules: Set<Text> }

// Whether a directory with this fate is sure to be installed along with an entry inside it, given
// that a package requires the owners of its directories.
pub spec fn can_hold(directory: Fate, entry: Fate) -> Bool {
  match entry {
    :discarded(_) => true
    :system => directory is :system
    :packaged(_) => directory is :system | :packaged(:runtime) or directory == entry
  }
}

// Whether the rules that match a path agree on this fate.
pub spec fn is_ordered_by(rules: [Candidate<Destination>], fate: Fate) -> Bool {
  :decided(at) = ranking.decide(rules) else return false
  match fate {
    :packaged(package) => rules[at].answer == :package(package)
    :discarded(origin) => rules[at].answer is :discard and rules[at].origin == origin
    :system => false
  }
}

// Returns what a directory's fate has to be once `entry` is counted among its contents. It's none
// while nothing inside it is kept.
fn holding(directory: Fate?, entry: Fate) -> Fate? {
  if entry is :discarded(_) { return directory }
  so_far = directory else return entry
  if so_far is :system or entry is :system { return :system }
  if so_far == entry { entry } else { :packaged(:runtime) }
}

fn fate_by(rule: Candidate<Destination>) -> Fate {
  match rule.answer {
    :package(package) => :packaged(package)
    :discard => :discarded(rule.origin)
  }
}

type Ruling = placed(Candidate<Destination>) | refused(Text)

fn ruling_for(path: Str, rules: [Candidate<Destination>]) -> Ruling {
  match ranking.decide(rules) {
    :decided(at) => :placed(rules[at])
    :unmatched => :refused("{path}: no rule places it")
    :tied(first, second) => {
      says = [rules[first], rules[second]].map(rule => "{rule.origin} says {rule.answer.label()}")
      :refused("{path}: equally specific rules disagree: {says.join(", but ")}")
    }
  }
}

// A directory follows its contents. Rules only place one that has nothing kept inside it.
pub fn place(tree: Tree, policy: Policy) -> Placement {
  claim if succeeds { result.fates.size == tree.entries.size }
  claim if succeeds {
    every at in 1..tree.entries.size { can_hold(result.fates[tree.parents[at]], result.fates[at]) }
  }

  claim if succeeds {
    every at in 1..tree.entries.size {
      tree.entries[at].content is :directory
        or is_ordered_by(policy.destinations(tree.entries[at].path), result.fates[at])
    }
  }

  var fates = List.filled(tree.entries.size, Fate.system)
  var by_contents: List<Fate?> = List.filled(tree.entries.size, none)
  var deciding_rules = Set<Text>(), problems = List<Text>()
  for at in reverse 1..tree.entries.size {
    invariant every done in at..fates.size {
      above = tree.parents[done]
      can_hold(by_contents[above] else :discarded(""), fates[done])
    }

    invariant every other in 0..fates.size {
      by_contents[other] is none or tree.entries[other].content is :directory
    }

    invariant if problems.is_empty() {
      every done in at..fates.size {
        tree.entries[done].content is :directory
          or is_ordered_by(policy.destinations(tree.entries[done].path), fates[done])
      }
    }

    entry = tree.entries[at]
    if entry.content is :directory and policy.is_system_directory(entry.path) {
      fates[at] = :system
    } else if by_contents[at] is some(fate) {
      fates[at] = fate
    } else {
      match ruling_for(entry.path, policy.destinations(entry.path)) {
        :placed(rule) => {
          fates[at] = fate_by(rule)
          deciding_rules.add(rule.origin)
        }
        // Its fate stays :system, which keeps its directories from being reported too.
        :refused(problem) => problems.push(problem)
      }
    }

    parent = tree.parents[at]
    by_contents[parent] = holding(by_contents[parent], fates[at])
  }

  if not problems.is_empty() { fail Stopped { problems: problems.reversed() } }
  Placement { fates, deciding_rules }
}
