// Follows a symbolic link through the build, as the kernel will once it's installed.
import ./lookup { Lookup }
import ./packages { Fate }
import ./paths { is_absolute, parent_path }
import ./policy { Policy }
import ./tree { Tree }

// Linux gives up on a path after this many links, so a longer chain is as broken as a loop.
const max_links = 40

pub type Ending =
  | inside                 // at something that this build installs
  | outside(Text)          // at a path that it doesn't list, or discards
  | through_unknown(Text)  // at a `..` after such a path, which could lead anywhere
  | through_file(Text)     // at a file, with more of the target still to go
  | endless

// `steps` are all the entries that have to be installed for the link to work: the directories and
// the other links on its way, and its target. The base system's links aren't entries.
pub data Route { steps: List<Size>, ending: Ending }

// Which entries are there once every package is installed.
pub spec fn undiscarded(fates: [Fate]) -> [Bool] { fates.map(fate => fate is not :discarded(_)) }

pub spec fn Route.agrees_with(self, expected: Lookup) -> Bool {
  @steps == expected.passed and match expected.end {
    :found(_) => @ending is :inside
    :outside(path) => @ending is :outside(reached) and reached == path
    :broken => @ending is not :inside | :outside(_)
  }
}

// Whether a lookup takes these steps, and then goes on as `rest` does.
spec fn continues(whole: Lookup, steps: [Size], rest: Lookup) -> Bool {
  whole.end == rest.end and whole.passed == steps + rest.passed
}

fn joined(directory: Str, name: Str) -> Text {
  claim result == lookup.below(directory, name)

  if directory == "/" { "/{name}" } else { "{directory}/{name}" }
}

// `pending` holds the names that are still to be walked, with the next one last.
data Walk { path: Text, pending: List<Text> = [], links_entered: Int = 0 }

spec fn Walk.names(self) -> [[u8]] { @pending.reversed().map(name => name.bytes) }

fn Walk.enter(edit self, target: Str) {
  claim @names() == target.parts('/') + (old self).names()
  claim @path == if target.starts_with("/") { "/" } else { old @path }
  claim @links_entered == old @links_entered + 1

  @links_entered += 1
  if target.starts_with("/") { @path = "/" }
  for name in reverse target.split('/').list() { @pending.push(name) }
}

fn Walk.is_at_end(self) -> Bool {
  claim result == every name in @names() { name == "" or name == "." }

  @pending.all(name => name is "" | ".")
}

// Where the walk ends if there are no more links and no `..`.
fn Walk.destination(self) -> Text {
  claim result == @path + lookup.as_suffix(@names())

  var path = copy @path
  for name in reverse @pending {
    if name is not "" | "." { path.add("/{name}") }
  }

  path
}

pub fn follow(tree: Tree, fates: [Fate], policy: Policy, link: Size) -> Route {
  require fates.size == tree.entries.size
  claim every step in result.steps { step < fates.size and fates[step] is not :discarded(_) }
  claim result.agrees_with(lookup.of_link(tree, undiscarded(fates), policy, link))

  :link(first_target) = tree.entries[link].content else panic("only a link can be followed")
  var walk = Walk { path: parent_path(tree.entries[link].path) }, steps = List<Size>()
  walk.enter(first_target)
  spec whole = lookup.of_link(tree, undiscarded(fates), policy, link)
  spec installed = undiscarded(fates)
  spec var ahead = walk.names()
  while walk.pending.pop() is some(name) {
    invariant 1 <= walk.links_entered <= max_links and is_absolute(walk.path)
    invariant every pending in walk.pending { not pending.has('/') }
    invariant ahead == walk.names()
    invariant continues(
      whole,
      steps,
      lookup.walk(tree, installed, policy, walk.path, ahead, max_links - walk.links_entered),
    )

    spec here = walk.path.bytes
    prove ahead.size > 0 and ahead[0] == name and ahead[1..] == walk.names()
    spec ahead = walk.names()
    prove ahead.has("..") == walk.pending.has("..")
    if name is "" | "." { continue }
    if name == ".." {
      walk.path = copy parent_path(walk.path)
      prove walk.path == lookup.above(here)
      continue
    }

    walk.path = joined(walk.path, name)
    prove lookup.system_link(policy, lookup.below(here, name)) == policy.base.links.get(walk.path)
    if policy.base.links.get(walk.path) is some(target) {
      if walk.links_entered == max_links { return Route { steps, ending: :endless } }
      walk.enter(target)
      spec ahead = target.parts('/') + ahead
      continue
    }

    prove tree.entries.find_where(entry => entry.path == lookup.below(here, name))
      == tree.find(walk.path)
    if tree.find(walk.path) is some(at) and fates[at] is not :discarded(_) {
      steps.push(at)
      match tree.entries[at].content {
        :directory => {}
        :file(_) => if not walk.pending.is_empty() {
          return Route { steps, ending: :through_file(walk.path) }
        }
        :link(target) => {
          if walk.links_entered == max_links { return Route { steps, ending: :endless } }
          walk.path = copy parent_path(walk.path)
          prove walk.path == here
          walk.enter(target)
          spec ahead = target.parts('/') + ahead
        }
      }
    } else if not policy.base.directories.has(walk.path) or walk.is_at_end() {
      if walk.pending.has("..") { return Route { steps, ending: :through_unknown(walk.path) } }
      return Route { steps, ending: :outside(walk.destination()) }
    }
  }

  Route { steps, ending: :inside }
}
