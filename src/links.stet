// Follows a symbolic link through the build, as the kernel will once it's installed.
import ./packages { Fate }
import ./policy { Policy }
import ./tree { Tree, parent_path }

// Linux gives up on a path after this many links, so a longer chain is as broken as a loop.
const max_links = 40

pub type Ending =
  | inside                 // at something that this build installs
  | outside(Text)          // at a path that it doesn't list, or discards
  | through_unknown(Text)  // at a `..` after such a path, which could lead anywhere
  | through_file(Text)     // at a file, with more of the target still to go
  | endless

// `steps` are all the entries that have to be installed for the link to work: the directories and
// the other links on its way, and its target.
pub data Route { steps: List<Size>, ending: Ending }

fn joined(directory: Str, name: Str) -> Text {
  if directory == "/" { "/{name}" } else { "{directory}/{name}" }
}

// `pending` holds the names that are still to be walked, with the next one last.
data Walk { path: Text, pending: List<Text> = [], links_entered: Int = 0 }

fn Walk.enter(edit self, target: Str) {
  @links_entered += 1
  if target.starts_with("/") { @path = "/" }
  for name in reverse target.split('/').list() { @pending.push(name) }
}

// Where the walk ends if there are no more links and no `..`.
fn Walk.destination(self) -> Text {
  var path = copy @path
  for name in reverse @pending {
    if name is not "" | "." { path.add("/{name}") }
  }

  path
}

pub fn follow(tree: Tree, fates: [Fate], policy: Policy, link: Size) -> Route {
  claim every step in result.steps { step < fates.size and fates[step] is not :discarded(_) }

  :link(first_target) = tree.entries[link].content else panic("only a link can be followed")
  var walk = Walk { path: parent_path(tree.entries[link].path) }, steps = List<Size>()
  walk.enter(first_target)
  while walk.pending.pop() is some(name) {
    if name is "" | "." { continue }
    if name == ".." {
      walk.path = copy parent_path(walk.path)
      continue
    }

    walk.path = joined(walk.path, name)
    if tree.find(walk.path) is some(at) and fates[at] is not :discarded(_) {
      steps.push(at)
      match tree.entries[at].content {
        :directory => {}
        :file(_) => if not walk.pending.is_empty() {
          return Route { steps, ending: :through_file(walk.path) }
        }
        :link(target) => {
          if walk.links_entered == max_links { return Route { steps, ending: :endless } }
          walk.path = copy parent_path(walk.path)
          walk.enter(target)
        }
      }
    } else if not walk.pending.has("..") {
      return Route { steps, ending: :outside(walk.destination()) }
    } else if not policy.is_system_directory(walk.path) {
      return Route { steps, ending: :through_unknown(walk.path) }
    }
  }

  Route { steps, ending: :inside }
}
