// A build's entries, arranged as a tree.
import ./lines { BadInput }
import ./listing { Entry }

// The entries are sorted by path, and the other modules refer to one by its position. The first is
// the root, which is its own parent.
pub type Tree {
  pub readonly entries: List<Entry>,
  pub readonly parents: List<Size>,
  positions: Map<Text, Size>,
}
  where parents.size == entries.size,
    every at in 1..parents.size {
      parents[at] < at and entries[parents[at]].content is :directory
    }

pub fn parent_path(path: Str) -> Str {
  (parent, _) = path.cut_last('/')
  if parent.is_empty() { "/" } else { parent }
}

// Adds the directories that the listing implies but leaves out.
fn with_all_directories(take entries: List<Entry>) -> List<Entry> {
  var known = Set.of(entries.map(entry => copy entry.path)), implied = List<Entry>()
  for entry in entries {
    var path = parent_path(entry.path)
    while known.add(path) {
      implied.push(Entry { path, mode: 0o755, content: :directory })
      path = parent_path(path)
    }
  }

  entries + implied
}

// `listed` comes from `listing.parse`, and `file` is the name to use in messages.
pub fn Tree.new(file: Str, take listed: List<Entry>) -> Tree {
  // An empty listing is what a failed build leaves, and would obsolete every package.
  if listed.all(entry => entry.path == "/") {
    fail BadInput { message: "{file}: nothing is listed" }
  }

  var entries = with_all_directories(listed)
  entries.sort_by(entry => entry.path[..])

  var positions = Map<Text, Size>(), parents = List<Size>()
  for at, entry in entries {
    positions[entry.path] = at
    parent = positions.get(parent_path(entry.path)) else panic("a directory sorts before its files")
    if entries[parent].content is not :directory {
      fail BadInput {
        message: "{file}: {entry.path} is inside {entries[parent].path}, which isn't a directory",
      }
    }

    parents.push(parent)
  }

  Tree { entries, parents, positions }
}

pub fn Tree.find(self, path: Str) -> Size? { @positions.get(path) }
