// A build's entries, arranged as a tree.
import ./lines { BadInput }
import ./listing { Entry, has_distinct_paths }
import ./paths { is_absolute, is_below, is_directly_in, parent_path }

part proofs/tree

// The entries are sorted by path, and the other modules refer to one by its position. The first is
// the root, which is its own parent.
pub type Tree {
  pub readonly entries: List<Entry>,
  pub readonly parents: List<Size>,
  positions: Map<Text, Size>,
}
  where parents.size == entries.size,
    every at in 1..parents.size {
      parents[at] < at and entries[parents[at]].content is :directory
    }
  claim @entries.size > 0 and @entries[0].path == "/" and @entries[0].content is :directory
  claim @parents.first() == 0
  claim every at in 1..@entries.size {
    is_directly_in(@entries[at].path, @entries[@parents[at]].path)
  }
  claim has_distinct_paths(@entries), every entry in @entries { is_absolute(entry.path) }
  claim every at, entry in @entries { @positions.get(entry.path) == at }
  claim every path, at in @positions { at < @entries.size and @entries[at].path == path }

// Adds the directories that the listing implies but leaves out.
fn with_all_directories(take entries: List<Entry>) -> List<Entry> {
  proved require has_distinct_paths(entries), every entry in entries { is_absolute(entry.path) }
  claim has_distinct_paths(result), every entry in result { is_absolute(entry.path) }
  claim every entry in old entries { result.has(entry) }
  claim every entry in result { entry.content is :directory or (old entries).has(entry) }

  var known = Set.of(entries.map(entry => copy entry.path)), implied = List<Entry>()
  for entry in entries {
    var path = parent_path(entry.path)
    while known.add(path) {
      invariant has_distinct_paths(entries + implied)
      invariant every other in entries + implied {
        is_absolute(other.path) and known.has(other.path)
      }

      implied.push(Entry { path, mode: 0o755, content: :directory })
      path = parent_path(path)
    }
  }

  entries + implied
}

// Whether it has every listed entry as it was listed, and adds only directories.
pub spec fn Tree.is_made_of(self, listed: [Entry]) -> Bool {
  (every entry in listed { @entries.has(entry) })
    and every entry in @entries { entry.content is :directory or listed.has(entry) }
}

// `listed` comes from `listing.parse`, and `file` is the name to use in messages.
pub fn Tree.new(file: Str, take listed: List<Entry>) -> Tree {
  proved require has_distinct_paths(listed), every entry in listed { is_absolute(entry.path) }
  claim if succeeds { result.is_made_of(old listed) }

  // An empty listing is what a failed build leaves, and would obsolete every package.
  if listed.all(entry => entry.path == "/") {
    fail BadInput { message: "{file}: nothing is listed" }
  }

  var entries = with_all_directories(listed)
  entries.sort_by(entry => entry.path[..])

  prove has_distinct_paths(entries)

  var positions = Map<Text, Size>(), parents = List<Size>()
  for at, entry in entries {
    invariant parents.size == at
      and (at == 0
        or (entries[0].path == "/" and entries[0].content is :directory and parents[0] == 0))
    invariant every path, done in positions { done < at and entries[done].path == path }

    positions[entry.path] = at
    parent = positions.get(parent_path(entry.path)) else panic("a directory sorts before its files")
    if entries[parent].content is not :directory {
      fail BadInput {
        message: "{file}: {entry.path} is inside {entries[parent].path}, which isn't a directory",
      }
    }

    parents.push(parent)
  }

  Tree { entries, parents, positions }
}

pub fn Tree.find(self, path: Str) -> Size? {
  claim if result is some(at) { at < @entries.size and @entries[at].path == path }
  claim every at, entry in @entries {
    if entry.path == path { result == at }
  }

  @positions.get(path)
}

// The entries, apart from the root, that this path is below. The tree needn't have the path itself.
pub fn Tree.above(self, path: Str) -> List<Size> {
  claim every at: Size {
    result.has(at) == (at < @entries.size and is_below(path, @entries[at].path))
  }

  var found = List<Size>()
  for end, byte in path.bytes {
    if byte == '/' and @find(path[..end]) is some(at) { found.push(at) }
  }

  found
}
