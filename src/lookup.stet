// What the claims mean by following a link: how Linux looks up a path, on a machine that has some
// of the build's entries installed. None of this is built into the program.
import ./paths { is_absolute }
import ./policy { Policy }
import ./tree { Tree }

part proofs/lookup

// `outside` is a path that isn't installed, but that another program's package could supply.
pub spec type End = found(List<u8>) | outside(List<u8>) | broken

// `passed` holds the positions of the entries that were looked at, in order.
pub spec data Lookup { passed: List<Int> = [], end: End }

pub spec fn below(directory: [u8], name: [u8]) -> [u8] {
  if directory == "/" { directory + name } else { directory + "/" + name }
}

pub spec fn above(path: [u8]) -> [u8] {
  if path.find_last('/') is some(at) and at > 0 { path[..at] } else { "/" }
}

// The rest of a path, after the name that turned out not to be installed.
pub spec fn as_suffix(names: [[u8]]) -> [u8] {
  names.flat_map(name => if name == "" or name == "." { [] } else { "/".bytes + name })
}

// Whether this directory is there even if no package of the build is.
spec fn is_in_base_system(policy: Policy, path: [u8]) -> Bool {
  any text: Text { text == path and policy.base.directories.has(text) }
}

// The target of the base system's link at this path, if it has one.
pub spec fn system_link(policy: Policy, path: [u8]) -> Text? {
  policy.base.links.get(try path.utf8())
}

// Looks up `names` in turn, starting in the directory `here`.
pub spec fn walk(
  tree: Tree,
  installed: [Bool],
  policy: Policy,
  here: [u8],
  names: [[u8]],
  links_left: Int,
) -> Lookup {
  decreases (max(links_left, 0), names.size)

  name = names.first() else return Lookup { end: :found(here) }
  rest = names[1..]
  if name == "" or name == "." { return walk(tree, installed, policy, here, rest, links_left) }
  if name == ".." {
    return walk(tree, installed, policy, above(here), rest, links_left)
  }

  path = below(here, name)
  if system_link(policy, path) is some(target) {
    if links_left <= 0 { return Lookup { end: :broken } }
    return walk(tree, installed, policy, "/", target.parts('/') + rest, links_left - 1)
  }

  if tree.entries.find_where(entry => entry.path == path) is some(at)
      and installed.get(at) == true {
    next = match tree.entries[at].content {
      :directory => walk(tree, installed, policy, path, rest, links_left)
      :file(_) => Lookup { end: if rest.size == 0 { :found(path) } else { :broken } }
      :link(_) if links_left <= 0 => Lookup { end: :broken }
      :link(target) => {
        from = if target.starts_with("/") { "/".bytes } else { here }
        walk(tree, installed, policy, from, target.parts('/') + rest, links_left - 1)
      }
    }

    return Lookup { passed: [at] + next.passed, end: next.end }
  }

  if is_in_base_system(policy, path) and any next in rest { next != "" and next != "." } {
    return walk(tree, installed, policy, path, rest, links_left)
  }

  Lookup { end: if rest.has("..") { :broken } else { :outside(path + as_suffix(rest)) } }
}

spec fn start_of(tree: Tree, link: Int, target: [u8]) -> [u8] {
  if target.starts_with("/") { "/" } else { above(tree.entries.get(link)?.path else "/") }
}

// Looks up the target of the link at this position. Linux follows 40 links, and this is the first.
pub spec fn of_link(tree: Tree, installed: [Bool], policy: Policy, link: Int) -> Lookup {
  entry = tree.entries.get(link) else return Lookup { end: :broken }
  :link(target) = entry.content else return Lookup { end: :broken }
  walk(tree, installed, policy, start_of(tree, link, target), target.parts('/'), 39)
}

// Whether the link simply spells out the path of the entry at `target`, from the root or from its
// own directory. This takes no lookup to tell.
pub spec fn points_at(tree: Tree, link: Int, target: Int) -> Bool {
  0 < link < tree.entries.size
    and 0 < target < tree.entries.size
    and tree.entries[link].content is :link(text)
    and has_no_dots(text)
    and tree.entries[target].path
      == if text.starts_with("/") {
        text.bytes
      } else {
        below(tree.entries[tree.parents[link]].path, text)
      }
}

spec fn has_no_dots(text: [u8]) -> Bool {
  every name in text.parts('/') { name != "." and name != ".." }
}
