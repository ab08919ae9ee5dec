// What's sure to be on a machine before any package of the build is installed.
import ./lines { BadLine }
import ./paths { is_below }

// `directories` are those that the policy spells out. A wildcard only says who owns a directory if
// there is one. `links` gives each link's target by its path.
pub type BaseSystem {
  pub readonly directories: Set<Text> = Set(),
  pub readonly links: Map<Text, Text> = Map(),
}
  // A link never leads to another.
  claim every path, target in @links { not @directories.has(path) and @directories.has(target) }
  claim every _, target in @links { target.starts_with("/") }

pub fn BaseSystem.new() -> BaseSystem { BaseSystem {} }

// Adds a directory and those above it. The root is "".
pub fn BaseSystem.add_directory(edit self, path: Str) {
  claim identical(@links, old @links)
  claim if succeeds and not path.is_empty() { @directories.has(path) }

  var directory = path
  while not directory.is_empty() {
    invariant directory == path or @directories.has(path)

    if @links.has(directory) { fail both(directory) }
    @directories.add(directory)
    directory = directory.cut_last('/').0
  }
}

pub fn BaseSystem.add_link(edit self, path: Str, target: Str) {
  require target.starts_with("/")

  if @links.has(path) { fail BadLine("{path} was already declared as a system link") }
  @add_directory(path.cut_last('/').0)
  @add_directory(target)
  if @directories.has(path) { fail both(path) }
  @links[path] = target
}

fn both(path: Str) -> BadLine {
  BadLine("{path} can't be both a system link and a directory of the base system")
}

pub spec fn BaseSystem.is_below_link(self, path: [u8]) -> Bool {
  any link, _ in @links { is_below(path, link) }
}

// Whether there's no link at this path or above it.
pub spec fn BaseSystem.is_clear_of_links(self, path: Text) -> Bool {
  not @links.has(path) and not @is_below_link(path)
}

// Returns the path of a link that `path` is below, if there is one.
pub fn BaseSystem.link_above(self, path: Str) -> Text? {
  claim (result is not none) == @is_below_link(path)
  claim if result is some(link) { @links.has(link) and is_below(path, link) }

  for end, byte in path.bytes {
    if byte == '/' and @links.has(path[..end]) { return path[..end] }
  }

  none
}

// Where an entry that's installed at `path` really is. One link can be inside another's target, so
// a path may go through several. Each uses up a name, as no target has a link on its own way.
pub fn BaseSystem.real_path(self, path: Str) -> Text {
  claim not @is_below_link(result)
  claim @is_below_link(path) or result == path

  var real: Text = path
  while @link_above(real) is some(link) { real = @links[link] + real[link.size..] }
  real
}
