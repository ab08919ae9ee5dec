// Lemmas for the claims about links.
part of lookup

// Whether `fewer` has only entries that `all` has, and among them each of `needed`.
pub spec fn is_enough(fewer: [Bool], all: [Bool], needed: [Int]) -> Bool {
  fewer.size == all.size
    and (every at in 0..all.size { all[at] or not fewer[at] })
    and every at in needed { fewer.get(at) == true }
}

// A lookup doesn't miss the entries that it never passes.
proof fn walk_needs_only_what_it_passes(
  tree: Tree,
  fewer: [Bool],
  all: [Bool],
  policy: Policy,
  here: [u8],
  names: [[u8]],
  links_left: Int,
) {
  require is_enough(fewer, all, walk(tree, all, policy, here, names, links_left).passed)
  decreases (max(links_left, 0), names.size)
  claim walk(tree, fewer, policy, here, names, links_left)
    == walk(tree, all, policy, here, names, links_left)
}

pub proof fn needs_only_what_it_passes(
  tree: Tree,
  fewer: [Bool],
  all: [Bool],
  policy: Policy,
  link: Int,
) {
  require is_enough(fewer, all, of_link(tree, all, policy, link).passed)
  claim of_link(tree, fewer, policy, link) == of_link(tree, all, policy, link)

  if tree.entries.get(link) is some(entry) and entry.content is :link(target) {
    walk_needs_only_what_it_passes(
      tree,
      fewer,
      all,
      policy,
      start_of(tree, link, target),
      target.parts('/'),
      39,
    )
  }
}

pub spec fn has_its_directories(installed: [Bool], tree: Tree) -> Bool {
  installed.size == tree.entries.size
    and every at in 1..installed.size { installed[tree.parents[at]] or not installed[at] }
}

// What comes before any slash in an installed entry's path is an installed directory.
proof fn directory_on_the_way(tree: Tree, installed: [Bool], at: Int, slash: Int) {
  require has_its_directories(installed, tree), 0 <= at < installed.size, installed[at]
  require 0 < slash < tree.entries[at].path.size, tree.entries[at].path[slash] == '/'
  decreases at
  claim any other in 0..installed.size {
    installed[other]
      and tree.entries[other].content is :directory
      and tree.entries[other].path == tree.entries[at].path.bytes[..slash]
  }

  parent = tree.parents[at]
  if slash < tree.entries[parent].path.size { directory_on_the_way(tree, installed, parent, slash) }
}

proof fn walk_passes_what_it_names(
  tree: Tree,
  installed: [Bool],
  policy: Policy,
  here: [u8],
  text: [u8],
  target: Int,
) {
  require has_its_directories(installed, tree), 0 < target < installed.size, installed[target]
  require policy.base.is_clear_of_links(tree.entries[target].path)
  require is_absolute(here), has_no_dots(text), tree.entries[target].path == below(here, text)
  decreases text.size
  claim walk(tree, installed, policy, here, text.parts('/'), 39).passed.has(target)

  if text.find('/') is some(slash) {
    name = text[..slash]
    rest = text[slash + 1..]
    prove text.parts('/') == [name] + rest.parts('/')
    prove tree.entries[target].path == below(here, name) + "/" + rest
    directory_on_the_way(tree, installed, target, below(here, name).size)
    walk_passes_what_it_names(tree, installed, policy, below(here, name), rest, target)
  }
}

pub proof fn passes_what_it_points_at(
  tree: Tree,
  installed: [Bool],
  policy: Policy,
  link: Int,
  target: Int,
) {
  require has_its_directories(installed, tree), points_at(tree, link, target), installed[target]
  require policy.base.is_clear_of_links(tree.entries[target].path)
  claim of_link(tree, installed, policy, link).passed.has(target)

  if tree.entries[link].content is :link(text) {
    if text.starts_with("/") {
      walk_passes_what_it_names(tree, installed, policy, "/", text.bytes[1..], target)
    } else {
      prove start_of(tree, link, text) == tree.entries[tree.parents[link]].path
      walk_passes_what_it_names(
        tree,
        installed,
        policy,
        tree.entries[tree.parents[link]].path,
        text,
        target,
      )
    }
  }
}
