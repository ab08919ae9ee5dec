// Comparing and cutting absolute paths, as text.

// Whether it's the root, or has a name after each slash and a slash before each name.
pub spec fn is_absolute(path: [u8]) -> Bool {
  path.size > 0
    and path[0] == '/'
    and (path.size == 1 or path[path.size - 1] != '/')
    and every at in 1..path.size { path[at - 1] != '/' or path[at] != '/' }
}

// A path has only one spelling, so that comparing two as text compares the files that they name.
pub fn is_canonical(path: Str) -> Bool {
  claim if result { is_absolute(path) }

  below_root = path.strip_prefix("/") else return false
  below_root.is_empty() or below_root.split('/').all(name => name is not "" | "." | "..")
}

// Whether `path` is inside the directory, at any depth. The root is "" here.
pub spec fn is_below(path: [u8], directory: [u8]) -> Bool {
  directory.size < path.size and path[..directory.size] == directory and path[directory.size] == '/'
}

// Whether `path` is the directory's path and one more name.
pub spec fn is_directly_in(path: [u8], directory: [u8]) -> Bool {
  start = if directory == "/" { directory } else { directory + "/" }
  start.size < path.size and path[..start.size] == start and not path[start.size..].has('/')
}

pub fn parent_path(path: Str) -> Str {
  claim if is_absolute(path) {
    is_absolute(result) and if path == "/" { result == "/" } else { is_directly_in(path, result) }
  }

  (parent, _) = path.cut_last('/')
  if parent.is_empty() { "/" } else { parent }
}
