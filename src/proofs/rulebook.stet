// Lemmas for the claims about the rulebook.
part of rulebook

proof fn is_its_names(path: [u8], names: [Str]) {
  require names.map(name => name.bytes) == path.parts('/')
  decreases path.size
  claim "/".bytes + path == path_of(names)

  if path.find('/') is some(slash) { is_its_names(path[slash + 1..], names[1..]) }
}

proof fn starts_with_its_names(path: [u8], names: [Str], depth: Int) {
  require path.starts_with("/"),
    names.map(name => name.bytes) == path.parts('/'),
    0 <= depth < names.size
  claim names[0] == ""
  claim path_of(names[..depth]).size + names[depth].size == path_of(names[1..][..depth]).size
  claim path_of(names[1..][..depth]).is_prefix_of(path)

  is_its_names(path, names)
}
