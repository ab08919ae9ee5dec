// Lemmas about the directories above an entry.
part of tree

// Whatever an entry is below is its parent, or is above that.
pub proof fn Tree.parent_comes_first(self, at: Size, directory: Text) {
  require at < @entries.size, directory.size > 0, is_below(@entries[at].path, directory)
  claim at > 0
  claim @entries[@parents[at]].path == directory or is_below(@entries[@parents[at]].path, directory)
}

pub proof fn Tree.has_directories_above(self, at: Size) {
  require at < @entries.size
  decreases at
  claim every entry in @entries {
    if is_below(@entries[at].path, entry.path) { entry.content is :directory }
  }

  if at > 0 { @has_directories_above(@parents[at]) }
  prove every entry in @entries {
    if is_below(@entries[at].path, entry.path) { entry.content is :directory }
  } by {
    @parent_comes_first(at, entry.path)
  }
}
