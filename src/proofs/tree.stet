// A lemma about what's above an entry.
part of tree

pub proof fn Tree.has_directories_above(self, at: Size) {
  require at < @entries.size
  decreases at
  claim every entry in @entries {
    if is_below(@entries[at].path, entry.path) { entry.content is :directory }
  }

  if at > 0 { @has_directories_above(@parents[at]) }
}
