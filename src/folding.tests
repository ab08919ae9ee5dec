import ./placement
import ./samples { policy_of, tree_of }

const rules = [
  "runtime /**",
  "documentation /doc/**",
  `language /{lang}.mo`,
  "fold documentation 100",
  "fold language 10",
].join("\n")

// The packages that are left, in the order of their first paths.
fn left(entries: [Str], exceptions: [Str] = []) -> Text {
  tree = tree_of(entries)
  policy = policy_of([rules], exceptions)
  var labels = List<Text>()
  for fate in fold(tree.entries, placement.place(tree, policy).fates, policy).fates {
    if fate is :packaged(package) { labels.push_unique(package.label()) }
  }

  labels.join(" ")
}

expect left(["/doc/a 50", "/doc/b 49"]) == "runtime"
expect left(["/doc/a 50", "/doc/b 50"]) == "documentation"
expect left(["/doc/a 97", "/doc/b -> ./a"]) == "documentation"
expect left(["/doc/"]) == "runtime"
expect left(["/de.mo 9", "/fr.mo 10", "/it.mo 9"]) == "runtime language:fr"
expect left(["/doc/a 0"], ["fold documentation 0"]) == "documentation"
expect left(["/doc/a 9223372036854775807", "/doc/b 9223372036854775807"]) == "documentation"
