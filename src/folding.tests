import ./placement
import ./samples { policy_of, tree_of }

const rules = [
  "runtime /**",
  "documentation /doc/**",
  `language /{lang}.mo`,
  "fold documentation 100",
  "fold language 10",
].join("\n")

// The packages that are left, in the order of their first paths.
fn left(entries: [Str], exceptions: [Str] = []) -> Text {
  tree = tree_of(entries)
  policy = policy_of([rules], exceptions)
  var words = List<Text>()
  for fate in fold(tree.entries, placement.place(tree, policy).fates, policy).fates {
    if fate is :packaged(package) { words.push_unique(package.word()) }
  }

  words.join(" ")
}

expect left(["/doc/a 50", "/doc/b 49"]) == "runtime"
expect left(["/doc/a 50", "/doc/b 50"]) == "documentation"
expect left(["/doc/a 97", "/doc/b -> ./a"]) == "documentation"
expect left(["/doc/"]) == "runtime"
expect left(["/de.mo 9", "/fr.mo 10", "/it.mo 9"]) == "runtime language:fr"
expect left(["/doc/a 0"], ["fold documentation 0"]) == "documentation"
expect left(["/doc/a 9223372036854775807", "/doc/b 9223372036854775807"]) == "documentation"

test "a parent's size includes what it received, whichever is listed first" {
  parent: [Str] = ["parent language documentation"]
  expect left(["/de.mo 9", "/doc/a 90"], parent) == "runtime"
  expect left(["/de.mo 9", "/doc/a 91"], parent) == "documentation"
  expect left(["/doc/a 91", "/fr.mo 9"], parent) == "documentation"
}

test "a package that's shipped stays where it is, and doesn't count toward its parent" {
  expect left(["/de.mo 500", "/doc/a 1"], ["parent language documentation"])
    == "language:de runtime"
}

test "a parent with no entries of its own exists just if it receives one" {
  tree = tree_of(["/de.mo 0", "/doc/a 100"])
  policy = policy_of(
    [rules],
    [
      "extra a b c",
      "parent language extra:a",
      "parent extra:a extra:b",
      "parent documentation extra:c",
      "fold extra:a 1",
      "fold extra:c 1",
    ],
  )
  folded = fold(tree.entries, placement.place(tree, policy).fates, policy)
  expect folded.holders.map((package, holder) => "{package.word()} in {holder.word()}").sorted()
    == [
      "documentation in documentation",
      "extra:a in extra:b",
      "extra:b in extra:b",
      "language:de in extra:b",
      "runtime in runtime",
    ]
}
