// Takeovers and obsoletions together, since the one decides the other.
import ./history { History }
import ./listing
import ./obsoletions
import ./packages { Name }
import ./placement
import ./samples { listing_of, policy_of, tree_of }
import ./standing
import ./takeovers

// The takeovers and obsoletions, given the paths of this build and those of each earlier package.
fn declared(paths: Str, earlier: [(Name, Str)], kept: [Name] = []) -> Text {
  tree = tree_of(paths.words().list())
  keeps = kept.map(name => "keep {name}").join("\n")
  policy = policy_of(["runtime /**", "development /**/*.h", "discard /*.la", keeps])
  fates = placement.place(tree, policy).fates
  var history = History()
  for (name, held) in earlier {
    history.add(name, listing.parse("manifest", listing_of(held.words().list())), policy.base)
  }

  standings = standing.of_earlier_packages([:runtime, :development], [], policy, history)
  taken = takeovers.declare(tree, fates, standings, policy, history)
  obsoleted = obsoletions.declare(standings, Set(), taken, tree.entries, history)
  takes = taken.map(it => "{it.taker.word()} takes {tree.entries[it.at].path} from {it.giver}")
  (takes + obsoleted.map(((heir, name)) => "{heir.word()} obsoletes {name}")).join(", ")
}

test "files that stay, appear, vanish or are discarded need no declaration" {
  expect declared("/a /new.h /b.la", [("foo", "/a /gone /b.la")]) == ""
}

test "files can move both ways at once" {
  expect declared("/a /b.h", [("foo", "/b.h"), ("foo-dev", "/a")])
    == "runtime takes /a from foo-dev, development takes /b.h from foo"
}

test "a path is taken over even if it's a directory, or used to be something else" {
  expect declared("/d/a.h", [("foo", each("/d", "/d/"))]) == "development takes /d from foo"
}

test "a path is taken from each of its other owners, once" {
  expect declared("/a.h", [("foo", "/a.h"), ("foo-dev", "/a.h"), ("foo", "/a.h")])
    == "development takes /a.h from foo"
}

test "a package that's gone is obsoleted by its heirs, or else by the runtime package" {
  expect declared("/a.h", [("foo-devel", "/a.h"), ("foo-doc", "/gone")])
    == "development takes /a.h from foo-devel, development obsoletes foo-devel, "
      + "runtime obsoletes foo-doc"
}

test "a path makes an heir if it's now a file or a link, whatever it used to be" {
  held = each("/a.h", "/a.h/")
  expect declared("/a.h", [("old", held)])
    == "development takes /a.h from old, development obsoletes old"
  expect declared("/a.h/b.h", [("old", held)])
    == "development takes /a.h from old, runtime obsoletes old"
}

test "a kept package shares a directory, but only if every release had a directory there" {
  expect declared("/d/new", [("old", "/d/ /d/old")], kept: ["old"]) == ""
  taken = "runtime takes /d from old"
  expect declared("/d", [("old", each("/d", "/d/"))], kept: ["old"]) == taken
  expect declared("/d/new", [("old", "/d")], kept: ["old"]) == taken
  (first, second) = each(("/d", "/d/"), ("/d/", "/d"))
  expect declared("/d/new", [("old", first), ("old", second)], kept: ["old"]) == taken
}

test "a directory that a kept package shares is still taken from its other owners" {
  expect declared("/d/a.h", [("old", "/d/"), ("foo", "/d/")], kept: ["old"])
    == "development takes /d from foo"
}
