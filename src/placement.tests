import ./samples { policy_of, tree_of }

// Each entry but the root with its fate, or else the problems.
fn placed(entries: [Str], statements: [Str], exceptions: [Str] = []) -> Text {
  tree = tree_of(entries)
  policy = policy_of(statements, exceptions)
  fates = (place(tree, policy) catch e { return e.problems.join("\n") }).fates
  var shown = List<Text>()
  for at in 1..fates.size {
    fate = match fates[at] {
      :packaged(package) => package.word()
      :discarded(rule) => "discarded by {rule}"
      :system => "system"
    }

    shown.push("{tree.entries[at].path} {fate}")
  }

  shown.join(", ")
}

const by_extension: [Str] = ["development /**/*.h", "documentation /**/*.txt", "discard /**/*.la"]

test "a directory belongs to the one package that uses it" {
  expect placed(["/a/b/c.h", "/a/d.la"], by_extension)
    == "/a development, /a/b development, /a/b/c.h development, "
      + "/a/d.la discarded by policy:3 (/**/*.la)"
}

test "a shared directory belongs to the runtime package" {
  expect placed(["/a/b/c.h", "/a/d.txt"], by_extension)
    == "/a runtime, /a/b development, /a/b/c.h development, /a/d.txt documentation"
}

test "a shared directory belongs to its users' nearest common ancestor, which may have no files" {
  parents: [Str] = ["extra a b", "parent development extra:a", "parent extra:a extra:b"]
  entries: [Str] = ["/a/c.h", "/a/d.txt"]
  owner = each("development", "extra:a", "extra:b", "runtime")
  expect placed(entries, by_extension, parents + ["parent documentation {owner}"])
    == "/a {owner}, /a/c.h development, /a/d.txt documentation"
}

test "the base system owns its directories and those above them, but never a file" {
  expect placed(["/a/b/c.h", "/a/d.h"], ["system /a/*", "development /**"])
    == "/a system, /a/b system, /a/b/c.h development, /a/d.h development"
}

test "a directory above one of the base system's is its own, even if the build lacks that one" {
  expect placed(["/a/b/c"], ["system /a/d", "runtime /**"])
    == "/a system, /a/b runtime, /a/b/c runtime"
  expect placed(["/a/b/c/"], ["system /*/*/c"]) == "/a system, /a/b system, /a/b/c system"
}

test "rules place a directory only if it's empty or all that's in it is discarded" {
  expect placed(["/a/", "/b/c.la"], ["documentation /*", "discard /b/*"])
    == "/a documentation, /b documentation, /b/c.la discarded by policy:2 (/b/*)"
  expect placed(["/a/b"], ["discard /a/**"], ["runtime /a/b"]) == "/a runtime, /a/b runtime"
}

test "every problem is reported, once" {
  expect placed(["/a/b/c", "/xy"], ["runtime /x*", "discard /*y"])
    == "/a/b/c: no rule places it\n/xy: equally specific rules disagree: "
      + "policy:1 (/x*) says runtime, but policy:2 (/*y) says discard"
}

test "two rules disagree if they find different languages" {
  expect placed(["/de/fr"], [`language /{lang}/*`, `language /*/{lang}`]).contains("disagree")
}
