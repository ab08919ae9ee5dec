import ./samples { policy_of, tree_of }

test "two packages can't share a name" {
  policy = policy_of([`name language {name}-{lang}`, "development /a", "language:dev /b"])
  expect split(tree_of(["/a", "/b"]), policy, History(), "1") fails Stopped {
    problems: ["development and language:dev would both be named foo-dev"],
  }
}

test "an extra package's name can clash too, even if it's folded" {
  policy =
    policy_of(["extra dev", "development /a", "extra:dev /b", each("", "fold extra:dev 999")])
  expect split(tree_of(["/a", "/b"]), policy, History(), "1") fails Stopped {
    problems: ["development and extra:dev would both be named foo-dev"],
  }
}

test "an exception that places nothing gets a warning, and a policy's rule doesn't" {
  policy = policy_of(["runtime /** /unused"], ["discard /a/b /gone", "documentation /a"])
  expect split(tree_of(["/a/b", "/a/c"]), policy, History(), "1").warnings
    == ["exceptions:1 (/gone) places nothing", "exceptions:2 (/a) places nothing"]
}

test "each package that takes files from a kept one gets one warning" {
  policy = policy_of(["runtime /**", "development /c", "keep old"])
  tree = tree_of(["/a", "/b", "/c"])
  var history = History()
  history.add("old", tree.entries[1..], policy.base)
  history.add("gone", tree.entries[1..], policy.base)
  expect split(tree, policy, history, "2").warnings == [
    "old can't stay installed beside foo, which takes over paths from it",
    "old can't stay installed beside foo-dev, which takes over paths from it",
  ]
}

test "a package of this build isn't external" {
  policy = policy_of(["runtime /**", "external foo /b"])
  expect split(tree_of(["/a -> b"]), policy, History(), "1") fails Stopped {
    problems: ["an external rule names foo, which is a package of this build"],
  }
}

test "require-external can't name a package of this build, unless its kind doesn't exist" {
  policy = policy_of([
    "runtime /**",
    "development /a",
    "documentation /b",
    "require-external documentation foo-dev",
    each("", "fold development 999", "fold documentation 999"),
  ])
  expect split(tree_of(["/a", "/b"]), policy, History(), "1") fails Stopped {
    problems: ["require-external names foo-dev, which is a package of this build"],
  }

  expect split(tree_of(["/a"]), policy, History(), "1").requirements.is_empty()
  expect split(tree_of(["/b"]), policy, History(), "1").requirements.size == 1
}

test "a package that require-external names is never gone, even if its kind doesn't exist" {
  policy = policy_of(["runtime /**", "require-external {each("runtime", "language")} foo-data"])
  var history = History()
  history.add("foo-data", tree_of(["/a"]).entries[1..], policy.base)
  made = split(tree_of(["/a"]), policy, history, "2")
  expect made.takeovers.size == 1 and made.obsoletions.is_empty()
}

test "links are followed after folding" {
  policy = policy_of(["runtime /c", "development /a", "documentation /b", "fold development 9"])
  required = split(tree_of(["/a -> b", "/b", "/c -> a"]), policy, History(), "1").requirements
  expect required.keys() == [(:runtime, :sibling(:documentation))]
}

test "a package that moved to another program, and is required from there, isn't obsoleted" {
  policy = policy_of(["runtime /**", "external foo-data /data/**"])
  var history = History()
  history.add("foo-data", tree_of(["/data/a"]).entries[1..], policy.base)
  history.add("foo-old", [], policy.base)
  made = split(tree_of(["/l -> data/a"]), policy, history, "2")
  expect made.requirements.keys() == [(:runtime, :external("foo-data"))]
  expect made.obsoletions.keys() == [(:runtime, "foo-old")]
}

test "a file or a link can't be packaged at or above a directory that's spelled out" {
  tree = tree_of([each("/a", "/a -> b"), "/b"])
  system = each("system /a", "system /a/b/c", "system /a/**", "system /a/*/c")
  expect split(tree, policy_of(["runtime /**"], [system]), History(), "1") fails Stopped {
    problems: ["/a: the base system has a directory here"],
  }

  expect split(tree, policy_of(["runtime /**", system, "discard /a"]), History(), "1").fates[1]
    is :discarded(_)
}

test "a file can be packaged at a path that only a system rule's wildcard matches" {
  policy = policy_of(["runtime /**", "system {each("/*", "/a*", "/**", "/*/c")}"])
  expect split(tree_of(["/a"]), policy, History(), "1").fates[1] == :packaged(:runtime)
}

test "nothing of any kind is packaged at a system link, not even the same link" {
  tree = tree_of([each("/lib", "/lib/", "/lib -> /usr/lib"), "/usr/lib/"])
  policy = policy_of(["runtime /**"], ["system-link /lib /usr/lib"])
  expect split(tree, policy, History(), "1") fails Stopped {
    problems: ["/lib: the base system has a link here"],
  }
}
