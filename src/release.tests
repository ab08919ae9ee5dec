import ./samples { policy_of, tree_of }

test "two packages can't share a name" {
  policy = policy_of([`name language {name}-{lang}`, "development /a", "language:dev /b"])
  expect split(tree_of(["/a", "/b"]), policy, "1") fails Stopped {
    problems: ["development and language:dev would both be named foo-dev"],
  }
}

test "an exception that places nothing gets a warning, and a policy's rule doesn't" {
  policy = policy_of(["runtime /** /unused"], ["discard /a/b /gone", "documentation /a"])
  expect split(tree_of(["/a/b", "/a/c"]), policy, "1").warnings
    == ["exceptions:1 (/gone) places nothing", "exceptions:2 (/a) places nothing"]
}
