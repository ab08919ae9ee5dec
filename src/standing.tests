import ./samples { policy_of }

// The standing of the earlier package with this name, if foo is shipped and foo-doc is folded.
fn standing_of(name: Name, statements: [Str]) -> Standing {
  policy = policy_of(statements)
  var history = History()
  history.add(name, [], policy.base)
  of_earlier_packages([:runtime], [:documentation], policy, history)[name]
}

test "only a package that would be gone is kept" {
  keep = each("", "keep *")
  expect standing_of("foo", [keep]) == :shipped
  expect standing_of("foo-doc", [keep]) == :folded
  expect standing_of("foo-dev", [keep]) == if keep == "" { :gone } else { :kept }
}

test "a package has moved only if this release neither ships nor folds it" {
  keep = each("", "keep *")
  named = each("external NAME /opt/**", "require-external language NAME")
  expect standing_of("foo", [keep, named.replace("NAME", "foo")]) == :shipped
  expect standing_of("foo-doc", [keep, named.replace("NAME", "foo-doc")]) == :folded_and_external
  expect standing_of("foo-dev", [keep, named.replace("NAME", "foo-dev")]) == :moved
}
