import ./ranking

// Each rule is a pattern and its answer, and a leading ! makes it an exception.
fn answer(rules: [(Str, Str)], path: Str) -> Text {
  var book = Rulebook<Text>.new()
  for (written, says) in rules {
    pattern = Pattern.parse(written.trim_prefix("!"))
    book.add(Rule { pattern, answer: says, is_exception: written.starts_with("!"), origin: "" })
  }

  candidates = book.candidates(path, (says, _) => copy says)
  match ranking.decide(candidates) {
    :unmatched => "unmatched"
    :decided(at) => candidates[at].answer
    :tied(_, _) => "tied"
  }
}

fn in_either_order(first: Str, second: Str, path: Str) -> Text {
  forward = answer([(first, "first"), (second, "second")], path)
  expect answer([(second, "second"), (first, "first")], path) == forward
  forward
}

expect in_either_order("/usr/lib/*.so", "/usr/lib/**", "/usr/lib/a.so") == "first"
expect in_either_order("/usr/bin/a", "/usr/bin/a*", "/usr/bin/a") == "first"
expect in_either_order("!/**", "/usr/bin/a", "/usr/bin/a") == "first"
expect in_either_order("/l/de/*", `/l/{lang}/*`, "/l/de/a") == "first"
expect in_either_order(`/l/{lang}/*`, "/l/*/*", "/l/de/a") == "first"
expect in_either_order("/lib/ab*", "/lib/*.a", "/lib/ab.a") == "tied"
expect in_either_order("!/lib/*", "!/**/lib/**", "/lib/a") == "tied"
expect in_either_order("/lib/*", "/usr", "/usr/lib") == "unmatched"

expect answer([("/lib/ab*", "same"), ("/lib/*.a", "same")], "/lib/ab.a") == "same"

test "a more specific rule settles a tie" {
  expect answer([("/a*", "x"), ("/*b", "y"), ("/ab", "z")], "/ab") == "z"
}
