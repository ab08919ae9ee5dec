import ./ranking
import ./worlds { Few }

// Each rule is a pattern and its answer, and a leading ! makes it an exception.
fn answer(rules: [(Str, Str)], path: Str) -> Text {
  var book = Rulebook<Text>.new()
  for (written, says) in rules {
    pattern = Pattern.parse(written.trim_prefix("!"), "foo")
    book.add(Rule { pattern, answer: says, is_exception: written.starts_with("!"), origin: "" })
  }

  candidates = book.candidates(path, (says, _) => copy says)
  match ranking.decide(candidates) {
    :unmatched => "unmatched"
    :decided(at) => candidates[at].answer
    :tied(_, _) => "tied"
  }
}

fn in_either_order(first: Str, second: Str, path: Str) -> Text {
  forward = answer([(first, "first"), (second, "second")], path)
  expect answer([(second, "second"), (first, "first")], path) == forward
  forward
}

expect in_either_order("/usr/lib/*.so", "/usr/lib/**", "/usr/lib/a.so") == "first"
expect in_either_order("/usr/bin/a", "/usr/bin/a*", "/usr/bin/a") == "first"
expect in_either_order("!/**", "/usr/bin/a", "/usr/bin/a") == "first"
expect in_either_order("/l/de/*", `/l/{lang}/*`, "/l/de/a") == "first"
expect in_either_order(`/l/{lang}/*`, "/l/*/*", "/l/de/a") == "first"
expect in_either_order("/lib/ab*", "/lib/*.a", "/lib/ab.a") == "tied"
expect in_either_order("!/lib/*", "!/**/lib/**", "/lib/a") == "tied"
expect in_either_order("/lib/*", "/usr", "/usr/lib") == "unmatched"

expect answer([("/lib/ab*", "same"), ("/lib/*.a", "same")], "/lib/ab.a") == "same"

test "a more specific rule settles a tie" {
  expect answer([("/a*", "x"), ("/*b", "y"), ("/ab", "z")], "/ab") == "z"
}

table Piece | text: Str {
  a         | "a"
  b         | "b"
  german    | "de"
  star      | "*"
  after_a   | "a*"
  stars     | "**"
}

// The order decides which of two rules that agree is reported, and which two are named in a tie.
test "the candidates are every rule that matches, by the depth of its start and then as added" (
  written: List<(Piece, Few<Piece>)>,
  path: Few<Piece>,
) {
  patterns = written.map(((first, rest)) => {
    Pattern.parse(([first] + rest).map(piece => "/{piece.text}").join(""), "foo")
  })

  var book = Rulebook<Int>.new()
  for at, pattern in patterns {
    book.add(Rule { pattern, answer: at, is_exception: false, origin: "" })
  }

  names = ["a"] + path.map(piece => piece.text)
  var matching = List<Int>()
  for at, pattern in patterns {
    if pattern.find(names) is not none { matching.push(at) }
  }

  found = book.candidates("/" + names.join("/"), (at, _) => at)
  expect found.map(it => it.answer)
    == matching.sorted_by(at => patterns[at].fixed_start().count("/"))
}
