import ./ranking
import ./samples { policy_of }
import ./worlds { Few }

fn answers(text: Str, path: Str) -> Text {
  policy_of([text])
    .destinations(path)
    .map(rule => "{rule.answer.word()} by {rule.origin}")
    .join(", ")
}

fn refusal(text: Str, exceptions: Str = "") -> Text {
  _ = policy_of([text], [exceptions]) catch e { return e.message }
  "accepted"
}

expect answers("# Headers\n\n  development\t/a /b/*  # /b/c", "/b/c")
  == "development by policy:3 (/b/*)"

expect answers(`discard /a\ b#c`, "/a b#c") == `discard by policy:1 (/a\ b#c)`

expect answers(`documentation /doc/{name}/*`, "/doc/foo/a")
  == "documentation by policy:1 (/doc/foo/*)"

test "a backslash keeps a mark from being one" {
  expect answers(`discard /t/\{name}`, "/t/foo") == ""
  expect answers(`discard /t/\{name}`, `/t/{name}`) == `discard by policy:1 (/t/\{name})`
  expect answers(`discard /t/\\{name}`, `/t/\foo`) == `discard by policy:1 (/t/\\foo)`
  expect answers(`language /{lang}/\{lang}`, `/de/{lang}`).starts_with("language:de by")
  expect answers(`discard /t/\**`, "/t/*x") == `discard by policy:1 (/t/\**)`
}

expect answers(`language /{lang}/*`, "/pt_BR/a") == `language:pt-br by policy:1 (/{lang}/*)`
expect answers("language:de /LIESMICH", "/LIESMICH") == "language:de by policy:1 (/LIESMICH)"

expect policy_of(["system /usr /usr/*"]).is_system_directory(each("/usr", "/usr/bin"))
expect not policy_of(["system /usr /usr/*"]).is_system_directory("/usr/share/foo")
expect policy_of(["system /a/b/c /d/*/e"]).is_system_directory(each("/a", "/a/b", "/d", "/d/x/e"))
expect not policy_of(["system /a/b/c /d/*/e /**/f"]).is_system_directory(each("/b", "/a/c", "/d/x"))

expect refusal("\ndevel /a") == "policy:2: unknown statement: devel"
expect refusal("runtime # /a") == "policy:1: runtime needs a pattern"
expect refusal("runtime /a b") == "policy:1: a pattern begins with a slash"
expect refusal("language /a/*").contains("name the language")
expect refusal("language:../x /a").contains("expected a locale")

test "packages have usual names and summaries unless they're set" {
  policy = policy_of([])
  expect policy.name_of(:runtime) == "foo" and policy.name_of(:development) == "foo-dev"
  expect policy.name_of(:language("pt-br")) == "foo-lang-pt-br"
  expect policy.summary_of(:documentation) == "Documentation for foo"
}

test "the program's name is filled in wherever it's written" {
  policy = policy_of([
    `extra {name}-tools`,
    `extra:{name}-tools /a`,
    `parent development extra:{name}-tools`,
    `require-external runtime {name}-data`,
    `external lib{name} /b`,
    `formerly {name}1`,
    `describe runtime {name}, \{name} and \#{name}`,
  ])
  expect policy.destinations("/a")[0].answer == :package(:extra("foo-tools"))
  expect policy.hierarchy.parent(:development) == :extra("foo-tools")
  expect policy.external_names().keys().sorted() == ["foo-data", "libfoo"]
  expect policy.former_names == ["foo1"]
  expect policy.summary_of(:runtime) == `foo, \{name} and #foo`
}

test "an exception's setting replaces the policy's" {
  policy = policy_of(
    [`name language {name}-l10n-{lang}`, "describe language Words"],
    [`describe language C# in {lang}, \#1  # not this`],
  )
  expect policy.name_of(:language("de")) == "foo-l10n-de"
  expect policy.summary_of(:language("de")) == "C# in de, #1"
}

expect refusal("name runtime a\nname runtime b")
  == "policy:2: name runtime was already set at policy:1"

expect refusal("name runtime {each("../a", "-a", "a b", `a-{lang}`)}")
  .contains("can't be a package's")

expect refusal("name language a") == `policy:1: a language package's name needs {lang}`
expect refusal("name runtime").contains("needs a kind of package and a value")
expect refusal("describe docs Words").contains("and not docs")
expect refusal("fold runtime 1") == "policy:1: the runtime package has no parent to fold into"
expect refusal("fold language {each("4K", "-1", "1 2")}").contains("expected a number of bytes")

expect refusal("require-runtime runtime yes")
  == "policy:1: the runtime package can't require itself"

expect refusal("require-runtime language maybe") == "policy:1: expected yes or no, and not maybe"

expect refusal("require-external {each("", "runtime")}")
  == "policy:1: require-external needs a kind of package and a package's name"

expect refusal("require-external zlib zlib").ends_with("and not zlib")

expect refusal("require-external runtime a {each("-", "/a", ">=")}")
  .ends_with("can't be a package's name")

expect refusal("external") == "policy:1: external needs a package's name and a pattern"
expect refusal("external /a /b") == "policy:1: /a can't be a package's name"
expect refusal("formerly a b") == "policy:1: formerly needs one program's name"

expect answers("extra:a-1 /a\nextra b a-1\nextra a-1", "/a") == "extra:a-1 by policy:1 (/a)"

test "an extra package has settings of its own, and may be declared in the other file" {
  settings = "name extra:libs lib\{name}1\ndescribe extra:libs A library\nfold extra:data 9"
  (first, second) = each((settings, "extra libs data"), ("extra libs data", settings))
  policy = policy_of([first], [second])
  expect policy.name_of(:extra("libs")) == "libfoo1"
  expect policy.summary_of(:extra("libs")) == "A library"
  expect policy.name_of(:extra("data")) == "foo-data"
  expect policy.summary_of(:extra("data")) == "Extra files for foo (data)"
  expect policy.fold_below(:extra("data")) == 9 and policy.fold_below(:extra("libs")) == 0
}

test "a label has to be declared, wherever it's used" {
  line = each(
    "extra:b /a",
    "name extra:b x",
    "describe extra:b x",
    "fold extra:b 1",
    "require-runtime extra:b no",
    "parent extra:b extra:a",
    "parent extra:a extra:b",
    "require extra:b extra:a",
    "require-external extra:b zlib",
    "require runtime extra:a extra:b",
  )

  expect refusal("extra a\n{line}", line) == "policy:2: no extra statement declares b"
  expect refusal("extra a", line) == "exceptions:1: no extra statement declares b"
}

test "a label has small letters, digits and hyphens, and begins with a letter" {
  bad = each("A", "aB", "1a", "-a", "a_b", "a.b", "a:b", "é")
  expect refusal(each("extra a {bad}", "extra:{bad} /a", "fold extra:{bad} 1"))
    == "policy:1: a label begins with a small letter, and has only those, digits and -, unlike {bad}"
}

expect refusal("extra") == "policy:1: extra needs a label"
expect refusal("extra: /a").starts_with("policy:1: a label begins")
expect refusal("extra a\nextra:a") == "policy:2: extra:a needs a pattern"
expect refusal("extra a\nfold {each("extra", "a")} 1").starts_with("policy:2: expected runtime")

expect refusal("parent runtime {each("runtime", "development")}")
  == "policy:1: the runtime package has no parent"

expect refusal("require {each("", "runtime")}") == "policy:1: require needs two kinds of package"
expect refusal("require {each("foo runtime", "runtime foo")}").ends_with("and not foo")

expect refusal("{each("parent development", "require language development")} language")
  == "policy:1: expected one package, and language stands for many"

expect refusal(
  "parent {each("development language:de", "language:de runtime", "language runtime runtime")}"
).starts_with("policy:1: expected runtime")

expect refusal("parent language runtime\nparent language runtime")
  == "policy:2: parent language was already set at policy:1"

test "a loop of parents is reported by the lines in it, and not those that lead to it" {
  expect refusal("parent development development")
    == "policy:1: the parents form a loop: development -> development"
  expect refusal(
    "extra a b\nparent language extra:a\nparent extra:a extra:b",
    "parent extra:b extra:a",
  ) == "policy:3, exceptions:1: the parents form a loop: extra:a -> extra:b -> extra:a"
}

test "loops are judged after the exceptions replace the policy's parents" {
  looped = each("parent development development", "parent development documentation")
  policy = policy_of([looped, "parent documentation development"], ["parent development runtime"])
  expect policy.hierarchy.parent(:development) == :runtime
  expect policy.hierarchy.parent(:documentation) == :development
}

test "a system link spells out its target, and the directories above both" {
  base = policy_of([`system-link /var/a/my\ run /run/{name}`]).base
  expect base.links == Map.of_pairs([("/var/a/my run", "/run/foo")])
  expect base.directories.keys().sorted() == ["/run", "/run/foo", "/var", "/var/a"]
}

expect refusal("system-link {each("", "/a", "/a /b /c")}")
  == "policy:1: system-link needs a path and a target"

test "a system link's path and target are plain absolute paths" {
  bad = each("/", "a", "/a/", "//a", "/a/.", "/../a", `/a/\.\.`, "/a*", "/a/?", "/a/**", `/{lang}`)
  expect refusal("system-link {each("{bad} /b", "/b {bad}")}")
    == "policy:1: expected an absolute path other than /, with no wildcards, . or .., and not {bad}"
}

// Why two statements are refused together. It's the same in either order, in one file or in two.
fn clash(one: Str, other: Str) -> Text {
  (first, second) = each((one, other), (other, one))
  var reader = PolicyReader("foo")
  reader.read(:policy, "policy", first)
  reader.read(each(:policy, :exceptions), "next", second) catch e { return e.message }
  "accepted"
}

expect clash("system-link /lib /usr/lib", "system-link /lib {each("/usr/lib", "/opt")}")
  == "next:1: /lib was already declared as a system link"

test "a system link can't be at a directory that's spelled out" {
  other = each(
    "system /lib",
    "system /lib/a/b",
    "system /lib/**",
    "system-link /a /lib",
    "system-link /a /lib/b",
    "system-link /lib/a /b",
  )

  why = "/lib can't be both a system link and a directory of the base system"
  expect clash("system-link /lib /usr/lib", other) == "next:1: {why}"
  expect refusal("system-link /lib {each("/lib", "/lib/a")}") == "policy:1: {why}"
}

test "a system link can be where a wildcard matches, or inside a link's target" {
  other = each("system /*", "system /lib64", "system-link /usr/lib/a /usr/lib")
  expect clash("system-link /lib /usr/lib", other) == "accepted"
}

// A piece of a pattern, and some text that it should match.
table Piece  | written: Str | matched: Str {
  letter     | "é"          | "é"
  program    | `{name}`     | "foo"
  any_letter | "?"          | "x"
  name_mark  | `\{name}`    | `{name}`
  lang_mark  | `\{lang}`    | `{lang}`
  star       | `\*`         | "*"
  backslash  | `\\`         | `\`
  space      | `\ `         | " "
  hash       | `\#`         | "#"
}

test "each piece of a pattern means the same whatever is next to it" (
  first: Piece,
  rest: Few<Piece>,
  has_star: Bool,
) {
  written = first.written + rest.map(piece => piece.written).join("")
  name = first.matched + rest.map(piece => piece.matched).join("")
  policy = policy_of(["discard /{written}{if has_star { "*" } else { "" }}"])
  expect policy.destinations("/{name}").size == 1
  expect policy.destinations("/{name}z").size == if has_star { 1 } else { 0 }
}

// Ways to match the name libPROGRAM.so. `weight` is counted by hand, apart from a PROGRAM that's
// spelled out.
table Spelling | written: Str    | weight: Int | is_whole: Bool {
  marked       | `lib{name}.so`  | 7           | true
  spelled_out  | "libPROGRAM.so" | 6           | true
  any_name     | "*"             | 0           | false
  any_names    | "**"            | 0           | false
  only_mark    | `*{name}*`      | 1           | false
  only_letters | "*PROGRAM*"     | 0           | false
  one_letter   | "l*"            | 1           | false
  start        | "lib*"          | 3           | false
  scattered    | `l??{name}.*`   | 3           | false
}

fn pattern_of(spellings: [Spelling], program: Str) -> Text {
  spellings.map(it => "/{it.written}").join("").replace("PROGRAM", program)
}

fn specificity(spellings: [Spelling], program: Str) -> Int {
  if spellings.all(it => it.is_whole) { return 1000 }
  spellings.sum(it => it.weight + it.written.count("PROGRAM") * program.size)
}

fn winner<T: Equal>(rules: [Candidate<T>]) -> Text {
  expect rules.size == 2
  if ranking.decide(rules) is :decided(at) { rules[at].origin.cut(':').0 } else { "tie" }
}

test "two patterns rank as they're written, whatever the program is called" (
  first: [Spelling; 2],
  second: [Spelling; 2],
  source: Source,
) {
  programs: List<Name> = ["R", "bc", "zlib", "openssl", "fontconfig"]
  for program in programs {
    (one, other) = (pattern_of(first, program), pattern_of(second, program))
    var reader = PolicyReader(program)
    reader.read(source, "first", "runtime {one}\nexternal a {one}")
    reader.read(source, "second", "discard {other}\nexternal b {other}")
    policy = reader.finish()
    lead = specificity(first, program) - specificity(second, program)
    expected = if lead > 0 { "first" } else if lead < 0 { "second" } else { "tie" }
    path = "/lib{program}.so".repeat(2)
    expect winner(policy.destinations(path)) == expected
    expect winner(policy.suppliers(path)) == expected
  }
}

// Which of these packages the statements ask to keep.
fn asked_to_keep(text: Str, exceptions: Str = "") -> Text {
  names: List<Name> = ["foo", "libfoo", "libfoo1", "libfoo10", "libfoo1.0", "libfoo++", "xlibfoo1"]
  policy = policy_of([text], [exceptions])
  names.filter(name => policy.asks_to_keep(name)).join(" ")
}

test "a name to keep has to match the whole of a package's name" {
  expect asked_to_keep(each("", "keep lib", "keep oo*", "keep LIBFOO1", "keep libfoo.")) == ""
  expect asked_to_keep("keep libfoo1") == "libfoo1"
  expect asked_to_keep("keep libfoo++") == "libfoo++"
  expect asked_to_keep(`keep lib{name}?`) == "libfoo1"
  expect asked_to_keep(each(`keep lib{name}*`, "keep libfoo**", "keep l***"))
    == "libfoo libfoo1 libfoo10 libfoo1.0 libfoo++"
  expect asked_to_keep("keep *1") == "libfoo1 xlibfoo1"
}

test "names to keep add up, from every line of both files" {
  expect asked_to_keep("keep foo *.? # libfoo\nkeep libfoo1", "keep ?libfoo1 foo")
    == "foo libfoo1 libfoo1.0 xlibfoo1"
}

expect refusal(each("keep", "keep # foo")) == "policy:1: keep needs a package's name"

test "a name to keep has to be a package's, with a letter for each wildcard" {
  bad = each("-*", ".?", "/lib*", "lib[12]", `lib\*`, `libfoo\+`, `foo-{lang}`, `\{name}`, "é*")
  expect refusal("", "keep foo {bad}") == "exceptions:1: {bad} can't be a package's name"
  expect refusal("keep {each("*", "?", "*-dev", "?.?")}") == "accepted"
}
