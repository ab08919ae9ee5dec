// These tests run the real main on a simulated machine.
import server/scenarios {
  CommandResult, check_all_or_nothing, check_concurrent, read_file, run_command, write_file,
}
import ./model { Earlier }
import ./samples { listing_of }
import ./worlds { World }

// A distribution's usual policy, with these statements added from its fourth line on.
fn usual_policy(statements: Str) -> Text {
  """
    system /usr/bin /usr/include /usr/lib /usr/share
    runtime /**
    development /usr/include/** /usr/lib/*.so /usr/lib/*.a
    {statements}
    """
}

pub const sample_statements = "language /usr/share/\{name}/\{lang}.mo\ndiscard /**/*.la"

pub const sample_entries: [Str] = [
  "/usr/include/foo.h 30",
  "/usr/lib/libfoo.la 5",
  "/usr/lib/libfoo.so.1 900",
  "/usr/share/foo/de.mo 20",
]

// The machine starts with the sample build.
pub fn with_tool(scene: fn()) {
  (listing, policy) = (listing_of(sample_entries), usual_policy(sample_statements))
  files: List<(Str, [u8])> = [("list", listing.bytes), ("policy", policy.bytes)]
  scenarios.run(main, autostart: false, files: files, scene)
}

// Replaces the sample build. The entries are written as `listing_of` takes them.
pub fn write_build(entries: [Str], statements: Str = "") {
  write_file("list", listing_of(entries))
  write_file("policy", usual_policy(statements))
}

// Writes an earlier release by hand. `heading` is what its index has before the packages.
pub fn write_earlier(heading: Str, packages: [(Str, List<Str>)], folder: Str = "old") {
  write_file(
    "{folder}/index",
    "{heading}\n" + packages.map(((name, _)) => "package {name}\n").join(""),
  )
  for (name, entries) in packages { write_file("{folder}/{name}.manifest", listing_of(entries)) }
}

pub fn command(version: Version, options: Str, program: Str = "foo", out: Str = "out") -> Text {
  "{program} {version} --listing list --policy policy --out {out} {options}"
}

// Makes version 1.0. To upgrade from it, pass `out: "old"`.
pub fn first_release(options: Str = "", program: Str = "foo", out: Str = "out") -> CommandResult {
  run_command(command("1.0", "--first-release {options}", program, out))
}

// Makes a release that follows the one in the folder `old`.
pub fn upgrade_to(version: Version, options: Str = "", out: Str = "out") -> CommandResult {
  run_command(command(version, "--previous old {options}", out: out))
}

pub fn printed(lines: [Str]) -> CommandResult { CommandResult { stdout: lines.join("\n") + "\n" } }

pub fn refusal(exit_code: u8, message: Str) -> CommandResult {
  CommandResult { exit_code, stderr: "splitpkg: {message}\n" }
}

// What a package's description has after its size.
pub fn declarations(package: Str) -> List<Text> {
  description = read_file("out/{package}.description") else panic("the package was written")
  description.lines()[5..].map(line => Text(line))
}

test "files that change owner are declared, in the package that now has them" with scenarios {
  with_tool(() => {
    expect first_release(out: "old").exit_code == 0
    write_file("local", "fold language 21\ndevelopment /usr/lib/*.so.1\n")
    expect upgrade_to("2.0", "--exceptions local").stdout.ends_with("\n3 takeovers declared\n")
    expect read_file("out/foo.description") is some(runtime) and runtime.ends_with("""
      Provides: foo-lang-de = 2.0
      Takes-Over: foo-lang-de < 2.0
        /usr/share/foo
        /usr/share/foo/de.mo
      Obsoletes: foo-lang-de < 2.0

      """)
    expect read_file("out/foo-dev.description") is some(development)
      and development.ends_with("Size: 930\nTakes-Over: foo < 2.0\n  /usr/lib/libfoo.so.1\n")
  })
}

const program_and_header = printed([
  "package      files  bytes",
  "foo              1    900",
  "foo-dev          1     40",
  "(discarded)      0      0",
  "1 takeover declared",
])

test "an upgrade keeps the program, even if only a header of its old package survives"
    with scenarios {
  with_tool(() => {
    write_build(["/usr/bin/foo 900", "/usr/include/foo.h 40"])
    write_earlier(each("program foo\nversion 1", "program foo\nversion 1\nruntime foo-bin"), [
      ("foo-bin", ["/usr/bin/foo1", "/usr/include/foo.h"]),
    ])
    expect upgrade_to("2") == program_and_header
    expect declarations("foo") == ["Obsoletes: foo-bin < 2"]
    expect declarations("foo-dev")
      == ["Takes-Over: foo-bin < 2", "  /usr/include/foo.h", "Obsoletes: foo-bin < 2"]
  })
}

test "a package that wasn't the runtime package is obsoleted only by its heirs" with scenarios {
  with_tool(() => {
    write_build(["/usr/bin/foo 900", "/usr/include/foo.h 40"])
    write_earlier("program foo\nversion 1\nruntime foo-bin", [
      ("foo-bin", ["/usr/bin/foo1"]),
      ("foo-headers", ["/usr/include/foo.h"]),
    ])
    expect upgrade_to("2") == program_and_header
    expect declarations("foo") == ["Obsoletes: foo-bin < 2"]
    expect declarations("foo-dev")
      == ["Takes-Over: foo-headers < 2", "  /usr/include/foo.h", "Obsoletes: foo-headers < 2"]
  })
}

test "French doesn't replace German because of a directory" with scenarios {
  with_tool(() => {
    write_build(
      ["/usr/bin/foo 900", "/usr/share/foo/fr/messages 70"],
      `language /usr/share/foo/{lang}/**`,
    )
    write_earlier(each("program foo\nversion 1", "program foo\nversion 1\nruntime foo"), [
      ("foo", ["/usr/bin/foo"]),
      ("foo-lang-de", ["/usr/share/foo/", "/usr/share/foo/de/", "/usr/share/foo/de/messages"]),
    ])
    expect upgrade_to("2") == printed([
      "package      files  bytes",
      "foo              1    900",
      "foo-lang-fr      1     70",
      "(discarded)      0      0",
      "1 takeover declared",
    ])
    expect declarations("foo") == ["Obsoletes: foo-lang-de < 2"]
    expect declarations("foo-lang-fr") == ["Takes-Over: foo-lang-de < 2", "  /usr/share/foo"]
  })
}

test "a renamed program replaces its old self, even if that had a higher version" with scenarios {
  with_tool(() => {
    write_build(["/usr/bin/tool 900"], "formerly bar")
    write_earlier("program bar\nversion 5", [("bar", ["/usr/bin/tool"])])
    expect upgrade_to("1") == printed([
      "package      files  bytes",
      "foo              1    900",
      "(discarded)      0      0",
      "1 takeover declared",
    ])
    expect declarations("foo") == ["Takes-Over: bar", "  /usr/bin/tool", "Obsoletes: bar"]
  })
}

test "a package that keeps its name through a rename keeps its version too" with scenarios {
  with_tool(() => {
    write_build(["/usr/bin/tool", "/usr/include/a.h"], "formerly bar\nname runtime tool")
    write_earlier("program bar\nversion 5", [("tool", ["/usr/bin/tool", "/usr/include/a.h"])])
    expect upgrade_to("6").exit_code == 0
    expect declarations("foo-dev") == ["Takes-Over: tool < 6", "  /usr/include/a.h"]
  })
}

test "after a rename, users keep their headers and translations" with scenarios {
  with_tool(() => {
    write_build(
      [
        "/usr/bin/foo 900",
        "/usr/include/foo.h 80",
        "/usr/share/doc/foo/README 30",
        "/usr/share/locale/de/LC_MESSAGES/foo.mo 200",
      ],
      """
        system /usr/share/doc /usr/share/locale/**
        documentation /usr/share/doc/**
        language /usr/share/locale/\{lang}/**
        fold documentation 100
        """,
    )
    write_file("local", "formerly bar\n")
    write_earlier("program bar\nversion 1\nruntime bar", [
      ("bar", ["/usr/bin/bar"]),
      ("bar-dev", ["/usr/include/bar.h"]),
      ("bar-doc", ["/usr/share/doc/bar/", "/usr/share/doc/bar/README"]),
      ("bar-lang-de", ["/usr/share/locale/de/LC_MESSAGES/bar.mo"]),
      ("bar-lang-fr", ["/usr/share/locale/fr/LC_MESSAGES/bar.mo"]),
    ])
    expect upgrade_to("2", "--exceptions local") == printed([
      "package      files  bytes",
      "foo              2    930",
      "foo-dev          1     80",
      "foo-lang-de      1    200",
      "(discarded)      0      0",
      "foo-doc is folded into foo",
    ])
    expect declarations("foo-dev") == ["Obsoletes: bar-dev"]
    expect declarations("foo-lang-de") == ["Obsoletes: bar-lang-de"]
    expect declarations("foo")
      == ["Provides: foo-doc = 2", "Obsoletes: bar", "Obsoletes: bar-doc", "Obsoletes: bar-lang-fr"]
  })
}

test "a rename is followed wherever the policy has the mark, but not where it spells the name out"
    with scenarios {
  with_tool(() => {
    (label, setting, earlier, heir) = each(
      ("libs", `name extra:libs lib{name}`, "libbar", "libfoo"),
      ("libs", "name extra:libs libfoo", "libbar", "foo"),
      (`lib{name}`, "", "bar-libbar", "foo-libfoo"),
      ("libfoo", "", "bar-libfoo", "foo-libfoo"),
    )
    write_build(["/usr/lib/a"], "extra:{label} /usr/lib/a\nextra {label}\n{setting}\nformerly bar")
    write_earlier("program bar\nversion 1\nruntime bar", [("bar", []), (earlier, ["/usr/lib/b"])])
    expect upgrade_to("2").exit_code == 0
    expect declarations(heir).has("Obsoletes: {earlier}")
  })
}

test "a package that another program now ships is left installed" with scenarios {
  with_tool(() => {
    write_build(["/usr/bin/foo 900"], "external foo-doc /usr/share/foo/**")
    write_earlier("program foo\nversion 1", [
      ("foo", ["/usr/bin/foo"]),
      ("foo-doc", ["/usr/share/foo/", "/usr/share/foo/manual"]),
    ])
    expect upgrade_to("2") == printed([
      "package      files  bytes",
      "foo              1    900",
      "(discarded)      0      0",
    ])
    expect declarations("foo") == []
  })
}

test "what's taken from a package that another program now ships is still declared" with scenarios {
  with_tool(() => {
    write_build(["/usr/bin/foo"], "formerly bar\nexternal data /usr/share/data/**")
    write_earlier("program {each("foo", "bar")}\nversion 1", [("data", ["/usr/bin/foo"])])
    expect upgrade_to("2").exit_code == 0
    expect declarations("foo") == ["Takes-Over: data < 2", "  /usr/bin/foo"]
  })
}

test "a package that's required from another program isn't forced out for a directory"
    with scenarios {
  with_tool(() => {
    write_build(["/usr/bin/foo 900", "/usr/share/foo/default.ttf -> fonts/a.ttf"])
    write_file("local", "external foo-fonts /usr/share/foo/fonts/**\n")
    write_earlier("program foo\nversion 11\nruntime foo", [
      ("foo", ["/usr/bin/foo"]),
      ("foo-fonts", ["/usr/share/foo/", "/usr/share/foo/fonts/", "/usr/share/foo/fonts/a.ttf"]),
    ])
    expect upgrade_to("12", "--exceptions local") == printed([
      "package      files  bytes",
      "foo              2    911",
      "(discarded)      0      0",
    ])
    expect declarations("foo")
      == ["Requires: foo-fonts", "  for the link /usr/share/foo/default.ttf"]
  })
}

test "another program's package gives up a file, but not the directory that it's in"
    with scenarios {
  with_tool(() => {
    write_build(["/usr/bin/foo 900", "/usr/share/foo/COPYING 40"])
    write_file("local", "require-external runtime foo-fonts\n")
    fonts: List<Str> = ["/usr/share/foo/fonts/", "/usr/share/foo/fonts/a.ttf"]
    write_earlier("program foo\nversion 11\nruntime foo", [
      ("foo", ["/usr/bin/foo"]),
      ("foo-fonts", fonts + ["/usr/share/foo/", "/usr/share/foo/COPYING"]),
    ])
    expect upgrade_to("12", "--exceptions local") == printed([
      "package      files  bytes",
      "foo              2    940",
      "(discarded)      0      0",
      "1 takeover declared",
    ])
    expect declarations("foo") == [
      "Requires: foo-fonts",
      "  by policy",
      "Takes-Over: foo-fonts < 12",
      "  /usr/share/foo/COPYING",
    ]
  })
}

test "a package that's shipped or folded gives up a directory, even if an external rule names it"
    with scenarios {
  with_tool(() => {
    folding = each("", "fold development 999")
    write_build(["/usr/include/a.h", "/usr/share/foo/a"], "external foo-dev /opt/**\n{folding}")
    write_earlier("program foo\nversion 1\nruntime foo", [
      ("foo", []),
      ("foo-dev", ["/usr/share/foo/"]),
    ])
    expect upgrade_to("2").exit_code == 0
    expect declarations("foo").last_items(2) == ["Takes-Over: foo-dev < 2", "  /usr/share/foo"]
  })
}

test "a file that moves from /lib to another package's /usr/lib is taken over" with scenarios {
  with_tool(() => {
    link = "/usr/lib/libfoo.so -> /lib/libfoo.so.1"
    write_build(
      ["/usr/lib/libfoo.so.1 900", "/usr/lib/libfoo.a 500", link],
      "system-link /lib /usr/lib",
    )
    write_earlier("program foo\nversion 1", [("foo", ["/lib/libfoo.a", "/lib/libfoo.so.1"])])
    expect upgrade_to("2") == printed([
      "package      files  bytes",
      "foo              1    900",
      "foo-dev          2    516",
      "(discarded)      0      0",
      "1 takeover declared",
    ])
    expect declarations("foo") == []
    expect declarations("foo-dev") == [
      "Requires: foo = 2",
      "  for the link /usr/lib/libfoo.so",
      "Takes-Over: foo < 2",
      "  /usr/lib/libfoo.a",
    ]
  })
}

test "an earlier path is taken over once, through however many system links it's spelled"
    with scenarios {
  with_tool(() => {
    write_build(
      ["/opt/a", "/usr/lib64/b"],
      "system-link /lib /usr/lib\nsystem-link /usr/lib/opt /opt",
    )
    held = each("/lib/opt/a", "/usr/lib/opt/a", "/lib/ /lib/opt/ /lib/opt/a /opt/a /lib64/b")
    write_earlier("program foo\nversion 1", [("old", held.words().list())])
    expect upgrade_to("2").exit_code == 0
    expect declarations("foo") == ["Takes-Over: old < 2", "  /opt/a", "Obsoletes: old < 2"]
  })
}

test "a label that neither file declares is refused" with scenarios {
  with_tool(() => {
    write_build(["/usr/bin/foo 900"], "extra tools\nextra:tool /usr/bin/*")
    expect first_release() == refusal(2, "policy:5: no extra statement declares tool")
  })
}

const second_library = "extra libs\nextra:libs /usr/lib/*.so.*\nname extra:libs lib\{name}2"

test "an old library is kept, and the new release says nothing about it" with scenarios {
  with_tool(() => {
    write_build(
      ["/usr/bin/foo 900", "/usr/lib/libfoo.so.2 700", "/usr/lib/libfoo.so -> libfoo.so.2"],
      second_library,
    )
    write_file("local", "keep libfoo1\n")
    write_earlier("program foo\nversion 1\nruntime foo", [
      ("foo", ["/usr/bin/foo"]),
      ("foo-dev", ["/usr/lib/libfoo.so"]),
      ("libfoo1", ["/usr/lib/libfoo.so.1"]),
    ])
    expect upgrade_to("2", "--exceptions local") == printed([
      "package      files  bytes",
      "foo              1    900",
      "foo-dev          1     11",
      "libfoo2          1    700",
      "(discarded)      0      0",
      "libfoo1 is kept",
    ])
    expect declarations("foo") == [] and declarations("libfoo2") == []
    expect declarations("foo-dev") == ["Requires: libfoo2 = 2", "  for the link /usr/lib/libfoo.so"]
    expect read_file("out/libfoo1.manifest") is none
    expect read_file("out/index")
      == "program foo\nversion 2\nruntime foo\npackage foo\npackage foo-dev\npackage libfoo2\n"
  })
}

test "each kept package is listed once, whichever releases and names it's from" with scenarios {
  with_tool(() => {
    write_build(
      ["/usr/bin/foo 900", "/usr/bin/foo-tool 50", "/usr/lib/libfoo.so.2 700"],
      "{second_library}\nkeep lib\{name}?",
    )
    write_file("local", "keep libfoo1 libbar*\n")
    write_earlier("program foo\nversion 2\nruntime foo", [
      ("foo", ["/usr/bin/foo"]),
      ("foo-tools", ["/usr/bin/foo-tool"]),
      ("libfoo1", ["/usr/lib/libfoo.so.1"]),
      ("libfoo2", ["/usr/lib/libfoo.so.2"]),
    ])
    older: [(Str, List<Str>)] = [
      ("foo", ["/usr/bin/foo"]),
      ("libbar3", ["/usr/lib/libbar.so.3"]),
      ("libfoo0", ["/usr/lib/libfoo.so.0"]),
      ("libfoo1", ["/usr/lib/libfoo.so.1"]),
      ("libfoo10", ["/usr/lib/libfoo.so.10"]),
    ]
    write_earlier("program foo\nversion 1\nruntime foo", older, folder: "older")
    expect upgrade_to("3", "--exceptions local --previous older") == printed([
      "package      files  bytes",
      "foo              2    950",
      "libfoo2          1    700",
      "(discarded)      0      0",
      "1 takeover declared",
      "libbar3 is kept",
      "libfoo0 is kept",
      "libfoo1 is kept",
    ])
    expect declarations("libfoo2") == []
    expect declarations("foo") == [
      "Takes-Over: foo-tools < 3",
      "  /usr/bin/foo-tool",
      "Obsoletes: foo-tools < 3",
      "Obsoletes: libfoo10 < 3",
    ]
  })
}

test "a package that this release folds isn't kept" with scenarios {
  with_tool(() => {
    write_build(
      ["/usr/bin/foo 900", "/usr/share/foo.txt 30"],
      "documentation /usr/share/*.txt\nfold documentation 100\nkeep \{name}-*",
    )
    write_earlier("program foo\nversion 1\nruntime foo", [
      ("foo", ["/usr/bin/foo"]),
      ("foo-compat", ["/usr/lib/libfoo.so.0"]),
      ("foo-doc", ["/usr/share/foo-old.txt"]),
    ])
    expect upgrade_to("2") == printed([
      "package      files  bytes",
      "foo              2    930",
      "(discarded)      0      0",
      "foo-doc is folded into foo",
      "foo-compat is kept",
    ])
    expect declarations("foo") == ["Provides: foo-doc = 2", "Obsoletes: foo-doc < 2"]
  })
}

test "an earlier runtime package can be kept" with scenarios {
  with_tool(() => {
    write_build(["/usr/lib/libfoo.so.2 700"], "name runtime lib\{name}2\nkeep lib*")
    write_earlier("program foo\nversion 1\nruntime libfoo1", [
      ("libfoo1", ["/usr/lib/libfoo.so.1"]),
    ])
    expect upgrade_to("2") == printed([
      "package      files  bytes",
      "libfoo2          1    700",
      "(discarded)      0      0",
      "libfoo1 is kept",
    ])
    expect declarations("libfoo2") == []
  })
}

test "a name that keeps nothing is harmless, even if it matches another program's package"
    with scenarios {
  with_tool(() => {
    write_build(["/usr/bin/foo 900"], "require-external runtime libfoo1")
    write_file("local", "keep libfoo1 libnone*\n")
    write_earlier("program foo\nversion 1\nruntime foo", [
      ("foo", ["/usr/bin/foo"]),
      ("libfoo1", ["/usr/lib/libfoo.so.1"]),
    ])
    expect upgrade_to("2", "--exceptions local") == printed([
      "package      files  bytes",
      "foo              1    900",
      "(discarded)      0      0",
    ])
    expect declarations("foo") == ["Requires: libfoo1", "  by policy"]
  })
}

test "an old library stays beside the new one in a directory of their own" with scenarios {
  with_tool(() => {
    write_build(["/usr/lib/foo/libfoo.so.2 700"], "keep libfoo1")
    write_earlier("program foo\nversion 1", [
      ("libfoo1", ["/usr/lib/foo/", "/usr/lib/foo/libfoo.so.1"]),
    ])
    expect upgrade_to("2") == printed([
      "package      files  bytes",
      "foo              1    700",
      "(discarded)      0      0",
      "libfoo1 is kept",
    ])
    expect declarations("foo") == []
    expect read_file("out/foo.manifest")
      == listing_of(["/usr/lib/foo/", "/usr/lib/foo/libfoo.so.2 700"])
  })
}

test "a file that's taken from a kept package is still declared, with a warning" with scenarios {
  with_tool(() => {
    write_build(["/usr/lib/foo.conf 40"], "keep libfoo1\nformerly bar\nsystem-link /lib /usr/lib")
    (program, earlier) = each(("foo", "libfoo1 < 2"), ("bar", "libfoo1"))
    held: List<Str> = ["/usr/lib/libfoo.so.1", each("/usr/lib/foo.conf", "/lib/foo.conf")]
    write_earlier("program {program}\nversion 1", [("libfoo1", held)])
    summary = printed([
      "package      files  bytes",
      "foo              1     40",
      "(discarded)      0      0",
      "1 takeover declared",
      "libfoo1 is kept",
    ])
    warning = "libfoo1 can't stay installed beside foo, which takes over paths from it"
    expect upgrade_to("2") == CommandResult { ..summary, stderr: "splitpkg: warning: {warning}\n" }
    expect declarations("foo") == ["Takes-Over: {earlier}", "  /usr/lib/foo.conf"]
  })
}

test "a link that's now a base system's directory is taken over by the package that's below it"
    with scenarios {
  with_tool(() => {
    man3 = "/usr/share/man/man3"
    write_build(
      ["/usr/bin/foo 900", "{man3}/a.3 300", "{man3}/b.3 400"],
      "system /usr/share/man/**\ndocumentation /usr/share/man/**",
    )
    pages: List<Str> = ["/usr/share/foo/", "/usr/share/foo/pages/", "/usr/share/foo/pages/a.3"]
    link = "{man3} -> ../foo/pages"
    write_earlier("program foo\nversion 1\nruntime foo", [("foo", pages + ["/usr/bin/foo", link])])
    expect upgrade_to("2") == printed([
      "package      files  bytes",
      "foo              1    900",
      "foo-doc          2    700",
      "(discarded)      0      0",
      "1 takeover declared",
    ])
    expect declarations("foo") == []
    expect declarations("foo-doc") == ["Takes-Over: foo < 2", "  {man3}"]
  })
}

test "each package below such a directory takes it over, in order among its other paths"
    with scenarios {
  with_tool(() => {
    write_build(
      ["/usr/lib/a/b/c.h", "/usr/lib/a/b/d", "/usr/lib/a.h"],
      "system /usr/lib/a\ndevelopment /**/*.h\nkeep kept",
    )
    write_earlier("program foo\nversion 1\nruntime foo", [
      ("foo", ["/usr/lib/a", "/usr/lib/a.h"]),
      ("gone", ["/usr/lib/a"]),
      ("kept", ["/usr/lib"]),
    ])
    warnings = upgrade_to("2").stderr
    for taker in ["foo", "foo-dev"] {
      expect warnings.count("kept can't stay installed beside {taker},") == 1
    }

    others: List<Text> = [
      "Takes-Over: gone < 2",
      "  /usr/lib/a",
      "Takes-Over: kept < 2",
      "  /usr/lib",
    ]
    expect declarations("foo") == others + ["Obsoletes: gone < 2"]
    expect declarations("foo-dev")[..5] == [
      "Requires: foo = 2",
      "  for the directory /usr/lib/a/b",
      "Takes-Over: foo < 2",
      "  /usr/lib/a",
      "  /usr/lib/a.h",
    ]
    expect declarations("foo-dev")[5..] == others
  })
}

test "a file takes over a directory that earlier manifests only imply" with scenarios {
  with_tool(() => {
    write_build(["/usr/bin/foo 900", "/usr/lib/foo 60"], `keep lib{name}*`)
    write_earlier("program foo\nversion 1\nruntime foo", [
      ("foo", ["/usr/bin/foo"]),
      ("foo-plugins", ["/usr/lib/foo/plugins/a.so", "/usr/lib/foo/plugins/b.so"]),
      ("libfoo1", ["/usr/lib/foo/libfoo.so.1"]),
    ])
    summary = printed([
      "package      files  bytes",
      "foo              2    960",
      "(discarded)      0      0",
      "2 takeovers declared",
      "libfoo1 is kept",
    ])
    warning = "libfoo1 can't stay installed beside foo, which takes over paths from it"
    expect upgrade_to("2") == CommandResult { ..summary, stderr: "splitpkg: warning: {warning}\n" }
    expect declarations("foo") == [
      "Takes-Over: foo-plugins < 2",
      "  /usr/lib/foo",
      "Takes-Over: libfoo1 < 2",
      "  /usr/lib/foo",
      "Obsoletes: foo-plugins < 2",
    ]
  })
}

test "keep is refused with no name, or with a path" with scenarios {
  with_tool(() => {
    write_build(["/usr/bin/foo 900"], "keep")
    expect first_release() == refusal(2, "policy:4: keep needs a package's name")

    write_build(["/usr/bin/foo 900"])
    write_file("exceptions", "keep libfoo0\nkeep /usr/lib/libfoo.so.*\n")
    expect first_release("--exceptions exceptions")
      == refusal(2, "exceptions:2: /usr/lib/libfoo.so.* can't be a package's name")
  })
}

test "a loop of parents is refused, even among packages that don't exist" with scenarios {
  with_tool(() => {
    write_build(
      ["/usr/bin/foo 900"],
      "extra libs\nparent extra:libs development\nparent development extra:libs",
    )
    why = "the parents form a loop: extra:libs -> development -> extra:libs"
    expect first_release() == refusal(2, "policy:5, policy:6: {why}")
  })
}

test "an upgrade can skip a release if both earlier ones are given" with scenarios {
  with_tool(() => {
    expect first_release(out: "older").exit_code == 0
    write_build(sample_entries, sample_statements + "\nruntime /usr/include/foo.h")
    expect run_command(command("2.0", "--previous older", out: "old")).exit_code == 0
    expect not upgrade_to("3.0", out: "a").stdout.contains("takeover")
    expect upgrade_to("3.0", "--previous older", out: "b").stdout
      .ends_with("\n1 takeover declared\n")
  })
}

test "each release is the model's, given all the ones before it" (builds: [World; 4])
    with scenarios {
  with_tool(() => {
    var earlier = List<Earlier>(), previous = ""
    for at, world in builds {
      version: Version = "{at}"
      write_file("list", world.listing())
      write_file("policy", world.statements(false))
      write_file("exceptions", world.statements(true))
      history = if previous.is_empty() { " --first-release" } else { previous }
      ran = run_command(command(version, "--exceptions exceptions{history}", out: version))
      expected = model.release_of(world, version, earlier) else {
        expect ran.exit_code == 1 and read_file("{version}/index") is none
        continue
      }

      expect ran.exit_code == 0 and expected.is_ending_of(ran.stdout)
      for name, text in expected.files {
        expect expected.without_reasons(name, read_file("{version}/{name}") else "missing") == text
      }

      earlier += model.packages_of(world)
      previous.add(" --previous {version}")
    }
  })
}

test "another program's release is refused, unless it's this one's former name" with scenarios {
  with_tool(() => {
    expect first_release(program: "bar", out: "old").exit_code == 0
    expect upgrade_to("2.0") == refusal(
      2,
      "old can't be the previous release: it's a release of bar. "
        + "If that was renamed, add the exception: formerly bar",
    )
    write_file("local", "formerly bar\n")
    expect upgrade_to("2.0", "--exceptions local").exit_code == 0
    expect read_file("out/foo-dev.description") is some(description)
      and description.ends_with("Obsoletes: bar-dev\n")
  })
}

test "a previous release that's forgotten, incomplete or not older is refused" with scenarios {
  with_tool(() => {
    expect run_command(command("1.0", "")).stderr.contains("give either")
    expect upgrade_to("2.0", "--first-release").stderr.contains("give either")
    expect upgrade_to("2.0") == refusal(2, "old/index: no such file or folder")
    write_file("old/index", "program foo\nversion 1.0\npackage foo\n")
    expect upgrade_to("2.0") == refusal(2, "old/foo.manifest: no such file or folder")
    write_file("old/foo.manifest", "")
    expect upgrade_to("1.0").stderr.contains("it has the same version")
    write_file("old/foo-dev.manifest", "")
    expect upgrade_to("2.0")
      == refusal(2, "old can't be the previous release: its index doesn't list foo-dev.manifest")
  })
}

test "an earlier index names at most one runtime package, which it has to list" with scenarios {
  with_tool(() => {
    write_file("old/foo.manifest", "")
    write_file("old/index", "program foo\nversion 1.0\nruntime foo\nruntime foo\npackage foo\n")
    expect upgrade_to("2.0") == refusal(2, "old/index: expected at most one runtime line")
    write_file("old/index", "program foo\nversion 1.0\nruntime bar\npackage foo\n")
    expect upgrade_to("2.0")
      == refusal(2, "old/index: the runtime package, bar, has no package line")
  })
}

test "input that can't be used is refused" with scenarios {
  with_tool(() => {
    expect first_release("--exceptions x") == refusal(2, "x: no such file or folder")
    expect first_release(program: "../foo").exit_code == 2
    expect run_command(command("1.0", "--first-release").replace("1.0", "1,0")).exit_code == 2
    write_file("list", "f\t644\t1\ta\n")
    expect first_release()
      == refusal(2, "list:1: a path begins with a slash, and has no empty, . or .. parts")
  })
}

test "an option that takes one file can't be given two" with scenarios {
  with_tool(() => {
    write_file("local", "discard /usr/include/**\n")
    option = each("--listing list", "--policy policy", "--exceptions local", "--out other")
    ran = first_release("--exceptions local {option}")
    expect ran.exit_code == 2 and ran.stderr.contains("was given twice")
    expect read_file("out/index") is none
  })
}

test "a listing or an earlier manifest that stops partway through a line is refused"
    with scenarios {
  with_tool(() => {
    why = "the last line has no newline, so the file may have been cut short"
    write_file("list", listing_of(sample_entries).trim_suffix(".mo\n"))
    expect first_release() == refusal(2, "list: {why}")

    write_build(sample_entries, sample_statements)
    expect first_release(out: "old").exit_code == 0
    write_file("old/foo.manifest", "f\t644\t900\t/usr/lib/libf")
    expect upgrade_to("2.0") == refusal(2, "old/foo.manifest: {why}")
  })
}

test "sizes can add up to more than an Int" with scenarios {
  with_tool(() => {
    write_build(["/a 9223372036854775807", "/b 9223372036854775807"])
    expect first_release().stdout.contains(" 18446744073709551614\n")
  })
}

test "a folder that holds something is left alone" with scenarios {
  with_tool(() => {
    write_file("out/index", "mine")
    expect first_release() == refusal(3, `"out": it already exists`)
    expect read_file("out/index") == "mine"
  })
}

test "whatever fails, all of the release is written or none" with scenarios {
  with_tool(() => check_all_or_nothing(command("1.0", "--first-release")))
}

test "two runs at once never mix their releases" with scenarios {
  (first, second) = (command("1.0", "--first-release"), command("2.0", "--first-release"))
  with_tool(() => check_concurrent(first, second, busy: ["busy"]))
}
