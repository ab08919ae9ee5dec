// These tests run the real main on a simulated machine.
import server/scenarios {
  CommandResult, check_all_or_nothing, check_concurrent, read_file, run_command, write_file,
}
import ./model { Earlier }
import ./samples { listing_of }
import ./worlds { World }

// A distribution's usual policy, with these statements added from its fourth line on.
fn usual_policy(statements: Str) -> Text {
  """
    system /usr/bin /usr/include /usr/lib /usr/share
    runtime /**
    development /usr/include/** /usr/lib/*.so /usr/lib/*.a
    {statements}
    """
}

const sample_statements = "language /usr/share/\{name}/\{lang}.mo\ndiscard /**/*.la"

const sample_entries: [Str] = [
  "/usr/include/foo.h 30",
  "/usr/lib/libfoo.la 5",
  "/usr/lib/libfoo.so.1 900",
  "/usr/share/foo/de.mo 20",
]

// The machine starts with the sample build.
fn with_tool(scene: fn()) {
  (listing, policy) = (listing_of(sample_entries), usual_policy(sample_statements))
  files: List<(Str, [u8])> = [("list", listing.bytes), ("policy", policy.bytes)]
  scenarios.run(main, autostart: false, files: files, scene)
}

// Replaces the sample build. The entries are written as `listing_of` takes them.
fn write_build(entries: [Str], statements: Str = "") {
  write_file("list", listing_of(entries))
  write_file("policy", usual_policy(statements))
}

// Writes an earlier release by hand. `heading` is what its index has before the packages.
fn write_earlier(heading: Str, packages: [(Str, List<Str>)], folder: Str = "old") {
  write_file(
    "{folder}/index",
    "{heading}\n" + packages.map(((name, _)) => "package {name}\n").join(""),
  )
  for (name, entries) in packages { write_file("{folder}/{name}.manifest", listing_of(entries)) }
}

fn command(version: Version, options: Str, program: Str = "foo", out: Str = "out") -> Text {
  "{program} {version} --listing list --policy policy --out {out} {options}"
}

// Makes version 1.0. To upgrade from it, pass `out: "old"`.
fn first_release(options: Str = "", program: Str = "foo", out: Str = "out") -> CommandResult {
  run_command(command("1.0", "--first-release {options}", program, out))
}

// Makes a release that follows the one in the folder `old`.
fn upgrade_to(version: Version, options: Str = "", out: Str = "out") -> CommandResult {
  run_command(command(version, "--previous old {options}", out: out))
}

fn printed(lines: [Str]) -> CommandResult { CommandResult { stdout: lines.join("\n") + "\n" } }

fn refusal(exit_code: u8, message: Str) -> CommandResult {
  CommandResult { exit_code, stderr: "splitpkg: {message}\n" }
}

// What a package's description has after its size.
fn declarations(package: Str) -> List<Text> {
  description = read_file("out/{package}.description") else panic("the package was written")
  description.lines()[5..].map(line => Text(line))
}

test "a build is split into a folder of manifests" with scenarios {
  with_tool(() => {
    expect first_release() == CommandResult {
      stdout: """
        package      files  bytes
        foo              1    900
        foo-dev          1     30
        foo-lang-de      1     20
        (discarded)      1      5

        """,
    }

    expect read_file("out/index")
      == "program foo\nversion 1.0\nruntime foo\npackage foo\npackage foo-dev\npackage foo-lang-de\n"
    expect read_file("out/foo.manifest") == "f\t644\t900\t/usr/lib/libfoo.so.1\n"
    expect read_file("out/foo-lang-de.manifest")
      == "d\t755\t0\t/usr/share/foo\nf\t644\t20\t/usr/share/foo/de.mo\n"
    expect read_file("out/discarded") == "/usr/lib/libfoo.la\tpolicy:5 (/**/*.la)\n"
    expect read_file("out/system-directories")
      == listing_of(["/", "/usr/", "/usr/include/", "/usr/lib/", "/usr/share/"])
    expect read_file("out/foo-dev.description") == """
      Package: foo-dev
      Version: 1.0
      Program: foo
      Summary: Development files for foo
      Installed-Size: 30

      """
  })
}

test "the runtime package provides what's folded into it" with scenarios {
  with_tool(() => {
    write_file("local", "fold language 21\n")
    ran = first_release("--exceptions local")
    expect ran.stdout.ends_with("\nfoo-lang-de is folded into foo\n")
    expect read_file("out/foo-lang-de.manifest") is none
    expect read_file("out/foo.description") is some(description)
      and description.ends_with("Installed-Size: 920\nProvides: foo-lang-de = 1.0\n")
  })
}

test "a description says what's required, and why" with scenarios {
  with_tool(() => {
    links: [Str] = ["/usr/include/z.h -> zlib.h", "/usr/include/de -> ../share/foo/de.mo"]
    write_build(sample_entries + links + ["/usr/share/foo/icon"], sample_statements)
    write_file("local", "external zlib-dev /usr/include/zlib.h\nrequire-runtime development yes")
    expect first_release("--exceptions local").exit_code == 0
    expect read_file("out/foo-dev.description") is some(description) and description.ends_with("""
      Requires: foo = 1.0
        for the link /usr/include/de
      Requires: foo-lang-de = 1.0
        for the link /usr/include/de
      Requires: zlib-dev
        for the link /usr/include/z.h

      """)
    expect read_file("out/foo-lang-de.description") is some(translation)
      and translation.ends_with("Requires: foo = 1.0\n  for the directory /usr/share/foo\n")
  })
}

test "files that change owner are declared, in the package that now has them" with scenarios {
  with_tool(() => {
    expect first_release(out: "old").exit_code == 0
    write_file("local", "fold language 21\ndevelopment /usr/lib/*.so.1\n")
    expect upgrade_to("2.0", "--exceptions local").stdout.ends_with("\n3 takeovers declared\n")
    expect read_file("out/foo.description") is some(runtime) and runtime.ends_with("""
      Provides: foo-lang-de = 2.0
      Takes-Over: foo-lang-de < 2.0
        /usr/share/foo
        /usr/share/foo/de.mo
      Obsoletes: foo-lang-de < 2.0

      """)
    expect read_file("out/foo-dev.description") is some(development)
      and development.ends_with("Size: 930\nTakes-Over: foo < 2.0\n  /usr/lib/libfoo.so.1\n")
  })
}

const program_and_header = printed([
  "package      files  bytes",
  "foo              1    900",
  "foo-dev          1     40",
  "(discarded)      0      0",
  "1 takeover declared",
])

test "an upgrade keeps the program, even if only a header of its old package survives"
    with scenarios {
  with_tool(() => {
    write_build(["/usr/bin/foo 900", "/usr/include/foo.h 40"])
    write_earlier(each("program foo\nversion 1", "program foo\nversion 1\nruntime foo-bin"), [
      ("foo-bin", ["/usr/bin/foo1", "/usr/include/foo.h"]),
    ])
    expect upgrade_to("2") == program_and_header
    expect declarations("foo") == ["Obsoletes: foo-bin < 2"]
    expect declarations("foo-dev")
      == ["Takes-Over: foo-bin < 2", "  /usr/include/foo.h", "Obsoletes: foo-bin < 2"]
  })
}

test "a package that wasn't the runtime package is obsoleted only by its heirs" with scenarios {
  with_tool(() => {
    write_build(["/usr/bin/foo 900", "/usr/include/foo.h 40"])
    write_earlier("program foo\nversion 1\nruntime foo-bin", [
      ("foo-bin", ["/usr/bin/foo1"]),
      ("foo-headers", ["/usr/include/foo.h"]),
    ])
    expect upgrade_to("2") == program_and_header
    expect declarations("foo") == ["Obsoletes: foo-bin < 2"]
    expect declarations("foo-dev")
      == ["Takes-Over: foo-headers < 2", "  /usr/include/foo.h", "Obsoletes: foo-headers < 2"]
  })
}

test "French doesn't replace German because of a directory" with scenarios {
  with_tool(() => {
    write_build(
      ["/usr/bin/foo 900", "/usr/share/foo/fr/messages 70"],
      `language /usr/share/foo/{lang}/**`,
    )
    write_earlier(each("program foo\nversion 1", "program foo\nversion 1\nruntime foo"), [
      ("foo", ["/usr/bin/foo"]),
      ("foo-lang-de", ["/usr/share/foo/", "/usr/share/foo/de/", "/usr/share/foo/de/messages"]),
    ])
    expect upgrade_to("2") == printed([
      "package      files  bytes",
      "foo              1    900",
      "foo-lang-fr      1     70",
      "(discarded)      0      0",
      "1 takeover declared",
    ])
    expect declarations("foo") == ["Obsoletes: foo-lang-de < 2"]
    expect declarations("foo-lang-fr") == ["Takes-Over: foo-lang-de < 2", "  /usr/share/foo"]
  })
}

test "a renamed program replaces its old self, even if that had a higher version" with scenarios {
  with_tool(() => {
    write_build(["/usr/bin/tool 900"], "formerly bar")
    write_earlier("program bar\nversion 5", [("bar", ["/usr/bin/tool"])])
    expect upgrade_to("1") == printed([
      "package      files  bytes",
      "foo              1    900",
      "(discarded)      0      0",
      "1 takeover declared",
    ])
    expect declarations("foo") == ["Takes-Over: bar", "  /usr/bin/tool", "Obsoletes: bar"]
  })
}

test "a package that keeps its name through a rename keeps its version too" with scenarios {
  with_tool(() => {
    write_build(["/usr/bin/tool", "/usr/include/a.h"], "formerly bar\nname runtime tool")
    write_earlier("program bar\nversion 5", [("tool", ["/usr/bin/tool", "/usr/include/a.h"])])
    expect upgrade_to("6").exit_code == 0
    expect declarations("foo-dev") == ["Takes-Over: tool < 6", "  /usr/include/a.h"]
  })
}

test "after a rename, users keep their headers and translations" with scenarios {
  with_tool(() => {
    write_build(
      [
        "/usr/bin/foo 900",
        "/usr/include/foo.h 80",
        "/usr/share/doc/foo/README 30",
        "/usr/share/locale/de/LC_MESSAGES/foo.mo 200",
      ],
      """
        system /usr/share/doc /usr/share/locale/**
        documentation /usr/share/doc/**
        language /usr/share/locale/\{lang}/**
        fold documentation 100
        """,
    )
    write_file("local", "formerly bar\n")
    write_earlier("program bar\nversion 1\nruntime bar", [
      ("bar", ["/usr/bin/bar"]),
      ("bar-dev", ["/usr/include/bar.h"]),
      ("bar-doc", ["/usr/share/doc/bar/", "/usr/share/doc/bar/README"]),
      ("bar-lang-de", ["/usr/share/locale/de/LC_MESSAGES/bar.mo"]),
      ("bar-lang-fr", ["/usr/share/locale/fr/LC_MESSAGES/bar.mo"]),
    ])
    expect upgrade_to("2", "--exceptions local") == printed([
      "package      files  bytes",
      "foo              2    930",
      "foo-dev          1     80",
      "foo-lang-de      1    200",
      "(discarded)      0      0",
      "foo-doc is folded into foo",
    ])
    expect declarations("foo-dev") == ["Obsoletes: bar-dev"]
    expect declarations("foo-lang-de") == ["Obsoletes: bar-lang-de"]
    expect declarations("foo")
      == ["Provides: foo-doc = 2", "Obsoletes: bar", "Obsoletes: bar-doc", "Obsoletes: bar-lang-fr"]
  })
}

test "a rename is followed wherever the policy has the mark, but not where it spells the name out"
    with scenarios {
  with_tool(() => {
    (label, setting, earlier, heir) = each(
      ("libs", `name extra:libs lib{name}`, "libbar", "libfoo"),
      ("libs", "name extra:libs libfoo", "libbar", "foo"),
      (`lib{name}`, "", "bar-libbar", "foo-libfoo"),
      ("libfoo", "", "bar-libfoo", "foo-libfoo"),
    )
    write_build(["/usr/lib/a"], "extra:{label} /usr/lib/a\nextra {label}\n{setting}\nformerly bar")
    write_earlier("program bar\nversion 1\nruntime bar", [("bar", []), (earlier, ["/usr/lib/b"])])
    expect upgrade_to("2").exit_code == 0
    expect declarations(heir).has("Obsoletes: {earlier}")
  })
}

test "a package that another program now ships is left installed" with scenarios {
  with_tool(() => {
    write_build(["/usr/bin/foo 900"], "external foo-doc /usr/share/foo/**")
    write_earlier("program foo\nversion 1", [
      ("foo", ["/usr/bin/foo"]),
      ("foo-doc", ["/usr/share/foo/", "/usr/share/foo/manual"]),
    ])
    expect upgrade_to("2") == printed([
      "package      files  bytes",
      "foo              1    900",
      "(discarded)      0      0",
    ])
    expect declarations("foo") == []
  })
}

test "what's taken from a package that another program now ships is still declared" with scenarios {
  with_tool(() => {
    write_build(["/usr/bin/foo"], "formerly bar\nexternal data /usr/share/data/**")
    write_earlier("program {each("foo", "bar")}\nversion 1", [("data", ["/usr/bin/foo"])])
    expect upgrade_to("2").exit_code == 0
    expect declarations("foo") == ["Takes-Over: data < 2", "  /usr/bin/foo"]
  })
}

test "a package that's required from another program isn't forced out for a directory"
    with scenarios {
  with_tool(() => {
    write_build(["/usr/bin/foo 900", "/usr/share/foo/default.ttf -> fonts/a.ttf"])
    write_file("local", "external foo-fonts /usr/share/foo/fonts/**\n")
    write_earlier("program foo\nversion 11\nruntime foo", [
      ("foo", ["/usr/bin/foo"]),
      ("foo-fonts", ["/usr/share/foo/", "/usr/share/foo/fonts/", "/usr/share/foo/fonts/a.ttf"]),
    ])
    expect upgrade_to("12", "--exceptions local") == printed([
      "package      files  bytes",
      "foo              2    911",
      "(discarded)      0      0",
    ])
    expect declarations("foo")
      == ["Requires: foo-fonts", "  for the link /usr/share/foo/default.ttf"]
  })
}

test "another program's package gives up a file, but not the directory that it's in"
    with scenarios {
  with_tool(() => {
    write_build(["/usr/bin/foo 900", "/usr/share/foo/COPYING 40"])
    write_file("local", "require-external runtime foo-fonts\n")
    fonts: List<Str> = ["/usr/share/foo/fonts/", "/usr/share/foo/fonts/a.ttf"]
    write_earlier("program foo\nversion 11\nruntime foo", [
      ("foo", ["/usr/bin/foo"]),
      ("foo-fonts", fonts + ["/usr/share/foo/", "/usr/share/foo/COPYING"]),
    ])
    expect upgrade_to("12", "--exceptions local") == printed([
      "package      files  bytes",
      "foo              2    940",
      "(discarded)      0      0",
      "1 takeover declared",
    ])
    expect declarations("foo") == [
      "Requires: foo-fonts",
      "  by policy",
      "Takes-Over: foo-fonts < 12",
      "  /usr/share/foo/COPYING",
    ]
  })
}

test "a package that's shipped or folded gives up a directory, even if an external rule names it"
    with scenarios {
  with_tool(() => {
    folding = each("", "fold development 999")
    write_build(["/usr/include/a.h", "/usr/share/foo/a"], "external foo-dev /opt/**\n{folding}")
    write_earlier("program foo\nversion 1\nruntime foo", [
      ("foo", []),
      ("foo-dev", ["/usr/share/foo/"]),
    ])
    expect upgrade_to("2").exit_code == 0
    expect declarations("foo").last_items(2) == ["Takes-Over: foo-dev < 2", "  /usr/share/foo"]
  })
}

test "a file that moves from /lib to another package's /usr/lib is taken over" with scenarios {
  with_tool(() => {
    link = "/usr/lib/libfoo.so -> /lib/libfoo.so.1"
    write_build(
      ["/usr/lib/libfoo.so.1 900", "/usr/lib/libfoo.a 500", link],
      "system-link /lib /usr/lib",
    )
    write_earlier("program foo\nversion 1", [("foo", ["/lib/libfoo.a", "/lib/libfoo.so.1"])])
    expect upgrade_to("2") == printed([
      "package      files  bytes",
      "foo              1    900",
      "foo-dev          2    516",
      "(discarded)      0      0",
      "1 takeover declared",
    ])
    expect declarations("foo") == []
    expect declarations("foo-dev") == [
      "Requires: foo = 2",
      "  for the link /usr/lib/libfoo.so",
      "Takes-Over: foo < 2",
      "  /usr/lib/libfoo.a",
    ]
  })
}

test "an earlier path is taken over once, through however many system links it's spelled"
    with scenarios {
  with_tool(() => {
    write_build(
      ["/opt/a", "/usr/lib64/b"],
      "system-link /lib /usr/lib\nsystem-link /usr/lib/opt /opt",
    )
    held = each("/lib/opt/a", "/usr/lib/opt/a", "/lib/ /lib/opt/ /lib/opt/a /opt/a /lib64/b")
    write_earlier("program foo\nversion 1", [("old", held.words().list())])
    expect upgrade_to("2").exit_code == 0
    expect declarations("foo") == ["Takes-Over: old < 2", "  /opt/a", "Obsoletes: old < 2"]
  })
}

test "a label that neither file declares is refused" with scenarios {
  with_tool(() => {
    write_build(["/usr/bin/foo 900"], "extra tools\nextra:tool /usr/bin/*")
    expect first_release() == refusal(2, "policy:5: no extra statement declares tool")
  })
}

test "a library is split off, and required by policy and by a link" with scenarios {
  with_tool(() => {
    write_build(
      [
        "/usr/bin/foo 900",
        "/usr/include/foo.h 40",
        "/usr/lib/libfoo.so.1 700",
        "/usr/lib/libfoo.so -> libfoo.so.1",
      ],
      "extra libs plugins\nextra:libs /usr/lib/*.so.*\nrequire runtime extra:libs extra:plugins",
    )
    write_file("local", "name extra:libs lib\{name}1\nrequire-external development zlib-dev\n")
    write_earlier("program foo\nversion 1\nruntime foo", [
      ("foo", ["/usr/bin/foo", "/usr/lib/libfoo.so.1"]),
    ])
    expect upgrade_to("2", "--exceptions local") == printed([
      "package      files  bytes",
      "foo              1    900",
      "foo-dev          2     51",
      "libfoo1          1    700",
      "(discarded)      0      0",
      "1 takeover declared",
    ])
    expect declarations("foo") == ["Requires: libfoo1 = 2", "  by policy"]
    expect declarations("libfoo1") == ["Takes-Over: foo < 2", "  /usr/lib/libfoo.so.1"]
    expect declarations("foo-dev") == [
      "Requires: libfoo1 = 2",
      "  for the link /usr/lib/libfoo.so",
      "Requires: zlib-dev",
      "  by policy",
    ]
  })
}

// Splits a build whose static library, of this size, is a child of the development package.
fn split_with_static_library(size: Int) -> CommandResult {
  write_build(
    [
      "/usr/bin/foo 900",
      "/usr/include/foo.h 40",
      "/usr/lib/libfoo.a {size}",
      "/usr/share/doc/foo/manual 300",
    ],
    """
      documentation /usr/share/doc/**
      fold development 100
      fold extra:static 100
      parent extra:static development
      """,
  )
  write_file(
    "local",
    """
      extra:static /usr/lib/*.a
      require-external extra:static zlib-static
      require documentation extra:static
      extra static
      """,
  )
  first_release("--exceptions local")
}

test "a parent that a folded child lifts to its limit takes on the child's requirements"
    with scenarios {
  with_tool(() => {
    expect split_with_static_library(60) == printed([
      "package      files  bytes",
      "foo              1    900",
      "foo-dev          2    100",
      "foo-doc          1    300",
      "(discarded)      0      0",
      "foo-static is folded into foo-dev",
    ])
    expect declarations("foo") == []
    expect declarations("foo-dev")
      == ["Requires: zlib-static", "  by policy", "Provides: foo-static = 1.0"]
    expect declarations("foo-doc") == ["Requires: foo-dev = 1.0", "  by policy"]
  })
}

test "requirements survive being folded twice" with scenarios {
  with_tool(() => {
    expect split_with_static_library(59) == printed([
      "package      files  bytes",
      "foo              3    999",
      "foo-doc          1    300",
      "(discarded)      0      0",
      "foo-dev is folded into foo",
      "foo-static is folded into foo",
    ])
    expect declarations("foo") == [
      "Requires: zlib-static",
      "  by policy",
      "Provides: foo-dev = 1.0",
      "Provides: foo-static = 1.0",
    ]
    expect declarations("foo-doc") == ["Requires: foo = 1.0", "  by policy"]
  })
}

test "a folded package can't be required from another program" with scenarios {
  with_tool(() => {
    write_build(
      ["/usr/bin/foo 900", "/usr/include/foo.h 40"],
      "fold development 100\nrequire-external runtime foo-dev",
    )
    expect first_release()
      == refusal(1, "require-external names foo-dev, which is a package of this build")
    expect read_file("out/index") is none
  })
}

test "a parent owns the directory that it shares with its child, and takes it over" with scenarios {
  with_tool(() => {
    write_build(["/usr/bin/foo 900", "/usr/lib/foo/core.so.1 700", "/usr/lib/foo/config.h 40"], """
      extra libs
      extra:libs /usr/lib/foo/**
      development /usr/lib/foo/*.h
      parent extra:libs development
      """)
    write_file("local", "parent extra:libs runtime\nparent development extra:libs\n")
    write_earlier("program foo\nversion 1\nruntime foo", [
      ("foo", ["/usr/bin/foo", "/usr/lib/foo/"]),
    ])
    expect upgrade_to("2", "--exceptions local") == printed([
      "package      files  bytes",
      "foo              1    900",
      "foo-dev          1     40",
      "foo-libs         1    700",
      "(discarded)      0      0",
      "1 takeover declared",
    ])
    expect read_file("out/foo-libs.manifest")
      == listing_of(["/usr/lib/foo/", "/usr/lib/foo/core.so.1 700"])
    expect declarations("foo") == []
    expect declarations("foo-libs") == ["Takes-Over: foo < 2", "  /usr/lib/foo"]
    expect declarations("foo-dev") == ["Requires: foo-libs = 2", "  for the directory /usr/lib/foo"]
  })
}

test "tiny translations add up to a package that has no files of its own" with scenarios {
  with_tool(() => {
    locale = "/usr/share/locale"
    write_build(
      [
        "/usr/bin/foo 900",
        "{locale}/de/foo.mo 60",
        "{locale}/fr/foo.mo 70",
        "{locale}/ja/foo.mo 500",
      ],
      """
        system {locale}/**
        language {locale}/\{lang}/**
        extra locales
        parent language extra:locales
        fold language 100
        fold extra:locales 100
        require-runtime language yes
        """,
    )
    expect first_release() == printed([
      "package      files  bytes",
      "foo              1    900",
      "foo-lang-ja      1    500",
      "foo-locales      2    130",
      "(discarded)      0      0",
      "foo-lang-de is folded into foo-locales",
      "foo-lang-fr is folded into foo-locales",
    ])
    expect declarations("foo") == []
    expect declarations("foo-lang-ja") == ["Requires: foo = 1.0", "  by policy"]
    expect declarations("foo-locales") == [
      "Requires: foo = 1.0",
      "  by policy",
      "Provides: foo-lang-de = 1.0",
      "Provides: foo-lang-fr = 1.0",
    ]
  })
}

test "a directory is a better reason than the policy, whatever statements there are"
    with scenarios {
  with_tool(() => {
    newer = each("", "extra a", "parent development runtime", "require development runtime")
    write_build(
      ["/usr/include/a.h", "/usr/lib/foo/b", "/usr/lib/foo/c.h"],
      "development /usr/lib/foo/*.h\nrequire-runtime development yes\n{newer}",
    )
    expect first_release().exit_code == 0
    expect declarations("foo-dev") == ["Requires: foo = 1.0", "  for the directory /usr/lib/foo"]
  })
}

test "a directory is the reason, even if it doesn't hold the package's first entry" with scenarios {
  with_tool(() => {
    write_build(
      [
        "/usr/bin/foo 900",
        "/usr/share/a.txt 30",
        "/usr/share/foo/data 50",
        "/usr/share/foo/manual.txt 300",
      ],
      "documentation /**/*.txt\nrequire-runtime documentation yes",
    )
    expect first_release() == printed([
      "package      files  bytes",
      "foo              2    950",
      "foo-doc          2    330",
      "(discarded)      0      0",
    ])
    expect declarations("foo-doc") == ["Requires: foo = 1.0", "  for the directory /usr/share/foo"]
  })
}

const second_library = "extra libs\nextra:libs /usr/lib/*.so.*\nname extra:libs lib\{name}2"

test "an old library is kept, and the new release says nothing about it" with scenarios {
  with_tool(() => {
    write_build(
      ["/usr/bin/foo 900", "/usr/lib/libfoo.so.2 700", "/usr/lib/libfoo.so -> libfoo.so.2"],
      second_library,
    )
    write_file("local", "keep libfoo1\n")
    write_earlier("program foo\nversion 1\nruntime foo", [
      ("foo", ["/usr/bin/foo"]),
      ("foo-dev", ["/usr/lib/libfoo.so"]),
      ("libfoo1", ["/usr/lib/libfoo.so.1"]),
    ])
    expect upgrade_to("2", "--exceptions local") == printed([
      "package      files  bytes",
      "foo              1    900",
      "foo-dev          1     11",
      "libfoo2          1    700",
      "(discarded)      0      0",
      "libfoo1 is kept",
    ])
    expect declarations("foo") == [] and declarations("libfoo2") == []
    expect declarations("foo-dev") == ["Requires: libfoo2 = 2", "  for the link /usr/lib/libfoo.so"]
    expect read_file("out/libfoo1.manifest") is none
    expect read_file("out/index")
      == "program foo\nversion 2\nruntime foo\npackage foo\npackage foo-dev\npackage libfoo2\n"
  })
}

test "each kept package is listed once, whichever releases and names it's from" with scenarios {
  with_tool(() => {
    write_build(
      ["/usr/bin/foo 900", "/usr/bin/foo-tool 50", "/usr/lib/libfoo.so.2 700"],
      "{second_library}\nkeep lib\{name}?",
    )
    write_file("local", "keep libfoo1 libbar*\n")
    write_earlier("program foo\nversion 2\nruntime foo", [
      ("foo", ["/usr/bin/foo"]),
      ("foo-tools", ["/usr/bin/foo-tool"]),
      ("libfoo1", ["/usr/lib/libfoo.so.1"]),
      ("libfoo2", ["/usr/lib/libfoo.so.2"]),
    ])
    older: [(Str, List<Str>)] = [
      ("foo", ["/usr/bin/foo"]),
      ("libbar3", ["/usr/lib/libbar.so.3"]),
      ("libfoo0", ["/usr/lib/libfoo.so.0"]),
      ("libfoo1", ["/usr/lib/libfoo.so.1"]),
      ("libfoo10", ["/usr/lib/libfoo.so.10"]),
    ]
    write_earlier("program foo\nversion 1\nruntime foo", older, folder: "older")
    expect upgrade_to("3", "--exceptions local --previous older") == printed([
      "package      files  bytes",
      "foo              2    950",
      "libfoo2          1    700",
      "(discarded)      0      0",
      "1 takeover declared",
      "libbar3 is kept",
      "libfoo0 is kept",
      "libfoo1 is kept",
    ])
    expect declarations("libfoo2") == []
    expect declarations("foo") == [
      "Takes-Over: foo-tools < 3",
      "  /usr/bin/foo-tool",
      "Obsoletes: foo-tools < 3",
      "Obsoletes: libfoo10 < 3",
    ]
  })
}

test "a package that this release folds isn't kept" with scenarios {
  with_tool(() => {
    write_build(
      ["/usr/bin/foo 900", "/usr/share/foo.txt 30"],
      "documentation /usr/share/*.txt\nfold documentation 100\nkeep \{name}-*",
    )
    write_earlier("program foo\nversion 1\nruntime foo", [
      ("foo", ["/usr/bin/foo"]),
      ("foo-compat", ["/usr/lib/libfoo.so.0"]),
      ("foo-doc", ["/usr/share/foo-old.txt"]),
    ])
    expect upgrade_to("2") == printed([
      "package      files  bytes",
      "foo              2    930",
      "(discarded)      0      0",
      "foo-doc is folded into foo",
      "foo-compat is kept",
    ])
    expect declarations("foo") == ["Provides: foo-doc = 2", "Obsoletes: foo-doc < 2"]
  })
}

test "an earlier runtime package can be kept" with scenarios {
  with_tool(() => {
    write_build(["/usr/lib/libfoo.so.2 700"], "name runtime lib\{name}2\nkeep lib*")
    write_earlier("program foo\nversion 1\nruntime libfoo1", [
      ("libfoo1", ["/usr/lib/libfoo.so.1"]),
    ])
    expect upgrade_to("2") == printed([
      "package      files  bytes",
      "libfoo2          1    700",
      "(discarded)      0      0",
      "libfoo1 is kept",
    ])
    expect declarations("libfoo2") == []
  })
}

test "a name that keeps nothing is harmless, even if it matches another program's package"
    with scenarios {
  with_tool(() => {
    write_build(["/usr/bin/foo 900"], "require-external runtime libfoo1")
    write_file("local", "keep libfoo1 libnone*\n")
    write_earlier("program foo\nversion 1\nruntime foo", [
      ("foo", ["/usr/bin/foo"]),
      ("libfoo1", ["/usr/lib/libfoo.so.1"]),
    ])
    expect upgrade_to("2", "--exceptions local") == printed([
      "package      files  bytes",
      "foo              1    900",
      "(discarded)      0      0",
    ])
    expect declarations("foo") == ["Requires: libfoo1", "  by policy"]
  })
}

test "an old library stays beside the new one in a directory of their own" with scenarios {
  with_tool(() => {
    write_build(["/usr/lib/foo/libfoo.so.2 700"], "keep libfoo1")
    write_earlier("program foo\nversion 1", [
      ("libfoo1", ["/usr/lib/foo/", "/usr/lib/foo/libfoo.so.1"]),
    ])
    expect upgrade_to("2") == printed([
      "package      files  bytes",
      "foo              1    700",
      "(discarded)      0      0",
      "libfoo1 is kept",
    ])
    expect declarations("foo") == []
    expect read_file("out/foo.manifest")
      == listing_of(["/usr/lib/foo/", "/usr/lib/foo/libfoo.so.2 700"])
  })
}

test "a file that's taken from a kept package is still declared, with a warning" with scenarios {
  with_tool(() => {
    write_build(["/usr/lib/foo.conf 40"], "keep libfoo1\nformerly bar\nsystem-link /lib /usr/lib")
    (program, earlier) = each(("foo", "libfoo1 < 2"), ("bar", "libfoo1"))
    held: List<Str> = ["/usr/lib/libfoo.so.1", each("/usr/lib/foo.conf", "/lib/foo.conf")]
    write_earlier("program {program}\nversion 1", [("libfoo1", held)])
    summary = printed([
      "package      files  bytes",
      "foo              1     40",
      "(discarded)      0      0",
      "1 takeover declared",
      "libfoo1 is kept",
    ])
    warning = "libfoo1 can't stay installed beside foo, which takes over paths from it"
    expect upgrade_to("2") == CommandResult { ..summary, stderr: "splitpkg: warning: {warning}\n" }
    expect declarations("foo") == ["Takes-Over: {earlier}", "  /usr/lib/foo.conf"]
  })
}

test "a link that's now a base system's directory is taken over by the package that's below it"
    with scenarios {
  with_tool(() => {
    man3 = "/usr/share/man/man3"
    write_build(
      ["/usr/bin/foo 900", "{man3}/a.3 300", "{man3}/b.3 400"],
      "system /usr/share/man/**\ndocumentation /usr/share/man/**",
    )
    pages: List<Str> = ["/usr/share/foo/", "/usr/share/foo/pages/", "/usr/share/foo/pages/a.3"]
    link = "{man3} -> ../foo/pages"
    write_earlier("program foo\nversion 1\nruntime foo", [("foo", pages + ["/usr/bin/foo", link])])
    expect upgrade_to("2") == printed([
      "package      files  bytes",
      "foo              1    900",
      "foo-doc          2    700",
      "(discarded)      0      0",
      "1 takeover declared",
    ])
    expect declarations("foo") == []
    expect declarations("foo-doc") == ["Takes-Over: foo < 2", "  {man3}"]
  })
}

test "each package below such a directory takes it over, in order among its other paths"
    with scenarios {
  with_tool(() => {
    write_build(
      ["/usr/lib/a/b/c.h", "/usr/lib/a/b/d", "/usr/lib/a.h"],
      "system /usr/lib/a\ndevelopment /**/*.h\nkeep kept",
    )
    write_earlier("program foo\nversion 1\nruntime foo", [
      ("foo", ["/usr/lib/a", "/usr/lib/a.h"]),
      ("gone", ["/usr/lib/a"]),
      ("kept", ["/usr/lib"]),
    ])
    warnings = upgrade_to("2").stderr
    for taker in ["foo", "foo-dev"] {
      expect warnings.count("kept can't stay installed beside {taker},") == 1
    }

    others: List<Text> = [
      "Takes-Over: gone < 2",
      "  /usr/lib/a",
      "Takes-Over: kept < 2",
      "  /usr/lib",
    ]
    expect declarations("foo") == others + ["Obsoletes: gone < 2"]
    expect declarations("foo-dev")[..5] == [
      "Requires: foo = 2",
      "  for the directory /usr/lib/a/b",
      "Takes-Over: foo < 2",
      "  /usr/lib/a",
      "  /usr/lib/a.h",
    ]
    expect declarations("foo-dev")[5..] == others
  })
}

test "a file takes over a directory that earlier manifests only imply" with scenarios {
  with_tool(() => {
    write_build(["/usr/bin/foo 900", "/usr/lib/foo 60"], `keep lib{name}*`)
    write_earlier("program foo\nversion 1\nruntime foo", [
      ("foo", ["/usr/bin/foo"]),
      ("foo-plugins", ["/usr/lib/foo/plugins/a.so", "/usr/lib/foo/plugins/b.so"]),
      ("libfoo1", ["/usr/lib/foo/libfoo.so.1"]),
    ])
    summary = printed([
      "package      files  bytes",
      "foo              2    960",
      "(discarded)      0      0",
      "2 takeovers declared",
      "libfoo1 is kept",
    ])
    warning = "libfoo1 can't stay installed beside foo, which takes over paths from it"
    expect upgrade_to("2") == CommandResult { ..summary, stderr: "splitpkg: warning: {warning}\n" }
    expect declarations("foo") == [
      "Takes-Over: foo-plugins < 2",
      "  /usr/lib/foo",
      "Takes-Over: libfoo1 < 2",
      "  /usr/lib/foo",
      "Obsoletes: foo-plugins < 2",
    ]
  })
}

test "keep is refused with no name, or with a path" with scenarios {
  with_tool(() => {
    write_build(["/usr/bin/foo 900"], "keep")
    expect first_release() == refusal(2, "policy:4: keep needs a package's name")

    write_build(["/usr/bin/foo 900"])
    write_file("exceptions", "keep libfoo0\nkeep /usr/lib/libfoo.so.*\n")
    expect first_release("--exceptions exceptions")
      == refusal(2, "exceptions:2: /usr/lib/libfoo.so.* can't be a package's name")
  })
}

test "a loop of parents is refused, even among packages that don't exist" with scenarios {
  with_tool(() => {
    write_build(
      ["/usr/bin/foo 900"],
      "extra libs\nparent extra:libs development\nparent development extra:libs",
    )
    why = "the parents form a loop: extra:libs -> development -> extra:libs"
    expect first_release() == refusal(2, "policy:5, policy:6: {why}")
  })
}

test "an upgrade can skip a release if both earlier ones are given" with scenarios {
  with_tool(() => {
    expect first_release(out: "older").exit_code == 0
    write_build(sample_entries, sample_statements + "\nruntime /usr/include/foo.h")
    expect run_command(command("2.0", "--previous older", out: "old")).exit_code == 0
    expect not upgrade_to("3.0", out: "a").stdout.contains("takeover")
    expect upgrade_to("3.0", "--previous older", out: "b").stdout
      .ends_with("\n1 takeover declared\n")
  })
}

test "each release is the model's, given all the ones before it" (builds: [World; 4])
    with scenarios {
  with_tool(() => {
    var earlier = List<Earlier>(), previous = ""
    for at, world in builds {
      version: Version = "{at}"
      write_file("list", world.listing())
      write_file("policy", world.statements(false))
      write_file("exceptions", world.statements(true))
      history = if previous.is_empty() { " --first-release" } else { previous }
      ran = run_command(command(version, "--exceptions exceptions{history}", out: version))
      expected = model.release_of(world, version, earlier) else {
        expect ran.exit_code == 1 and read_file("{version}/index") is none
        continue
      }

      expect ran.exit_code == 0 and expected.is_ending_of(ran.stdout)
      for name, text in expected.files {
        expect expected.without_reasons(name, read_file("{version}/{name}") else "missing") == text
      }

      earlier += model.packages_of(world)
      previous.add(" --previous {version}")
    }
  })
}

test "another program's release is refused, unless it's this one's former name" with scenarios {
  with_tool(() => {
    expect first_release(program: "bar", out: "old").exit_code == 0
    expect upgrade_to("2.0") == refusal(
      2,
      "old can't be the previous release: it's a release of bar. "
        + "If that was renamed, add the exception: formerly bar",
    )
    write_file("local", "formerly bar\n")
    expect upgrade_to("2.0", "--exceptions local").exit_code == 0
    expect read_file("out/foo-dev.description") is some(description)
      and description.ends_with("Obsoletes: bar-dev\n")
  })
}

test "a previous release that's forgotten, incomplete or not older is refused" with scenarios {
  with_tool(() => {
    expect run_command(command("1.0", "")).stderr.contains("give either")
    expect upgrade_to("2.0", "--first-release").stderr.contains("give either")
    expect upgrade_to("2.0") == refusal(2, "old/index: no such file or folder")
    write_file("old/index", "program foo\nversion 1.0\npackage foo\n")
    expect upgrade_to("2.0") == refusal(2, "old/foo.manifest: no such file or folder")
    write_file("old/foo.manifest", "")
    expect upgrade_to("1.0").stderr.contains("it has the same version")
    write_file("old/foo-dev.manifest", "")
    expect upgrade_to("2.0")
      == refusal(2, "old can't be the previous release: its index doesn't list foo-dev.manifest")
  })
}

test "an earlier index names at most one runtime package, which it has to list" with scenarios {
  with_tool(() => {
    write_file("old/foo.manifest", "")
    write_file("old/index", "program foo\nversion 1.0\nruntime foo\nruntime foo\npackage foo\n")
    expect upgrade_to("2.0") == refusal(2, "old/index: expected at most one runtime line")
    write_file("old/index", "program foo\nversion 1.0\nruntime bar\npackage foo\n")
    expect upgrade_to("2.0")
      == refusal(2, "old/index: the runtime package, bar, has no package line")
  })
}

test "rules that disagree stop the build, and nothing is written" with scenarios {
  with_tool(() => {
    write_file("local", "runtime /**/f*\ndiscard /**/*h\n")
    expect first_release("--exceptions local") == refusal(
      1,
      "/usr/include/foo.h: equally specific rules disagree: "
        + "local:1 (/**/f*) says runtime, but local:2 (/**/*h) says discard",
    )
    expect read_file("out/index") is none
  })
}

test "one policy discards every program's INSTALL, however long its name is" with scenarios {
  with_tool(() => {
    program = each("zlib", "openssl", "fontconfig")
    doc = "/usr/share/doc/{program}"
    write_build(
      [
        "/usr/bin/fc-list 900",
        "{doc}/COPYING 40",
        "{doc}/COPYING.old 5",
        "{doc}/INSTALL 70",
        "{doc}/README 300",
      ],
      """
        system /usr/share/doc
        documentation /usr/share/doc/\{name}/**
        discard /usr/share/doc/*/INSTALL /usr/share/doc/*/COPYING*
        runtime /usr/share/doc/\{name}/COPYING
        """,
    )
    ran = first_release(program: program)
    expect ran.exit_code == 0 and ran.stderr == ""
    expect ran.stdout.lines()[1..].map(row => row.words().list().join(" "))
      == ["{program} 2 940", "{program}-doc 1 300", "(discarded) 2 75"]
  })
}

test "a whole path is as specific with the program's name spelled out as without" with scenarios {
  with_tool(() => {
    write_build(["/usr/bin/openssl 900"])
    write_file("local", "runtime /usr/bin/\{name}\ndevelopment /usr/bin/openssl\n")
    expect first_release("--exceptions local", program: "openssl") == refusal(
      1,
      "/usr/bin/openssl: equally specific rules disagree: "
        + "local:1 (/usr/bin/openssl) says runtime, but local:2 (/usr/bin/openssl) says development",
    )
  })
}

test "rules that are alike up to a wildcard are told apart by the names after it" with scenarios {
  with_tool(() => {
    top = "/usr/share/texmf-dist"
    write_build(
      [
        "{top}/tex/latex/pkg1/a.sty 1",
        "{top}/doc/latex/pkg1/pkg2/b.pdf 20",
        "{top}/doc/latex/pkg1/pkg22/c.pdf 300",
        "{top}/tex/pkg2/d.sty 4000",
        "{top}/tex/pkg1/e.sty 50000",
        "{top}/doc/latex/pkg1/build.log 7",
      ],
      """
        system {top}
        extra pkg1 pkg2 pkg22
        extra:pkg1 {top}/*/*/pkg1/**
        extra:pkg2 {top}/*/pkg2/**
        extra:pkg22 {top}/**/pkg22/**
        discard {top}/**/build.*
        """,
    )
    expect first_release(program: "tex") == printed([
      "package      files  bytes",
      "tex              1  50000",
      "tex-pkg1         2     21",
      "tex-pkg2         1   4000",
      "tex-pkg22        1    300",
      "(discarded)      1      7",
    ])
  })
}

test "a link can't replace a directory of the base system" with scenarios {
  with_tool(() => {
    write_build(["/usr/man/foo.1 30", "/usr/share/man -> ../man"], "system /usr/share/man/**")
    expect first_release() == refusal(1, "/usr/share/man: the base system has a directory here")
    expect read_file("out/index") is none
  })
}

test "nothing is packaged at or below a system link, but it can be discarded" with scenarios {
  with_tool(() => {
    write_build(["/lib/libfoo.so.1 900", "/lib64/a"], "system-link /lib /usr/lib")
    expect first_release() == CommandResult {
      exit_code: 1,
      stderr: """
        splitpkg: /lib: the base system has a link here
        splitpkg: /lib/libfoo.so.1: the base system has a link at /lib

        """,
    }

    write_file("local", "discard /lib/**\n")
    expect first_release("--exceptions local").exit_code == 0
    expect read_file("out/foo.manifest") == listing_of(["/lib64/", "/lib64/a"])
  })
}

test "a warning doesn't stop the build" with scenarios {
  with_tool(() => {
    write_file("local", "discard /gone\n")
    ran = first_release("--exceptions local")
    expect ran.exit_code == 0
      and ran.stderr == "splitpkg: warning: local:1 (/gone) places nothing\n"
  })
}

test "input that can't be used is refused" with scenarios {
  with_tool(() => {
    expect first_release("--exceptions x") == refusal(2, "x: no such file or folder")
    expect first_release(program: "../foo").exit_code == 2
    expect run_command(command("1.0", "--first-release").replace("1.0", "1,0")).exit_code == 2
    write_file("list", "f\t644\t1\ta\n")
    expect first_release()
      == refusal(2, "list:1: a path begins with a slash, and has no empty, . or .. parts")
  })
}

test "an option that takes one file can't be given two" with scenarios {
  with_tool(() => {
    write_file("local", "discard /usr/include/**\n")
    option = each("--listing list", "--policy policy", "--exceptions local", "--out other")
    ran = first_release("--exceptions local {option}")
    expect ran.exit_code == 2 and ran.stderr.contains("was given twice")
    expect read_file("out/index") is none
  })
}

test "a listing or an earlier manifest that stops partway through a line is refused"
    with scenarios {
  with_tool(() => {
    why = "the last line has no newline, so the file may have been cut short"
    write_file("list", listing_of(sample_entries).trim_suffix(".mo\n"))
    expect first_release() == refusal(2, "list: {why}")

    write_build(sample_entries, sample_statements)
    expect first_release(out: "old").exit_code == 0
    write_file("old/foo.manifest", "f\t644\t900\t/usr/lib/libf")
    expect upgrade_to("2.0") == refusal(2, "old/foo.manifest: {why}")
  })
}

test "sizes can add up to more than an Int" with scenarios {
  with_tool(() => {
    write_build(["/a 9223372036854775807", "/b 9223372036854775807"])
    expect first_release().stdout.contains(" 18446744073709551614\n")
  })
}

test "a folder that holds something is left alone" with scenarios {
  with_tool(() => {
    write_file("out/index", "mine")
    expect first_release() == refusal(3, `"out": it already exists`)
    expect read_file("out/index") == "mine"
  })
}

test "whatever fails, all of the release is written or none" with scenarios {
  with_tool(() => check_all_or_nothing(command("1.0", "--first-release")))
}

test "two runs at once never mix their releases" with scenarios {
  (first, second) = (command("1.0", "--first-release"), command("2.0", "--first-release"))
  with_tool(() => check_concurrent(first, second, busy: ["busy"]))
}
