// These tests run the real main on a simulated machine.
import server/scenarios {
  CommandResult, check_all_or_nothing, check_concurrent, read_file, run_command, write_file,
}
import ./model { Earlier }
import ./samples { listing_of }
import ./worlds { World }

// A distribution's usual policy, with these statements added from its fourth line on.
fn usual_policy(statements: Str) -> Text {
  """
    system /usr/bin /usr/include /usr/lib /usr/share
    runtime /**
    development /usr/include/** /usr/lib/*.so /usr/lib/*.a
    {statements}
    """
}

pub const sample_statements = "language /usr/share/\{name}/\{lang}.mo\ndiscard /**/*.la"

pub const sample_entries: [Str] = [
  "/usr/include/foo.h 30",
  "/usr/lib/libfoo.la 5",
  "/usr/lib/libfoo.so.1 900",
  "/usr/share/foo/de.mo 20",
]

// The machine starts with the sample build.
pub fn with_tool(scene: fn()) {
  (listing, policy) = (listing_of(sample_entries), usual_policy(sample_statements))
  files: List<(Str, [u8])> = [("list", listing.bytes), ("policy", policy.bytes)]
  scenarios.run(main, autostart: false, files: files, scene)
}

// Replaces the sample build. The entries are written as `listing_of` takes them.
pub fn write_build(entries: [Str], statements: Str = "") {
  write_file("list", listing_of(entries))
  write_file("policy", usual_policy(statements))
}

// Writes an earlier release by hand. `heading` is what its index has before the packages.
pub fn write_earlier(heading: Str, packages: [(Str, List<Str>)], folder: Str = "old") {
  write_file(
    "{folder}/index",
    "{heading}\n" + packages.map(((name, _)) => "package {name}\n").join(""),
  )
  for (name, entries) in packages { write_file("{folder}/{name}.manifest", listing_of(entries)) }
}

pub fn command(version: Version, options: Str, program: Str = "foo", out: Str = "out") -> Text {
  "{program} {version} --listing list --policy policy --out {out} {options}"
}

// Makes version 1.0. To upgrade from it, pass `out: "old"`.
pub fn first_release(options: Str = "", program: Str = "foo", out: Str = "out") -> CommandResult {
  run_command(command("1.0", "--first-release {options}", program, out))
}

// Makes a release that follows the one in the folder `old`.
pub fn upgrade_to(version: Version, options: Str = "", out: Str = "out") -> CommandResult {
  run_command(command(version, "--previous old {options}", out: out))
}

pub fn printed(lines: [Str]) -> CommandResult { CommandResult { stdout: lines.join("\n") + "\n" } }

pub fn refusal(exit_code: u8, message: Str) -> CommandResult {
  CommandResult { exit_code, stderr: "splitpkg: {message}\n" }
}

// What a package's description has after its size.
pub fn declarations(package: Str) -> List<Text> {
  description = read_file("out/{package}.description") else panic("the package was written")
  description.lines()[5..].map(line => Text(line))
}

test "a package that another program now ships is left installed" with scenarios {
  with_tool(() => {
    write_build(["/usr/bin/foo 900"], "external foo-doc /usr/share/foo/**")
    write_earlier("program foo\nversion 1", [
      ("foo", ["/usr/bin/foo"]),
      ("foo-doc", ["/usr/share/foo/", "/usr/share/foo/manual"]),
    ])
    expect upgrade_to("2") == printed([
      "package      files  bytes",
      "foo              1    900",
      "(discarded)      0      0",
    ])
    expect declarations("foo") == []
  })
}

test "what's taken from a package that another program now ships is still declared" with scenarios {
  with_tool(() => {
    write_build(["/usr/bin/foo"], "formerly bar\nexternal data /usr/share/data/**")
    write_earlier("program {each("foo", "bar")}\nversion 1", [("data", ["/usr/bin/foo"])])
    expect upgrade_to("2").exit_code == 0
    expect declarations("foo") == ["Takes-Over: data < 2", "  /usr/bin/foo"]
  })
}

test "a package that's required from another program isn't forced out for a directory"
    with scenarios {
  with_tool(() => {
    write_build(["/usr/bin/foo 900", "/usr/share/foo/default.ttf -> fonts/a.ttf"])
    write_file("local", "external foo-fonts /usr/share/foo/fonts/**\n")
    write_earlier("program foo\nversion 11\nruntime foo", [
      ("foo", ["/usr/bin/foo"]),
      ("foo-fonts", ["/usr/share/foo/", "/usr/share/foo/fonts/", "/usr/share/foo/fonts/a.ttf"]),
    ])
    expect upgrade_to("12", "--exceptions local") == printed([
      "package      files  bytes",
      "foo              2    911",
      "(discarded)      0      0",
    ])
    expect declarations("foo")
      == ["Requires: foo-fonts", "  for the link /usr/share/foo/default.ttf"]
  })
}

test "another program's package gives up a file, but not the directory that it's in"
    with scenarios {
  with_tool(() => {
    write_build(["/usr/bin/foo 900", "/usr/share/foo/COPYING 40"])
    write_file("local", "require-external runtime foo-fonts\n")
    fonts: List<Str> = ["/usr/share/foo/fonts/", "/usr/share/foo/fonts/a.ttf"]
    write_earlier("program foo\nversion 11\nruntime foo", [
      ("foo", ["/usr/bin/foo"]),
      ("foo-fonts", fonts + ["/usr/share/foo/", "/usr/share/foo/COPYING"]),
    ])
    expect upgrade_to("12", "--exceptions local") == printed([
      "package      files  bytes",
      "foo              2    940",
      "(discarded)      0      0",
      "1 takeover declared",
    ])
    expect declarations("foo") == [
      "Requires: foo-fonts",
      "  by policy",
      "Takes-Over: foo-fonts < 12",
      "  /usr/share/foo/COPYING",
    ]
  })
}

test "a package that's shipped or folded gives up a directory, even if an external rule names it"
    with scenarios {
  with_tool(() => {
    folding = each("", "fold development 999")
    write_build(["/usr/include/a.h", "/usr/share/foo/a"], "external foo-dev /opt/**\n{folding}")
    write_earlier("program foo\nversion 1\nruntime foo", [
      ("foo", []),
      ("foo-dev", ["/usr/share/foo/"]),
    ])
    expect upgrade_to("2").exit_code == 0
    expect declarations("foo").last_items(2) == ["Takes-Over: foo-dev < 2", "  /usr/share/foo"]
  })
}

test "a label that neither file declares is refused" with scenarios {
  with_tool(() => {
    write_build(["/usr/bin/foo 900"], "extra tools\nextra:tool /usr/bin/*")
    expect first_release() == refusal(2, "policy:5: no extra statement declares tool")
  })
}

const second_library = "extra libs\nextra:libs /usr/lib/*.so.*\nname extra:libs lib\{name}2"

test "an old library is kept, and the new release says nothing about it" with scenarios {
  with_tool(() => {
    write_build(
      ["/usr/bin/foo 900", "/usr/lib/libfoo.so.2 700", "/usr/lib/libfoo.so -> libfoo.so.2"],
      second_library,
    )
    write_file("local", "keep libfoo1\n")
    write_earlier("program foo\nversion 1\nruntime foo", [
      ("foo", ["/usr/bin/foo"]),
      ("foo-dev", ["/usr/lib/libfoo.so"]),
      ("libfoo1", ["/usr/lib/libfoo.so.1"]),
    ])
    expect upgrade_to("2", "--exceptions local") == printed([
      "package      files  bytes",
      "foo              1    900",
      "foo-dev          1     11",
      "libfoo2          1    700",
      "(discarded)      0      0",
      "libfoo1 is kept",
    ])
    expect declarations("foo") == [] and declarations("libfoo2") == []
    expect declarations("foo-dev") == ["Requires: libfoo2 = 2", "  for the link /usr/lib/libfoo.so"]
    expect read_file("out/libfoo1.manifest") is none
    expect read_file("out/index")
      == "program foo\nversion 2\nruntime foo\npackage foo\npackage foo-dev\npackage libfoo2\n"
  })
}

test "each kept package is listed once, whichever releases and names it's from" with scenarios {
  with_tool(() => {
    write_build(
      ["/usr/bin/foo 900", "/usr/bin/foo-tool 50", "/usr/lib/libfoo.so.2 700"],
      "{second_library}\nkeep lib\{name}?",
    )
    write_file("local", "keep libfoo1 libbar*\n")
    write_earlier("program foo\nversion 2\nruntime foo", [
      ("foo", ["/usr/bin/foo"]),
      ("foo-tools", ["/usr/bin/foo-tool"]),
      ("libfoo1", ["/usr/lib/libfoo.so.1"]),
      ("libfoo2", ["/usr/lib/libfoo.so.2"]),
    ])
    older: [(Str, List<Str>)] = [
      ("foo", ["/usr/bin/foo"]),
      ("libbar3", ["/usr/lib/libbar.so.3"]),
      ("libfoo0", ["/usr/lib/libfoo.so.0"]),
      ("libfoo1", ["/usr/lib/libfoo.so.1"]),
      ("libfoo10", ["/usr/lib/libfoo.so.10"]),
    ]
    write_earlier("program foo\nversion 1\nruntime foo", older, folder: "older")
    expect upgrade_to("3", "--exceptions local --previous older") == printed([
      "package      files  bytes",
      "foo              2    950",
      "libfoo2          1    700",
      "(discarded)      0      0",
      "1 takeover declared",
      "libbar3 is kept",
      "libfoo0 is kept",
      "libfoo1 is kept",
    ])
    expect declarations("libfoo2") == []
    expect declarations("foo") == [
      "Takes-Over: foo-tools < 3",
      "  /usr/bin/foo-tool",
      "Obsoletes: foo-tools < 3",
      "Obsoletes: libfoo10 < 3",
    ]
  })
}

test "a package that this release folds isn't kept" with scenarios {
  with_tool(() => {
    write_build(
      ["/usr/bin/foo 900", "/usr/share/foo.txt 30"],
      "documentation /usr/share/*.txt\nfold documentation 100\nkeep \{name}-*",
    )
    write_earlier("program foo\nversion 1\nruntime foo", [
      ("foo", ["/usr/bin/foo"]),
      ("foo-compat", ["/usr/lib/libfoo.so.0"]),
      ("foo-doc", ["/usr/share/foo-old.txt"]),
    ])
    expect upgrade_to("2") == printed([
      "package      files  bytes",
      "foo              2    930",
      "(discarded)      0      0",
      "foo-doc is folded into foo",
      "foo-compat is kept",
    ])
    expect declarations("foo") == ["Provides: foo-doc = 2", "Obsoletes: foo-doc < 2"]
  })
}

test "an earlier runtime package can be kept" with scenarios {
  with_tool(() => {
    write_build(["/usr/lib/libfoo.so.2 700"], "name runtime lib\{name}2\nkeep lib*")
    write_earlier("program foo\nversion 1\nruntime libfoo1", [
      ("libfoo1", ["/usr/lib/libfoo.so.1"]),
    ])
    expect upgrade_to("2") == printed([
      "package      files  bytes",
      "libfoo2          1    700",
      "(discarded)      0      0",
      "libfoo1 is kept",
    ])
    expect declarations("libfoo2") == []
  })
}

test "a name that keeps nothing is harmless, even if it matches another program's package"
    with scenarios {
  with_tool(() => {
    write_build(["/usr/bin/foo 900"], "require-external runtime libfoo1")
    write_file("local", "keep libfoo1 libnone*\n")
    write_earlier("program foo\nversion 1\nruntime foo", [
      ("foo", ["/usr/bin/foo"]),
      ("libfoo1", ["/usr/lib/libfoo.so.1"]),
    ])
    expect upgrade_to("2", "--exceptions local") == printed([
      "package      files  bytes",
      "foo              1    900",
      "(discarded)      0      0",
    ])
    expect declarations("foo") == ["Requires: libfoo1", "  by policy"]
  })
}

test "an old library stays beside the new one in a directory of their own" with scenarios {
  with_tool(() => {
    write_build(["/usr/lib/foo/libfoo.so.2 700"], "keep libfoo1")
    write_earlier("program foo\nversion 1", [
      ("libfoo1", ["/usr/lib/foo/", "/usr/lib/foo/libfoo.so.1"]),
    ])
    expect upgrade_to("2") == printed([
      "package      files  bytes",
      "foo              1    700",
      "(discarded)      0      0",
      "libfoo1 is kept",
    ])
    expect declarations("foo") == []
    expect read_file("out/foo.manifest")
      == listing_of(["/usr/lib/foo/", "/usr/lib/foo/libfoo.so.2 700"])
  })
}

test "a file that's taken from a kept package is still declared, with a warning" with scenarios {
  with_tool(() => {
    write_build(["/usr/lib/foo.conf 40"], "keep libfoo1\nformerly bar\nsystem-link /lib /usr/lib")
    (program, earlier) = each(("foo", "libfoo1 < 2"), ("bar", "libfoo1"))
    held: List<Str> = ["/usr/lib/libfoo.so.1", each("/usr/lib/foo.conf", "/lib/foo.conf")]
    write_earlier("program {program}\nversion 1", [("libfoo1", held)])
    summary = printed([
      "package      files  bytes",
      "foo              1     40",
      "(discarded)      0      0",
      "1 takeover declared",
      "libfoo1 is kept",
    ])
    warning = "libfoo1 can't stay installed beside foo, which takes over paths from it"
    expect upgrade_to("2") == CommandResult { ..summary, stderr: "splitpkg: warning: {warning}\n" }
    expect declarations("foo") == ["Takes-Over: {earlier}", "  /usr/lib/foo.conf"]
  })
}

test "keep is refused with no name, or with a path" with scenarios {
  with_tool(() => {
    write_build(["/usr/bin/foo 900"], "keep")
    expect first_release() == refusal(2, "policy:4: keep needs a package's name")

    write_build(["/usr/bin/foo 900"])
    write_file("exceptions", "keep libfoo0\nkeep /usr/lib/libfoo.so.*\n")
    expect first_release("--exceptions exceptions")
      == refusal(2, "exceptions:2: /usr/lib/libfoo.so.* can't be a package's name")
  })
}

test "a loop of parents is refused, even among packages that don't exist" with scenarios {
  with_tool(() => {
    write_build(
      ["/usr/bin/foo 900"],
      "extra libs\nparent extra:libs development\nparent development extra:libs",
    )
    why = "the parents form a loop: extra:libs -> development -> extra:libs"
    expect first_release() == refusal(2, "policy:5, policy:6: {why}")
  })
}

test "each release is the model's, given all the ones before it" (builds: [World; 4])
    with scenarios {
  with_tool(() => {
    var earlier = List<Earlier>(), previous = ""
    for at, world in builds {
      version: Version = "{at}"
      write_file("list", world.listing())
      write_file("policy", world.statements(false))
      write_file("exceptions", world.statements(true))
      history = if previous.is_empty() { " --first-release" } else { previous }
      ran = run_command(command(version, "--exceptions exceptions{history}", out: version))
      expected = model.release_of(world, version, earlier) else {
        expect ran.exit_code == 1 and read_file("{version}/index") is none
        continue
      }

      expect ran.exit_code == 0 and expected.is_ending_of(ran.stdout)
      for name, text in expected.files {
        expect expected.without_reasons(name, read_file("{version}/{name}") else "missing") == text
      }

      earlier += model.packages_of(world)
      previous.add(" --previous {version}")
    }
  })
}

test "a previous release that's forgotten, incomplete or not older is refused" with scenarios {
  with_tool(() => {
    expect run_command(command("1.0", "")).stderr.contains("give either")
    expect upgrade_to("2.0", "--first-release").stderr.contains("give either")
    expect upgrade_to("2.0") == refusal(2, "old/index: no such file or folder")
    write_file("old/index", "program foo\nversion 1.0\npackage foo\n")
    expect upgrade_to("2.0") == refusal(2, "old/foo.manifest: no such file or folder")
    write_file("old/foo.manifest", "")
    expect upgrade_to("1.0").stderr.contains("it has the same version")
    write_file("old/foo-dev.manifest", "")
    expect upgrade_to("2.0")
      == refusal(2, "old can't be the previous release: its index doesn't list foo-dev.manifest")
  })
}

test "an earlier index names at most one runtime package, which it has to list" with scenarios {
  with_tool(() => {
    write_file("old/foo.manifest", "")
    write_file("old/index", "program foo\nversion 1.0\nruntime foo\nruntime foo\npackage foo\n")
    expect upgrade_to("2.0") == refusal(2, "old/index: expected at most one runtime line")
    write_file("old/index", "program foo\nversion 1.0\nruntime bar\npackage foo\n")
    expect upgrade_to("2.0")
      == refusal(2, "old/index: the runtime package, bar, has no package line")
  })
}

test "input that can't be used is refused" with scenarios {
  with_tool(() => {
    expect first_release("--exceptions x") == refusal(2, "x: no such file or folder")
    expect first_release(program: "../foo").exit_code == 2
    expect run_command(command("1.0", "--first-release").replace("1.0", "1,0")).exit_code == 2
    write_file("list", "f\t644\t1\ta\n")
    expect first_release()
      == refusal(2, "list:1: a path begins with a slash, and has no empty, . or .. parts")
  })
}

test "an option that takes one file can't be given two" with scenarios {
  with_tool(() => {
    write_file("local", "discard /usr/include/**\n")
    option = each("--listing list", "--policy policy", "--exceptions local", "--out other")
    ran = first_release("--exceptions local {option}")
    expect ran.exit_code == 2 and ran.stderr.contains("was given twice")
    expect read_file("out/index") is none
  })
}

test "a listing or an earlier manifest that stops partway through a line is refused"
    with scenarios {
  with_tool(() => {
    why = "the last line has no newline, so the file may have been cut short"
    write_file("list", listing_of(sample_entries).trim_suffix(".mo\n"))
    expect first_release() == refusal(2, "list: {why}")

    write_build(sample_entries, sample_statements)
    expect first_release(out: "old").exit_code == 0
    write_file("old/foo.manifest", "f\t644\t900\t/usr/lib/libf")
    expect upgrade_to("2.0") == refusal(2, "old/foo.manifest: {why}")
  })
}

test "sizes can add up to more than an Int" with scenarios {
  with_tool(() => {
    write_build(["/a 9223372036854775807", "/b 9223372036854775807"])
    expect first_release().stdout.contains(" 18446744073709551614\n")
  })
}

test "a folder that holds something is left alone" with scenarios {
  with_tool(() => {
    write_file("out/index", "mine")
    expect first_release() == refusal(3, `"out": it already exists`)
    expect read_file("out/index") == "mine"
  })
}

test "whatever fails, all of the release is written or none" with scenarios {
  with_tool(() => check_all_or_nothing(command("1.0", "--first-release")))
}

test "two runs at once never mix their releases" with scenarios {
  (first, second) = (command("1.0", "--first-release"), command("2.0", "--first-release"))
  with_tool(() => check_concurrent(first, second, busy: ["busy"]))
}
