// These tests run the real main on a simulated machine.
import server/scenarios {
  CommandResult, check_all_or_nothing, check_concurrent, read_file, run_command, write_file,
}
import ./model { Earlier }
import ./samples { listing_of }
import ./worlds { World }

// A distribution's usual policy, with these statements added from its fourth line on.
fn usual_policy(statements: Str) -> Text {
  """
    system /usr/bin /usr/include /usr/lib /usr/share
    runtime /**
    development /usr/include/** /usr/lib/*.so /usr/lib/*.a
    {statements}
    """
}

pub const sample_statements = "language /usr/share/\{name}/\{lang}.mo\ndiscard /**/*.la"

pub const sample_entries: [Str] = [
  "/usr/include/foo.h 30",
  "/usr/lib/libfoo.la 5",
  "/usr/lib/libfoo.so.1 900",
  "/usr/share/foo/de.mo 20",
]

// The machine starts with the sample build.
pub fn with_tool(scene: fn()) {
  (listing, policy) = (listing_of(sample_entries), usual_policy(sample_statements))
  files: List<(Str, [u8])> = [("list", listing.bytes), ("policy", policy.bytes)]
  scenarios.run(main, autostart: false, files: files, scene)
}

// Replaces the sample build. The entries are written as `listing_of` takes them.
pub fn write_build(entries: [Str], statements: Str = "") {
  write_file("list", listing_of(entries))
  write_file("policy", usual_policy(statements))
}

// Writes an earlier release by hand. `heading` is what its index has before the packages.
pub fn write_earlier(heading: Str, packages: [(Str, List<Str>)], folder: Str = "old") {
  write_file(
    "{folder}/index",
    "{heading}\n" + packages.map(((name, _)) => "package {name}\n").join(""),
  )
  for (name, entries) in packages { write_file("{folder}/{name}.manifest", listing_of(entries)) }
}

pub fn command(version: Version, options: Str, program: Str = "foo", out: Str = "out") -> Text {
  "{program} {version} --listing list --policy policy --out {out} {options}"
}

// Makes version 1.0. To upgrade from it, pass `out: "old"`.
pub fn first_release(options: Str = "", program: Str = "foo", out: Str = "out") -> CommandResult {
  run_command(command("1.0", "--first-release {options}", program, out))
}

// Makes a release that follows the one in the folder `old`.
pub fn upgrade_to(version: Version, options: Str = "", out: Str = "out") -> CommandResult {
  run_command(command(version, "--previous old {options}", out: out))
}

pub fn printed(lines: [Str]) -> CommandResult { CommandResult { stdout: lines.join("\n") + "\n" } }

pub fn refusal(exit_code: u8, message: Str) -> CommandResult {
  CommandResult { exit_code, stderr: "splitpkg: {message}\n" }
}

// What a package's description has after its size.
pub fn declarations(package: Str) -> List<Text> {
  description = read_file("out/{package}.description") else panic("the package was written")
  description.lines()[5..].map(line => Text(line))
}

test "a label that neither file declares is refused" with scenarios {
  with_tool(() => {
    write_build(["/usr/bin/foo 900"], "extra tools\nextra:tool /usr/bin/*")
    expect first_release() == refusal(2, "policy:5: no extra statement declares tool")
  })
}

test "keep is refused with no name, or with a path" with scenarios {
  with_tool(() => {
    write_build(["/usr/bin/foo 900"], "keep")
    expect first_release() == refusal(2, "policy:4: keep needs a package's name")

    write_build(["/usr/bin/foo 900"])
    write_file("exceptions", "keep libfoo0\nkeep /usr/lib/libfoo.so.*\n")
    expect first_release("--exceptions exceptions")
      == refusal(2, "exceptions:2: /usr/lib/libfoo.so.* can't be a package's name")
  })
}

test "a loop of parents is refused, even among packages that don't exist" with scenarios {
  with_tool(() => {
    write_build(
      ["/usr/bin/foo 900"],
      "extra libs\nparent extra:libs development\nparent development extra:libs",
    )
    why = "the parents form a loop: extra:libs -> development -> extra:libs"
    expect first_release() == refusal(2, "policy:5, policy:6: {why}")
  })
}

test "each release is the model's, given all the ones before it" (builds: [World; 4])
    with scenarios {
  with_tool(() => {
    var earlier = List<Earlier>(), previous = ""
    for at, world in builds {
      version: Version = "{at}"
      write_file("list", world.listing())
      write_file("policy", world.statements(false))
      write_file("exceptions", world.statements(true))
      history = if previous.is_empty() { " --first-release" } else { previous }
      ran = run_command(command(version, "--exceptions exceptions{history}", out: version))
      expected = model.release_of(world, version, earlier) else {
        expect ran.exit_code == 1 and read_file("{version}/index") is none
        continue
      }

      expect ran.exit_code == 0 and expected.is_ending_of(ran.stdout)
      for name, text in expected.files {
        expect expected.without_reasons(name, read_file("{version}/{name}") else "missing") == text
      }

      earlier += model.packages_of(world)
      previous.add(" --previous {version}")
    }
  })
}

test "a previous release that's forgotten, incomplete or not older is refused" with scenarios {
  with_tool(() => {
    expect run_command(command("1.0", "")).stderr.contains("give either")
    expect upgrade_to("2.0", "--first-release").stderr.contains("give either")
    expect upgrade_to("2.0") == refusal(2, "old/index: no such file or folder")
    write_file("old/index", "program foo\nversion 1.0\npackage foo\n")
    expect upgrade_to("2.0") == refusal(2, "old/foo.manifest: no such file or folder")
    write_file("old/foo.manifest", "")
    expect upgrade_to("1.0").stderr.contains("it has the same version")
    write_file("old/foo-dev.manifest", "")
    expect upgrade_to("2.0")
      == refusal(2, "old can't be the previous release: its index doesn't list foo-dev.manifest")
  })
}

test "an earlier index names at most one runtime package, which it has to list" with scenarios {
  with_tool(() => {
    write_file("old/foo.manifest", "")
    write_file("old/index", "program foo\nversion 1.0\nruntime foo\nruntime foo\npackage foo\n")
    expect upgrade_to("2.0") == refusal(2, "old/index: expected at most one runtime line")
    write_file("old/index", "program foo\nversion 1.0\nruntime bar\npackage foo\n")
    expect upgrade_to("2.0")
      == refusal(2, "old/index: the runtime package, bar, has no package line")
  })
}

test "input that can't be used is refused" with scenarios {
  with_tool(() => {
    expect first_release("--exceptions x") == refusal(2, "x: no such file or folder")
    expect first_release(program: "../foo").exit_code == 2
    expect run_command(command("1.0", "--first-release").replace("1.0", "1,0")).exit_code == 2
    write_file("list", "f\t644\t1\ta\n")
    expect first_release()
      == refusal(2, "list:1: a path begins with a slash, and has no empty, . or .. parts")
  })
}

test "an option that takes one file can't be given two" with scenarios {
  with_tool(() => {
    write_file("local", "discard /usr/include/**\n")
    option = each("--listing list", "--policy policy", "--exceptions local", "--out other")
    ran = first_release("--exceptions local {option}")
    expect ran.exit_code == 2 and ran.stderr.contains("was given twice")
    expect read_file("out/index") is none
  })
}

test "a listing or an earlier manifest that stops partway through a line is refused"
    with scenarios {
  with_tool(() => {
    why = "the last line has no newline, so the file may have been cut short"
    write_file("list", listing_of(sample_entries).trim_suffix(".mo\n"))
    expect first_release() == refusal(2, "list: {why}")

    write_build(sample_entries, sample_statements)
    expect first_release(out: "old").exit_code == 0
    write_file("old/foo.manifest", "f\t644\t900\t/usr/lib/libf")
    expect upgrade_to("2.0") == refusal(2, "old/foo.manifest: {why}")
  })
}

test "sizes can add up to more than an Int" with scenarios {
  with_tool(() => {
    write_build(["/a 9223372036854775807", "/b 9223372036854775807"])
    expect first_release().stdout.contains(" 18446744073709551614\n")
  })
}

test "a folder that holds something is left alone" with scenarios {
  with_tool(() => {
    write_file("out/index", "mine")
    expect first_release() == refusal(3, `"out": it already exists`)
    expect read_file("out/index") == "mine"
  })
}

test "whatever fails, all of the release is written or none" with scenarios {
  with_tool(() => check_all_or_nothing(command("1.0", "--first-release")))
}

test "two runs at once never mix their releases" with scenarios {
  (first, second) = (command("1.0", "--first-release"), command("2.0", "--first-release"))
  with_tool(() => check_concurrent(first, second, busy: ["busy"]))
}
