// The fixtures for the tests in scenes/, which run the real main on a simulated machine. A build is
// in the files `list` and `policy`, an earlier release in `old`, and the results go to `out`.
import server/scenarios { CommandResult, read_file, run_command, write_file }
import ./samples { listing_of }

// A distribution's usual policy, with these statements added from its fourth line on.
fn usual_policy(statements: Str) -> Text {
  """
    system /usr/bin /usr/include /usr/lib /usr/share
    runtime /**
    development /usr/include/** /usr/lib/*.so /usr/lib/*.a
    {statements}
    """
}

pub const sample_statements = "language /usr/share/\{name}/\{lang}.mo\ndiscard /**/*.la"

pub const sample_entries: [Str] = [
  "/usr/include/foo.h 30",
  "/usr/lib/libfoo.la 5",
  "/usr/lib/libfoo.so.1 900",
  "/usr/share/foo/de.mo 20",
]

// The machine starts with the sample build.
pub fn with_tool(scene: fn()) {
  (listing, policy) = (listing_of(sample_entries), usual_policy(sample_statements))
  files: List<(Str, [u8])> = [("list", listing.bytes), ("policy", policy.bytes)]
  scenarios.run(main, autostart: false, files: files, scene)
}

// Replaces the sample build. The entries are written as `listing_of` takes them.
pub fn write_build(entries: [Str], statements: Str = "") {
  write_file("list", listing_of(entries))
  write_file("policy", usual_policy(statements))
}

// Writes an earlier release by hand. `heading` is what its index has before the packages.
pub fn write_earlier(heading: Str, packages: [(Str, List<Str>)], folder: Str = "old") {
  write_file(
    "{folder}/index",
    "{heading}\n" + packages.map(((name, _)) => "package {name}\n").join(""),
  )
  for (name, entries) in packages { write_file("{folder}/{name}.manifest", listing_of(entries)) }
}

pub fn command(version: Version, options: Str, program: Str = "foo", out: Str = "out") -> Text {
  "{program} {version} --listing list --policy policy --out {out} {options}"
}

// Makes version 1.0. To upgrade from it, pass `out: "old"`.
pub fn first_release(options: Str = "", program: Str = "foo", out: Str = "out") -> CommandResult {
  run_command(command("1.0", "--first-release {options}", program, out))
}

// Makes a release that follows the one in the folder `old`.
pub fn upgrade_to(version: Version, options: Str = "", out: Str = "out") -> CommandResult {
  run_command(command(version, "--previous old {options}", out: out))
}

pub fn printed(lines: [Str]) -> CommandResult { CommandResult { stdout: lines.join("\n") + "\n" } }

pub fn refusal(exit_code: u8, message: Str) -> CommandResult {
  CommandResult { exit_code, stderr: "splitpkg: {message}\n" }
}

// What a package's description has after its size.
pub fn declarations(package: Str) -> List<Text> {
  description = read_file("out/{package}.description") else panic("the package was written")
  description.lines()[5..].map(line => Text(line))
}
