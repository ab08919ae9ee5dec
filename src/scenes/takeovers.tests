// Paths that change owner in an upgrade.
import server/scenarios { CommandResult, read_file, run_command, write_file }
import ../main {
  command, declarations, first_release, printed, sample_entries, sample_statements, upgrade_to,
  with_tool, write_build, write_earlier,
}

with scenarios

test "files that change owner are declared, in the package that now has them" {
  with_tool(() => {
    expect first_release(out: "old").exit_code == 0
    write_file("local", "fold language 21\ndevelopment /usr/lib/*.so.1\n")
    expect upgrade_to("2.0", "--exceptions local").stdout.ends_with("\n3 takeovers declared\n")
    expect read_file("out/foo.description") is some(runtime) and runtime.ends_with("""
      Provides: foo-lang-de = 2.0
      Takes-Over: foo-lang-de < 2.0
        /usr/share/foo
        /usr/share/foo/de.mo
      Obsoletes: foo-lang-de < 2.0

      """)
    expect read_file("out/foo-dev.description") is some(development)
      and development.ends_with("Size: 930\nTakes-Over: foo < 2.0\n  /usr/lib/libfoo.so.1\n")
  })
}

test "an upgrade can skip a release if both earlier ones are given" {
  with_tool(() => {
    expect first_release(out: "older").exit_code == 0
    write_build(sample_entries, sample_statements + "\nruntime /usr/include/foo.h")
    expect run_command(command("2.0", "--previous older", out: "old")).exit_code == 0
    expect not upgrade_to("3.0", out: "a").stdout.contains("takeover")
    expect upgrade_to("3.0", "--previous older", out: "b").stdout
      .ends_with("\n1 takeover declared\n")
  })
}

test "a file that moves from /lib to another package's /usr/lib is taken over" {
  with_tool(() => {
    link = "/usr/lib/libfoo.so -> /lib/libfoo.so.1"
    write_build(
      ["/usr/lib/libfoo.so.1 900", "/usr/lib/libfoo.a 500", link],
      "system-link /lib /usr/lib",
    )
    write_earlier("program foo\nversion 1", [("foo", ["/lib/libfoo.a", "/lib/libfoo.so.1"])])
    expect upgrade_to("2") == printed([
      "package      files  bytes",
      "foo              1    900",
      "foo-dev          2    516",
      "(discarded)      0      0",
      "1 takeover declared",
    ])
    expect declarations("foo") == []
    expect declarations("foo-dev") == [
      "Requires: foo = 2",
      "  for the link /usr/lib/libfoo.so",
      "Takes-Over: foo < 2",
      "  /usr/lib/libfoo.a",
    ]
  })
}

test "an earlier path is taken over once, through however many system links it's spelled" {
  with_tool(() => {
    write_build(
      ["/opt/a", "/usr/lib64/b"],
      "system-link /lib /usr/lib\nsystem-link /usr/lib/opt /opt",
    )
    held = each("/lib/opt/a", "/usr/lib/opt/a", "/lib/ /lib/opt/ /lib/opt/a /opt/a /lib64/b")
    write_earlier("program foo\nversion 1", [("old", held.words().list())])
    expect upgrade_to("2").exit_code == 0
    expect declarations("foo") == ["Takes-Over: old < 2", "  /opt/a", "Obsoletes: old < 2"]
  })
}

test "a link that's now a base system's directory is taken over by the package that's below it" {
  with_tool(() => {
    man3 = "/usr/share/man/man3"
    write_build(
      ["/usr/bin/foo 900", "{man3}/a.3 300", "{man3}/b.3 400"],
      "system /usr/share/man/**\ndocumentation /usr/share/man/**",
    )
    pages: List<Str> = ["/usr/share/foo/", "/usr/share/foo/pages/", "/usr/share/foo/pages/a.3"]
    link = "{man3} -> ../foo/pages"
    write_earlier("program foo\nversion 1\nruntime foo", [("foo", pages + ["/usr/bin/foo", link])])
    expect upgrade_to("2") == printed([
      "package      files  bytes",
      "foo              1    900",
      "foo-doc          2    700",
      "(discarded)      0      0",
      "1 takeover declared",
    ])
    expect declarations("foo") == []
    expect declarations("foo-doc") == ["Takes-Over: foo < 2", "  {man3}"]
  })
}

test "each package below such a directory takes it over, in order among its other paths" {
  with_tool(() => {
    write_build(
      ["/usr/lib/a/b/c.h", "/usr/lib/a/b/d", "/usr/lib/a.h"],
      "system /usr/lib/a\ndevelopment /**/*.h\nkeep kept",
    )
    write_earlier("program foo\nversion 1\nruntime foo", [
      ("foo", ["/usr/lib/a", "/usr/lib/a.h"]),
      ("gone", ["/usr/lib/a"]),
      ("kept", ["/usr/lib"]),
    ])
    warnings = upgrade_to("2").stderr
    for taker in ["foo", "foo-dev"] {
      expect warnings.count("kept can't stay installed beside {taker},") == 1
    }

    others: List<Text> = [
      "Takes-Over: gone < 2",
      "  /usr/lib/a",
      "Takes-Over: kept < 2",
      "  /usr/lib",
    ]
    expect declarations("foo") == others + ["Obsoletes: gone < 2"]
    expect declarations("foo-dev")[..5] == [
      "Requires: foo = 2",
      "  for the directory /usr/lib/a/b",
      "Takes-Over: foo < 2",
      "  /usr/lib/a",
      "  /usr/lib/a.h",
    ]
    expect declarations("foo-dev")[5..] == others
  })
}

test "a file takes over a directory that earlier manifests only imply" {
  with_tool(() => {
    write_build(["/usr/bin/foo 900", "/usr/lib/foo 60"], `keep lib{name}*`)
    write_earlier("program foo\nversion 1\nruntime foo", [
      ("foo", ["/usr/bin/foo"]),
      ("foo-plugins", ["/usr/lib/foo/plugins/a.so", "/usr/lib/foo/plugins/b.so"]),
      ("libfoo1", ["/usr/lib/foo/libfoo.so.1"]),
    ])
    summary = printed([
      "package      files  bytes",
      "foo              2    960",
      "(discarded)      0      0",
      "2 takeovers declared",
      "libfoo1 is kept",
    ])
    warning = "libfoo1 can't stay installed beside foo, which takes over paths from it"
    expect upgrade_to("2") == CommandResult { ..summary, stderr: "splitpkg: warning: {warning}\n" }
    expect declarations("foo") == [
      "Takes-Over: foo-plugins < 2",
      "  /usr/lib/foo",
      "Takes-Over: libfoo1 < 2",
      "  /usr/lib/foo",
      "Obsoletes: foo-plugins < 2",
    ]
  })
}
