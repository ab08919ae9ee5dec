// What a package requires, and the reason that its description gives.
import server/scenarios { read_file, write_file }
import ../main {
  declarations, first_release, printed, refusal, sample_entries, sample_statements, upgrade_to,
  with_tool, write_build, write_earlier,
}
import ../samples { listing_of }

with scenarios

test "a description says what's required, and why" {
  with_tool(() => {
    links: [Str] = ["/usr/include/z.h -> zlib.h", "/usr/include/de -> ../share/foo/de.mo"]
    write_build(sample_entries + links + ["/usr/share/foo/icon"], sample_statements)
    write_file("local", "external zlib-dev /usr/include/zlib.h\nrequire-runtime development yes")
    expect first_release("--exceptions local").exit_code == 0
    expect read_file("out/foo-dev.description") is some(description) and description.ends_with("""
      Requires: foo = 1.0
        for the link /usr/include/de
      Requires: foo-lang-de = 1.0
        for the link /usr/include/de
      Requires: zlib-dev
        for the link /usr/include/z.h

      """)
    expect read_file("out/foo-lang-de.description") is some(translation)
      and translation.ends_with("Requires: foo = 1.0\n  for the directory /usr/share/foo\n")
  })
}

test "a library is split off, and required by policy and by a link" {
  with_tool(() => {
    write_build(
      [
        "/usr/bin/foo 900",
        "/usr/include/foo.h 40",
        "/usr/lib/libfoo.so.1 700",
        "/usr/lib/libfoo.so -> libfoo.so.1",
      ],
      "extra libs plugins\nextra:libs /usr/lib/*.so.*\nrequire runtime extra:libs extra:plugins",
    )
    write_file("local", "name extra:libs lib\{name}1\nrequire-external development zlib-dev\n")
    write_earlier("program foo\nversion 1\nruntime foo", [
      ("foo", ["/usr/bin/foo", "/usr/lib/libfoo.so.1"]),
    ])
    expect upgrade_to("2", "--exceptions local") == printed([
      "package      files  bytes",
      "foo              1    900",
      "foo-dev          2     51",
      "libfoo1          1    700",
      "(discarded)      0      0",
      "1 takeover declared",
    ])
    expect declarations("foo") == ["Requires: libfoo1 = 2", "  by policy"]
    expect declarations("libfoo1") == ["Takes-Over: foo < 2", "  /usr/lib/libfoo.so.1"]
    expect declarations("foo-dev") == [
      "Requires: libfoo1 = 2",
      "  for the link /usr/lib/libfoo.so",
      "Requires: zlib-dev",
      "  by policy",
    ]
  })
}

test "a parent owns the directory that it shares with its child, and takes it over" {
  with_tool(() => {
    write_build(["/usr/bin/foo 900", "/usr/lib/foo/core.so.1 700", "/usr/lib/foo/config.h 40"], """
      extra libs
      extra:libs /usr/lib/foo/**
      development /usr/lib/foo/*.h
      parent extra:libs development
      """)
    write_file("local", "parent extra:libs runtime\nparent development extra:libs\n")
    write_earlier("program foo\nversion 1\nruntime foo", [
      ("foo", ["/usr/bin/foo", "/usr/lib/foo/"]),
    ])
    expect upgrade_to("2", "--exceptions local") == printed([
      "package      files  bytes",
      "foo              1    900",
      "foo-dev          1     40",
      "foo-libs         1    700",
      "(discarded)      0      0",
      "1 takeover declared",
    ])
    expect read_file("out/foo-libs.manifest")
      == listing_of(["/usr/lib/foo/", "/usr/lib/foo/core.so.1 700"])
    expect declarations("foo") == []
    expect declarations("foo-libs") == ["Takes-Over: foo < 2", "  /usr/lib/foo"]
    expect declarations("foo-dev") == ["Requires: foo-libs = 2", "  for the directory /usr/lib/foo"]
  })
}

test "a directory is a better reason than the policy, whatever statements there are" {
  with_tool(() => {
    newer = each("", "extra a", "parent development runtime", "require development runtime")
    write_build(
      ["/usr/include/a.h", "/usr/lib/foo/b", "/usr/lib/foo/c.h"],
      "development /usr/lib/foo/*.h\nrequire-runtime development yes\n{newer}",
    )
    expect first_release().exit_code == 0
    expect declarations("foo-dev") == ["Requires: foo = 1.0", "  for the directory /usr/lib/foo"]
  })
}

test "a directory is the reason, even if it doesn't hold the package's first entry" {
  with_tool(() => {
    write_build(
      [
        "/usr/bin/foo 900",
        "/usr/share/a.txt 30",
        "/usr/share/foo/data 50",
        "/usr/share/foo/manual.txt 300",
      ],
      "documentation /**/*.txt\nrequire-runtime documentation yes",
    )
    expect first_release() == printed([
      "package      files  bytes",
      "foo              2    950",
      "foo-doc          2    330",
      "(discarded)      0      0",
    ])
    expect declarations("foo-doc") == ["Requires: foo = 1.0", "  for the directory /usr/share/foo"]
  })
}

test "an exception takes back require-runtime, but not a require line" {
  with_tool(() => {
    write_build(["/usr/bin/foo 900", "/usr/include/foo.h 40", "/usr/share/foo.txt 300"], """
      documentation /usr/share/*.txt
      require-runtime development yes
      require-runtime documentation yes
      require documentation runtime
      """)
    write_file("local", "require-runtime development no\nrequire-runtime documentation no\n")
    expect first_release("--exceptions local") == printed([
      "package      files  bytes",
      "foo              1    900",
      "foo-dev          1     40",
      "foo-doc          1    300",
      "(discarded)      0      0",
    ])
    expect declarations("foo-doc") == ["Requires: foo = 1.0", "  by policy"]
    expect declarations("foo-dev") == []
  })
}

test "a link to a discarded file stops the build" {
  with_tool(() => {
    write_build(
      ["/usr/bin/foo 900", "/usr/lib/libfoo.la 5", "/usr/lib/current -> libfoo.la"],
      "discard /usr/lib/*.la",
    )
    why = "/usr/lib/libfoo.la is discarded, and no external rule names its package"
    expect first_release() == refusal(1, "/usr/lib/current -> libfoo.la: {why}")
  })
}
