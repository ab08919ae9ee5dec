// Earlier packages that a `keep` statement leaves installed.
import server/scenarios { CommandResult, read_file, write_file }
import ../main { declarations, printed, upgrade_to, with_tool, write_build, write_earlier }
import ../samples { listing_of }

with scenarios

const second_library = "extra libs\nextra:libs /usr/lib/*.so.*\nname extra:libs lib\{name}2"

test "an old library is kept, and the new release says nothing about it" {
  with_tool(() => {
    write_build(
      ["/usr/bin/foo 900", "/usr/lib/libfoo.so.2 700", "/usr/lib/libfoo.so -> libfoo.so.2"],
      second_library,
    )
    write_file("local", "keep libfoo1\n")
    write_earlier("program foo\nversion 1\nruntime foo", [
      ("foo", ["/usr/bin/foo"]),
      ("foo-dev", ["/usr/lib/libfoo.so"]),
      ("libfoo1", ["/usr/lib/libfoo.so.1"]),
    ])
    expect upgrade_to("2", "--exceptions local") == printed([
      "package      files  bytes",
      "foo              1    900",
      "foo-dev          1     11",
      "libfoo2          1    700",
      "(discarded)      0      0",
      "libfoo1 is kept",
    ])
    expect declarations("foo") == [] and declarations("libfoo2") == []
    expect declarations("foo-dev") == ["Requires: libfoo2 = 2", "  for the link /usr/lib/libfoo.so"]
    expect read_file("out/libfoo1.manifest") is none
    expect read_file("out/index")
      == "program foo\nversion 2\nruntime foo\npackage foo\npackage foo-dev\npackage libfoo2\n"
  })
}

test "each kept package is listed once, whichever releases and names it's from" {
  with_tool(() => {
    write_build(
      ["/usr/bin/foo 900", "/usr/bin/foo-tool 50", "/usr/lib/libfoo.so.2 700"],
      "{second_library}\nkeep lib\{name}?",
    )
    write_file("local", "keep libfoo1 libbar*\n")
    write_earlier("program foo\nversion 2\nruntime foo", [
      ("foo", ["/usr/bin/foo"]),
      ("foo-tools", ["/usr/bin/foo-tool"]),
      ("libfoo1", ["/usr/lib/libfoo.so.1"]),
      ("libfoo2", ["/usr/lib/libfoo.so.2"]),
    ])
    older: [(Str, List<Str>)] = [
      ("foo", ["/usr/bin/foo"]),
      ("libbar3", ["/usr/lib/libbar.so.3"]),
      ("libfoo0", ["/usr/lib/libfoo.so.0"]),
      ("libfoo1", ["/usr/lib/libfoo.so.1"]),
      ("libfoo10", ["/usr/lib/libfoo.so.10"]),
    ]
    write_earlier("program foo\nversion 1\nruntime foo", older, folder: "older")
    expect upgrade_to("3", "--exceptions local --previous older") == printed([
      "package      files  bytes",
      "foo              2    950",
      "libfoo2          1    700",
      "(discarded)      0      0",
      "1 takeover declared",
      "libbar3 is kept",
      "libfoo0 is kept",
      "libfoo1 is kept",
    ])
    expect declarations("libfoo2") == []
    expect declarations("foo") == [
      "Takes-Over: foo-tools < 3",
      "  /usr/bin/foo-tool",
      "Obsoletes: foo-tools < 3",
      "Obsoletes: libfoo10 < 3",
    ]
  })
}

test "a package that this release folds isn't kept" {
  with_tool(() => {
    write_build(
      ["/usr/bin/foo 900", "/usr/share/foo.txt 30"],
      "documentation /usr/share/*.txt\nfold documentation 100\nkeep \{name}-*",
    )
    write_earlier("program foo\nversion 1\nruntime foo", [
      ("foo", ["/usr/bin/foo"]),
      ("foo-compat", ["/usr/lib/libfoo.so.0"]),
      ("foo-doc", ["/usr/share/foo-old.txt"]),
    ])
    expect upgrade_to("2") == printed([
      "package      files  bytes",
      "foo              2    930",
      "(discarded)      0      0",
      "foo-doc is folded into foo",
      "foo-compat is kept",
    ])
    expect declarations("foo") == ["Provides: foo-doc = 2", "Obsoletes: foo-doc < 2"]
  })
}

test "an earlier runtime package can be kept" {
  with_tool(() => {
    write_build(["/usr/lib/libfoo.so.2 700"], "name runtime lib\{name}2\nkeep lib*")
    write_earlier("program foo\nversion 1\nruntime libfoo1", [
      ("libfoo1", ["/usr/lib/libfoo.so.1"]),
    ])
    expect upgrade_to("2") == printed([
      "package      files  bytes",
      "libfoo2          1    700",
      "(discarded)      0      0",
      "libfoo1 is kept",
    ])
    expect declarations("libfoo2") == []
  })
}

test "a name that keeps nothing is harmless, even if it matches another program's package" {
  with_tool(() => {
    write_build(["/usr/bin/foo 900"], "require-external runtime libfoo1")
    write_file("local", "keep libfoo1 libnone*\n")
    write_earlier("program foo\nversion 1\nruntime foo", [
      ("foo", ["/usr/bin/foo"]),
      ("libfoo1", ["/usr/lib/libfoo.so.1"]),
    ])
    expect upgrade_to("2", "--exceptions local") == printed([
      "package      files  bytes",
      "foo              1    900",
      "(discarded)      0      0",
    ])
    expect declarations("foo") == ["Requires: libfoo1", "  by policy"]
  })
}

test "an old library stays beside the new one in a directory of their own" {
  with_tool(() => {
    write_build(["/usr/lib/foo/libfoo.so.2 700"], "keep libfoo1")
    write_earlier("program foo\nversion 1", [
      ("libfoo1", ["/usr/lib/foo/", "/usr/lib/foo/libfoo.so.1"]),
    ])
    expect upgrade_to("2") == printed([
      "package      files  bytes",
      "foo              1    700",
      "(discarded)      0      0",
      "libfoo1 is kept",
    ])
    expect declarations("foo") == []
    expect read_file("out/foo.manifest")
      == listing_of(["/usr/lib/foo/", "/usr/lib/foo/libfoo.so.2 700"])
  })
}

test "a file that's taken from a kept package is still declared, with a warning" {
  with_tool(() => {
    write_build(["/usr/lib/foo.conf 40"], "keep libfoo1\nformerly bar\nsystem-link /lib /usr/lib")
    (program, earlier) = each(("foo", "libfoo1 < 2"), ("bar", "libfoo1"))
    held: List<Str> = ["/usr/lib/libfoo.so.1", each("/usr/lib/foo.conf", "/lib/foo.conf")]
    write_earlier("program {program}\nversion 1", [("libfoo1", held)])
    summary = printed([
      "package      files  bytes",
      "foo              1     40",
      "(discarded)      0      0",
      "1 takeover declared",
      "libfoo1 is kept",
    ])
    warning = "libfoo1 can't stay installed beside foo, which takes over paths from it"
    expect upgrade_to("2") == CommandResult { ..summary, stderr: "splitpkg: warning: {warning}\n" }
    expect declarations("foo") == ["Takes-Over: {earlier}", "  /usr/lib/foo.conf"]
  })
}
