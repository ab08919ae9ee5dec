// Upgrades from a release that had another program's name.
import server/scenarios { read_file, write_file }
import ../main {
  declarations, first_release, printed, refusal, upgrade_to, with_tool, write_build, write_earlier,
}

with scenarios

test "another program's release is refused, unless it's this one's former name" {
  with_tool(() => {
    expect first_release(program: "bar", out: "old").exit_code == 0
    expect upgrade_to("2.0") == refusal(
      2,
      "old can't be the previous release: it's a release of bar. "
        + "If that was renamed, add the exception: formerly bar",
    )
    write_file("local", "formerly bar\n")
    expect upgrade_to("2.0", "--exceptions local").exit_code == 0
    expect read_file("out/foo-dev.description") is some(description)
      and description.ends_with("Obsoletes: bar-dev\n")
  })
}

test "a renamed program replaces its old self, even if that had a higher version" {
  with_tool(() => {
    write_build(["/usr/bin/tool 900"], "formerly bar")
    write_earlier("program bar\nversion 5", [("bar", ["/usr/bin/tool"])])
    expect upgrade_to("1") == printed([
      "package      files  bytes",
      "foo              1    900",
      "(discarded)      0      0",
      "1 takeover declared",
    ])
    expect declarations("foo") == ["Takes-Over: bar", "  /usr/bin/tool", "Obsoletes: bar"]
  })
}

test "a package that keeps its name through a rename keeps its version too" {
  with_tool(() => {
    write_build(["/usr/bin/tool", "/usr/include/a.h"], "formerly bar\nname runtime tool")
    write_earlier("program bar\nversion 5", [("tool", ["/usr/bin/tool", "/usr/include/a.h"])])
    expect upgrade_to("6").exit_code == 0
    expect declarations("foo-dev") == ["Takes-Over: tool < 6", "  /usr/include/a.h"]
  })
}

test "after a rename, users keep their headers and translations" {
  with_tool(() => {
    write_build(
      [
        "/usr/bin/foo 900",
        "/usr/include/foo.h 80",
        "/usr/share/doc/foo/README 30",
        "/usr/share/locale/de/LC_MESSAGES/foo.mo 200",
      ],
      """
        system /usr/share/doc /usr/share/locale/**
        documentation /usr/share/doc/**
        language /usr/share/locale/\{lang}/**
        fold documentation 100
        """,
    )
    write_file("local", "formerly bar\n")
    write_earlier("program bar\nversion 1\nruntime bar", [
      ("bar", ["/usr/bin/bar"]),
      ("bar-dev", ["/usr/include/bar.h"]),
      ("bar-doc", ["/usr/share/doc/bar/", "/usr/share/doc/bar/README"]),
      ("bar-lang-de", ["/usr/share/locale/de/LC_MESSAGES/bar.mo"]),
      ("bar-lang-fr", ["/usr/share/locale/fr/LC_MESSAGES/bar.mo"]),
    ])
    expect upgrade_to("2", "--exceptions local") == printed([
      "package      files  bytes",
      "foo              2    930",
      "foo-dev          1     80",
      "foo-lang-de      1    200",
      "(discarded)      0      0",
      "foo-doc is folded into foo",
    ])
    expect declarations("foo-dev") == ["Obsoletes: bar-dev"]
    expect declarations("foo-lang-de") == ["Obsoletes: bar-lang-de"]
    expect declarations("foo")
      == ["Provides: foo-doc = 2", "Obsoletes: bar", "Obsoletes: bar-doc", "Obsoletes: bar-lang-fr"]
  })
}

test "a rename is followed wherever the policy has the mark, but not where it spells the name out" {
  with_tool(() => {
    (label, setting, earlier, heir) = each(
      ("libs", `name extra:libs lib{name}`, "libbar", "libfoo"),
      ("libs", "name extra:libs libfoo", "libbar", "foo"),
      (`lib{name}`, "", "bar-libbar", "foo-libfoo"),
      ("libfoo", "", "bar-libfoo", "foo-libfoo"),
    )
    write_build(["/usr/lib/a"], "extra:{label} /usr/lib/a\nextra {label}\n{setting}\nformerly bar")
    write_earlier("program bar\nversion 1\nruntime bar", [("bar", []), (earlier, ["/usr/lib/b"])])
    expect upgrade_to("2").exit_code == 0
    expect declarations(heir).has("Obsoletes: {earlier}")
  })
}

test "an extra package succeeds an earlier one only if its name has the mark" {
  with_tool(() => {
    write_build(["/usr/bin/foo 900", "/usr/lib/libfoo.so.1 700", "/usr/share/foo.dat 50"], """
      extra libs data
      extra:libs /usr/lib/*.so.*
      extra:data /usr/share/*.dat
      name extra:libs lib\{name}1
      name extra:data foo-data
      """)
    write_file("local", "formerly bar\n")
    write_earlier("program bar\nversion 7\nruntime bar", [
      ("bar", ["/usr/bin/bar"]),
      ("bar-data", ["/usr/share/bar.dat"]),
      ("libbar1", ["/usr/lib/libbar.so.1"]),
    ])
    expect upgrade_to("2", "--exceptions local") == printed([
      "package      files  bytes",
      "foo              1    900",
      "foo-data         1     50",
      "libfoo1          1    700",
      "(discarded)      0      0",
    ])
    expect declarations("libfoo1") == ["Obsoletes: libbar1"]
    expect declarations("foo") == ["Obsoletes: bar", "Obsoletes: bar-data"]
    expect declarations("foo-data") == []
  })
}
