// Which packages an upgrade installs in place of one that's gone.
import server/scenarios
import ../main { declarations, printed, upgrade_to, with_tool, write_build, write_earlier }

with scenarios

const program_and_header = printed([
  "package      files  bytes",
  "foo              1    900",
  "foo-dev          1     40",
  "(discarded)      0      0",
  "1 takeover declared",
])

test "an upgrade keeps the program, even if only a header of its old package survives" {
  with_tool(() => {
    write_build(["/usr/bin/foo 900", "/usr/include/foo.h 40"])
    write_earlier(each("program foo\nversion 1", "program foo\nversion 1\nruntime foo-bin"), [
      ("foo-bin", ["/usr/bin/foo1", "/usr/include/foo.h"]),
    ])
    expect upgrade_to("2") == program_and_header
    expect declarations("foo") == ["Obsoletes: foo-bin < 2"]
    expect declarations("foo-dev")
      == ["Takes-Over: foo-bin < 2", "  /usr/include/foo.h", "Obsoletes: foo-bin < 2"]
  })
}

test "a package that wasn't the runtime package is obsoleted only by its heirs" {
  with_tool(() => {
    write_build(["/usr/bin/foo 900", "/usr/include/foo.h 40"])
    write_earlier("program foo\nversion 1\nruntime foo-bin", [
      ("foo-bin", ["/usr/bin/foo1"]),
      ("foo-headers", ["/usr/include/foo.h"]),
    ])
    expect upgrade_to("2") == program_and_header
    expect declarations("foo") == ["Obsoletes: foo-bin < 2"]
    expect declarations("foo-dev")
      == ["Takes-Over: foo-headers < 2", "  /usr/include/foo.h", "Obsoletes: foo-headers < 2"]
  })
}

test "French doesn't replace German because of a directory" {
  with_tool(() => {
    write_build(
      ["/usr/bin/foo 900", "/usr/share/foo/fr/messages 70"],
      `language /usr/share/foo/{lang}/**`,
    )
    write_earlier(each("program foo\nversion 1", "program foo\nversion 1\nruntime foo"), [
      ("foo", ["/usr/bin/foo"]),
      ("foo-lang-de", ["/usr/share/foo/", "/usr/share/foo/de/", "/usr/share/foo/de/messages"]),
    ])
    expect upgrade_to("2") == printed([
      "package      files  bytes",
      "foo              1    900",
      "foo-lang-fr      1     70",
      "(discarded)      0      0",
      "1 takeover declared",
    ])
    expect declarations("foo") == ["Obsoletes: foo-lang-de < 2"]
    expect declarations("foo-lang-fr") == ["Takes-Over: foo-lang-de < 2", "  /usr/share/foo"]
  })
}

test "an old link at a base system's directory doesn't install every language" {
  with_tool(() => {
    locale = "/usr/share/locale"
    write_build(
      ["/usr/bin/foo 900", "{locale}/de/foo.mo 60", "{locale}/fr/foo.mo 70"],
      "system {locale}/**\nlanguage {locale}/\{lang}/**",
    )
    write_earlier("program foo\nversion 1\nruntime foo", [
      ("foo", ["/usr/bin/foo"]),
      ("foo-data", ["{locale} -> ../lib/locale"]),
    ])
    expect upgrade_to("2") == printed([
      "package      files  bytes",
      "foo              1    900",
      "foo-lang-de      1     60",
      "foo-lang-fr      1     70",
      "(discarded)      0      0",
      "2 takeovers declared",
    ])
    expect declarations("foo") == ["Obsoletes: foo-data < 2"]
    for translation in ["foo-lang-de", "foo-lang-fr"] {
      expect declarations(translation) == ["Takes-Over: foo-data < 2", "  {locale}"]
    }
  })
}
