// Tiny packages, and what their holders take on.
import server/scenarios { CommandResult, read_file, write_file }
import ../main { declarations, first_release, printed, refusal, with_tool, write_build }

with scenarios

test "the runtime package provides what's folded into it" {
  with_tool(() => {
    write_file("local", "fold language 21\n")
    ran = first_release("--exceptions local")
    expect ran.stdout.ends_with("\nfoo-lang-de is folded into foo\n")
    expect read_file("out/foo-lang-de.manifest") is none
    expect read_file("out/foo.description") is some(description)
      and description.ends_with("Installed-Size: 920\nProvides: foo-lang-de = 1.0\n")
  })
}

test "tiny translations add up to a package that has no files of its own" {
  with_tool(() => {
    locale = "/usr/share/locale"
    write_build(
      [
        "/usr/bin/foo 900",
        "{locale}/de/foo.mo 60",
        "{locale}/fr/foo.mo 70",
        "{locale}/ja/foo.mo 500",
      ],
      """
        system {locale}/**
        language {locale}/\{lang}/**
        extra locales
        parent language extra:locales
        fold language 100
        fold extra:locales 100
        require-runtime language yes
        """,
    )
    expect first_release() == printed([
      "package      files  bytes",
      "foo              1    900",
      "foo-lang-ja      1    500",
      "foo-locales      2    130",
      "(discarded)      0      0",
      "foo-lang-de is folded into foo-locales",
      "foo-lang-fr is folded into foo-locales",
    ])
    expect declarations("foo") == []
    expect declarations("foo-lang-ja") == ["Requires: foo = 1.0", "  by policy"]
    expect declarations("foo-locales") == [
      "Requires: foo = 1.0",
      "  by policy",
      "Provides: foo-lang-de = 1.0",
      "Provides: foo-lang-fr = 1.0",
    ]
  })
}

// Splits a build whose static library, of this size, is a child of the development package.
fn split_with_static_library(size: Int) -> CommandResult {
  write_build(
    [
      "/usr/bin/foo 900",
      "/usr/include/foo.h 40",
      "/usr/lib/libfoo.a {size}",
      "/usr/share/doc/foo/manual 300",
    ],
    """
      documentation /usr/share/doc/**
      fold development 100
      fold extra:static 100
      parent extra:static development
      """,
  )
  write_file(
    "local",
    """
      extra:static /usr/lib/*.a
      require-external extra:static zlib-static
      require documentation extra:static
      extra static
      """,
  )
  first_release("--exceptions local")
}

test "a parent that a folded child lifts to its limit takes on the child's requirements" {
  with_tool(() => {
    expect split_with_static_library(60) == printed([
      "package      files  bytes",
      "foo              1    900",
      "foo-dev          2    100",
      "foo-doc          1    300",
      "(discarded)      0      0",
      "foo-static is folded into foo-dev",
    ])
    expect declarations("foo") == []
    expect declarations("foo-dev")
      == ["Requires: zlib-static", "  by policy", "Provides: foo-static = 1.0"]
    expect declarations("foo-doc") == ["Requires: foo-dev = 1.0", "  by policy"]
  })
}

test "requirements survive being folded twice" {
  with_tool(() => {
    expect split_with_static_library(59) == printed([
      "package      files  bytes",
      "foo              3    999",
      "foo-doc          1    300",
      "(discarded)      0      0",
      "foo-dev is folded into foo",
      "foo-static is folded into foo",
    ])
    expect declarations("foo") == [
      "Requires: zlib-static",
      "  by policy",
      "Provides: foo-dev = 1.0",
      "Provides: foo-static = 1.0",
    ]
    expect declarations("foo-doc") == ["Requires: foo = 1.0", "  by policy"]
  })
}

test "a folded package can't be required from another program" {
  with_tool(() => {
    write_build(
      ["/usr/bin/foo 900", "/usr/include/foo.h 40"],
      "fold development 100\nrequire-external runtime foo-dev",
    )
    expect first_release()
      == refusal(1, "require-external names foo-dev, which is a package of this build")
    expect read_file("out/index") is none
  })
}
