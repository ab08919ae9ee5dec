// Which package each file goes to, and what stops the build instead.
import server/scenarios { CommandResult, read_file, write_file }
import ../main { first_release, printed, refusal, with_tool, write_build }
import ../samples { listing_of }

with scenarios

test "a build is split into a folder of manifests" {
  with_tool(() => {
    expect first_release() == CommandResult {
      stdout: """
        package      files  bytes
        foo              1    900
        foo-dev          1     30
        foo-lang-de      1     20
        (discarded)      1      5

        """,
    }

    expect read_file("out/index")
      == "program foo\nversion 1.0\nruntime foo\npackage foo\npackage foo-dev\npackage foo-lang-de\n"
    expect read_file("out/foo.manifest") == "f\t644\t900\t/usr/lib/libfoo.so.1\n"
    expect read_file("out/foo-lang-de.manifest")
      == "d\t755\t0\t/usr/share/foo\nf\t644\t20\t/usr/share/foo/de.mo\n"
    expect read_file("out/discarded") == "/usr/lib/libfoo.la\tpolicy:5 (/**/*.la)\n"
    expect read_file("out/system-directories")
      == listing_of(["/", "/usr/", "/usr/include/", "/usr/lib/", "/usr/share/"])
    expect read_file("out/foo-dev.description") == """
      Package: foo-dev
      Version: 1.0
      Program: foo
      Summary: Development files for foo
      Installed-Size: 30

      """
  })
}

test "rules that disagree stop the build, and nothing is written" {
  with_tool(() => {
    write_file("local", "runtime /**/f*\ndiscard /**/*h\n")
    expect first_release("--exceptions local") == refusal(
      1,
      "/usr/include/foo.h: equally specific rules disagree: "
        + "local:1 (/**/f*) says runtime, but local:2 (/**/*h) says discard",
    )
    expect read_file("out/index") is none
  })
}

test "one policy discards every program's INSTALL, however long its name is" {
  with_tool(() => {
    program = each("zlib", "openssl", "fontconfig")
    doc = "/usr/share/doc/{program}"
    write_build(
      [
        "/usr/bin/fc-list 900",
        "{doc}/COPYING 40",
        "{doc}/COPYING.old 5",
        "{doc}/INSTALL 70",
        "{doc}/README 300",
      ],
      """
        system /usr/share/doc
        documentation /usr/share/doc/\{name}/**
        discard /usr/share/doc/*/INSTALL /usr/share/doc/*/COPYING*
        runtime /usr/share/doc/\{name}/COPYING
        """,
    )
    ran = first_release(program: program)
    expect ran.exit_code == 0 and ran.stderr == ""
    expect ran.stdout.lines()[1..].map(row => row.words().list().join(" "))
      == ["{program} 2 940", "{program}-doc 1 300", "(discarded) 2 75"]
  })
}

test "a whole path is as specific with the program's name spelled out as without" {
  with_tool(() => {
    write_build(["/usr/bin/openssl 900"])
    write_file("local", "runtime /usr/bin/\{name}\ndevelopment /usr/bin/openssl\n")
    expect first_release("--exceptions local", program: "openssl") == refusal(
      1,
      "/usr/bin/openssl: equally specific rules disagree: "
        + "local:1 (/usr/bin/openssl) says runtime, but local:2 (/usr/bin/openssl) says development",
    )
  })
}

test "rules that are alike up to a wildcard are told apart by the names after it" {
  with_tool(() => {
    top = "/usr/share/texmf-dist"
    write_build(
      [
        "{top}/tex/latex/pkg1/a.sty 1",
        "{top}/doc/latex/pkg1/pkg2/b.pdf 20",
        "{top}/doc/latex/pkg1/pkg22/c.pdf 300",
        "{top}/tex/pkg2/d.sty 4000",
        "{top}/tex/pkg1/e.sty 50000",
        "{top}/doc/latex/pkg1/build.log 7",
      ],
      """
        system {top}
        extra pkg1 pkg2 pkg22
        extra:pkg1 {top}/*/*/pkg1/**
        extra:pkg2 {top}/*/pkg2/**
        extra:pkg22 {top}/**/pkg22/**
        discard {top}/**/build.*
        """,
    )
    expect first_release(program: "tex") == printed([
      "package      files  bytes",
      "tex              1  50000",
      "tex-pkg1         2     21",
      "tex-pkg2         1   4000",
      "tex-pkg22        1    300",
      "(discarded)      1      7",
    ])
  })
}

test "a warning doesn't stop the build" {
  with_tool(() => {
    write_file("local", "discard /gone\n")
    ran = first_release("--exceptions local")
    expect ran.exit_code == 0
      and ran.stderr == "splitpkg: warning: local:1 (/gone) places nothing\n"
  })
}

test "a link can't replace a directory of the base system" {
  with_tool(() => {
    write_build(["/usr/man/foo.1 30", "/usr/share/man -> ../man"], "system /usr/share/man/**")
    expect first_release() == refusal(1, "/usr/share/man: the base system has a directory here")
    expect read_file("out/index") is none
  })
}

test "nothing is packaged at or below a system link, but it can be discarded" {
  with_tool(() => {
    write_build(["/lib/libfoo.so.1 900", "/lib64/a"], "system-link /lib /usr/lib")
    expect first_release() == CommandResult {
      exit_code: 1,
      stderr: """
        splitpkg: /lib: the base system has a link here
        splitpkg: /lib/libfoo.so.1: the base system has a link at /lib

        """,
    }

    write_file("local", "discard /lib/**\n")
    expect first_release("--exceptions local").exit_code == 0
    expect read_file("out/foo.manifest") == listing_of(["/lib64/", "/lib64/a"])
  })
}

test "two spellings of a locale share a package, whose name and summary can be set" {
  with_tool(() => {
    write_build(
      [
        "/usr/bin/foo 900",
        "/usr/share/locale/pt_BR/foo.mo 60",
        "/usr/share/locale/pt-BR/foo.mo 7",
        "/usr/share/locale/sr@latin/foo.mo 80",
        "/usr/share/locale/locale.alias 5",
        "/usr/share/LIESMICH 30",
      ],
      """
        system /usr/share/locale/**
        language /usr/share/locale/\{lang}/**
        name language \{name}-l10n-\{lang}
        describe language Words
        """,
    )
    summary = `describe language {name} \#2 in {lang} # not this`
    write_file("local", "language:de /usr/share/LIESMICH\n{summary}\n")
    expect first_release("--exceptions local") == printed([
      "package            files  bytes",
      "foo                    2    905",
      "foo-l10n-de            1     30",
      "foo-l10n-pt-br         2     67",
      "foo-l10n-sr-latin      1     80",
      "(discarded)            0      0",
    ])
    expect read_file("out/foo-l10n-de.description") is some(description)
      and description.contains("\nSummary: foo #2 in de\n")
  })
}

test "a rule can name a file with braces, a space or an accent, and a warning fills in the name" {
  with_tool(() => {
    write_build(
      [
        "/usr/bin/foo 900",
        `/usr/share/t/{name} 1`,
        "/usr/share/t/foo 20",
        "/usr/share/t/read me 300",
        "/usr/share/t/é.h 4000",
        "/usr/share/t/ab.h 50000",
      ],
      "development /usr/share/t/?.h",
    )
    exceptions = [
      `discard /usr/share/t/\{name}`,
      `documentation /usr/share/t/read\ me`,
      `discard /usr/share/{name}/old`,
    ]
    write_file("local", exceptions.join("\n"))
    summary = printed([
      "package      files  bytes",
      "foo              3  50920",
      "foo-dev          1   4000",
      "foo-doc          1    300",
      "(discarded)      1      1",
    ])
    warning = "splitpkg: warning: local:3 (/usr/share/foo/old) places nothing\n"
    expect first_release("--exceptions local") == CommandResult { ..summary, stderr: warning }
  })
}
