// Earlier packages that another program now ships.
import server/scenarios { write_file }
import ../main { declarations, printed, upgrade_to, with_tool, write_build, write_earlier }

with scenarios

test "a package that another program now ships is left installed" {
  with_tool(() => {
    write_build(["/usr/bin/foo 900"], "external foo-doc /usr/share/foo/**")
    write_earlier("program foo\nversion 1", [
      ("foo", ["/usr/bin/foo"]),
      ("foo-doc", ["/usr/share/foo/", "/usr/share/foo/manual"]),
    ])
    expect upgrade_to("2") == printed([
      "package      files  bytes",
      "foo              1    900",
      "(discarded)      0      0",
    ])
    expect declarations("foo") == []
  })
}

test "what's taken from a package that another program now ships is still declared" {
  with_tool(() => {
    write_build(["/usr/bin/foo"], "formerly bar\nexternal data /usr/share/data/**")
    write_earlier("program {each("foo", "bar")}\nversion 1", [("data", ["/usr/bin/foo"])])
    expect upgrade_to("2").exit_code == 0
    expect declarations("foo") == ["Takes-Over: data < 2", "  /usr/bin/foo"]
  })
}

test "a package that's required from another program isn't forced out for a directory" {
  with_tool(() => {
    write_build(["/usr/bin/foo 900", "/usr/share/foo/default.ttf -> fonts/a.ttf"])
    write_file("local", "external foo-fonts /usr/share/foo/fonts/**\n")
    write_earlier("program foo\nversion 11\nruntime foo", [
      ("foo", ["/usr/bin/foo"]),
      ("foo-fonts", ["/usr/share/foo/", "/usr/share/foo/fonts/", "/usr/share/foo/fonts/a.ttf"]),
    ])
    expect upgrade_to("12", "--exceptions local") == printed([
      "package      files  bytes",
      "foo              2    911",
      "(discarded)      0      0",
    ])
    expect declarations("foo")
      == ["Requires: foo-fonts", "  for the link /usr/share/foo/default.ttf"]
  })
}

test "another program's package gives up a file, but not the directory that it's in" {
  with_tool(() => {
    write_build(["/usr/bin/foo 900", "/usr/share/foo/COPYING 40"])
    write_file("local", "require-external runtime foo-fonts\n")
    fonts: List<Str> = ["/usr/share/foo/fonts/", "/usr/share/foo/fonts/a.ttf"]
    write_earlier("program foo\nversion 11\nruntime foo", [
      ("foo", ["/usr/bin/foo"]),
      ("foo-fonts", fonts + ["/usr/share/foo/", "/usr/share/foo/COPYING"]),
    ])
    expect upgrade_to("12", "--exceptions local") == printed([
      "package      files  bytes",
      "foo              2    940",
      "(discarded)      0      0",
      "1 takeover declared",
    ])
    expect declarations("foo") == [
      "Requires: foo-fonts",
      "  by policy",
      "Takes-Over: foo-fonts < 12",
      "  /usr/share/foo/COPYING",
    ]
  })
}

test "a package that's shipped or folded gives up a directory, even if an external rule names it" {
  with_tool(() => {
    folding = each("", "fold development 999")
    write_build(["/usr/include/a.h", "/usr/share/foo/a"], "external foo-dev /opt/**\n{folding}")
    write_earlier("program foo\nversion 1\nruntime foo", [
      ("foo", []),
      ("foo-dev", ["/usr/share/foo/"]),
    ])
    expect upgrade_to("2").exit_code == 0
    expect declarations("foo").last_items(2) == ["Takes-Over: foo-dev < 2", "  /usr/share/foo"]
  })
}
