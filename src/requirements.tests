import ./folding
import ./placement
import ./samples { policy_of, tree_of }

const rules = [
  "runtime /**",
  "development /**/*.so /**/*.h",
  "documentation /**/*.txt",
  "discard /**/*.la",
].join("\n")

// Each requirement, or else the problems.
fn required(entries: [Str], exceptions: [Str] = []) -> Text {
  tree = tree_of(entries)
  policy = policy_of([rules], exceptions)
  folded = folding.fold(tree.entries, placement.place(tree, policy).fates, policy)
  found = gather(tree, folded.fates, folded.holders, policy) catch e {
    return e.problems.join("\n")
  }

  found
    .map(((package, need), _) => match need {
      :sibling(other) => "{package.word()} needs {other.word()}"
      :external(name) => "{package.word()} needs {name}"
    })
    .join(", ")
}

expect required(["/a.so -> a.so.1", "/a.so.1"]) == "development needs runtime"
expect required(["/help -> a.txt", "/a.txt"]) == "runtime needs documentation"
expect required(["/a.so -> b.so", "/b.so", "/c"]) == ""
expect required(["/a.la -> gone"]) == ""

test "a link requires the owner of each link and directory on its way" {
  expect required(["/a.so -> m/b.so", "/m -> d", "/d/b.so"])
    == "development needs runtime, runtime needs development"
  expect required(["/help -> doc", "/doc/a.txt"]) == "runtime needs documentation"
}

test "packages that share a directory require its owner" {
  expect required(["/d/a.h", "/d/b.txt"])
    == "development needs runtime, documentation needs runtime"
  expect required(["/d/a.h", "/d/b.txt"], ["system /d"]) == ""
}

test "a parent is only required for a directory that it owns" {
  parent: [Str] = ["parent documentation development"]
  expect required(["/a.h", "/b.txt"], parent) == ""
  expect required(["/d/c", "/d/e/a.h", "/d/e/b.txt"], parent)
    == "development needs runtime, documentation needs development"
}

test "a policy can make a kind of package require the runtime package" {
  expect required(["/a.h", "/b.txt"], ["require-runtime development yes"])
    == "development needs runtime"
  expect required(["/a.h"], ["require-runtime development no"]) == ""
}

test "a declared requirement is only written between two holders that exist and differ" {
  declared: [Str] = ["require development documentation development"]
  expect required(["/a.h", "/b.txt"], declared) == "development needs documentation"
  expect required([each("/a.h", "/b.txt")], declared) == ""
  expect required(["/a.h", "/b.txt"], declared + ["fold development 999"])
    == "runtime needs documentation"
  expect required(["/a.h", "/b.txt"], declared + ["fold documentation 999"])
    == "development needs runtime"
  expect required(
    ["/a.h", "/b.txt"],
    declared + ["fold documentation 999", "parent documentation development"],
  ) == ""
}

test "the runtime package's requirements count even if it's empty" {
  expect required(["/a.h"], ["require runtime development"]) == "runtime needs development"
}

test "a link out of the build requires the package that the most specific rule names" {
  external: [Str] = ["external - /run/**", "external fonts /fonts/**", "external serif /fonts/s*"]
  expect required(["/a -> run/a", "/b -> fonts/serif"], external) == "runtime needs serif"
  expect required(["/a -> b.la", "/b.la"], ["external other /b.la"]) == "runtime needs other"
  expect required(["/a -> xy"], ["external x /x*", "external y /*y"])
    == "/a -> xy: equally specific rules disagree: exceptions:1 (/x*) and exceptions:2 (/*y)"
}

test "a wildcard in a system rule doesn't make a directory exist" {
  entries: [Str] = ["/man/1/a", "/man/1/b -> ../typo/../1/a"]
  expect required(entries, ["system {each("/man/**", "/man/*", "/*/typo")}"])
    == "/man/1/b -> ../typo/../1/a: it goes through /man/typo, which isn't installed"
  expect required(entries, ["system /man/typo/**"]) == ""
  expect required(["/man/1/a", "/man/1/b -> ../2/../1/a", "/man/2/"], ["system /man/**"]) == ""
}

test "a link through a system link requires the owner of the file that it really reaches" {
  target = each("/lib/a.so.1", "../../lib/a.so.1", "/lib/../lib/a.so.1")
  expect required(
    ["/usr/lib/a.so -> {target}", "/usr/lib/a.so.1"],
    ["system-link /lib /usr/lib", "external other /lib/**"],
  ) == "development needs runtime"
}

test "a system link requires nothing, and external rules see where it leads" {
  exceptions: [Str] = ["system-link /lib /usr/lib", "external a /lib/**", "external b /usr/lib/b"]
  expect required(["/a.so -> lib/a.so", "/usr/lib/a.so"], exceptions) == ""
  expect required(["/l -> lib/b"], exceptions) == "runtime needs b"
  expect required(["/l -> lib/c"], exceptions)
    == "/l -> lib/c: /usr/lib/c isn't in the build, and no external rule names its package"
}

test "every broken link is reported" {
  expect required(["/a -> gone", "/b -> c.la", "/c.la", "/d -> d", "/e -> f/", "/f", "/g -> x/.."])
    == """
      /a -> gone: /gone isn't in the build, and no external rule names its package
      /b -> c.la: /c.la is discarded, and no external rule names its package
      /d -> d: too many levels of symbolic links
      /e -> f/: /f isn't a directory
      /g -> x/..: it goes through /x, which isn't installed
      """
}
