// Short ways to write a test's inputs.
import ./listing
import ./policy { Policy, PolicyReader }
import ./tree { Tree }

// "/a/" is a directory, "/a -> b" a link, "/a 20" a file of 20 bytes, and "/a" one of 100.
pub fn listing_of(entries: [Str]) -> Text {
  entries
    .map(entry => {
      if entry.cut_text(" -> ") is (path, some(target)) { return "l\t777\t0\t{path}\t{target}\n" }
      if entry == "/" { return "d\t755\t0\t/\n" }
      if entry.strip_suffix("/") is some(path) { return "d\t755\t0\t{path}\n" }
      (path, size) = entry.cut_last(' ')
      "f\t644\t{size else "100"}\t{path}\n"
    })
    .join("")
}

pub fn tree_of(entries: [Str]) -> Tree { Tree("list", listing.parse("list", listing_of(entries))) }

pub fn policy_of(statements: [Str], exceptions: [Str] = []) -> Policy {
  var reader = PolicyReader("foo")
  reader.read(:policy, "policy", statements.join("\n"))
  reader.read(:exceptions, "exceptions", exceptions.join("\n"))
  reader.finish()
}
