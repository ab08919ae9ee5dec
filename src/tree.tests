import ./listing
import ./samples { listing_of, tree_of }

test "entries are sorted, and missing directories are added" {
  listed = listing.parse("list", listing_of(["/a/b/c", "/a-z"]) + "d\t700\t0\t/a\n")
  tree = Tree("list", listed)
  expect tree.entries.map(entry => "{entry.path} {entry.mode.to_radix(8, 3)}").join(", ")
    == "/ 755, /a 700, /a-z 644, /a/b 755, /a/b/c 644"
  expect tree.parents == [0, 0, 0, 1, 3]
  expect tree.find("/a/b") == 3 and tree.find("/b") is none
}

expect tree_of(each([], ["/"])) fails BadInput { message: "list: nothing is listed" }

expect tree_of(["/a -> b", "/a/b/c"]) fails BadInput {
  message: "list: /a/b is inside /a, which isn't a directory",
}
