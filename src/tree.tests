import ./listing

fn tree_of(text: Str) -> Tree { Tree("list", listing.parse("list", text)) }

test "entries are sorted, and missing directories are added" {
  tree = tree_of("f\t644\t1\t/a/b/c\nf\t644\t1\t/a-z\nd\t700\t0\t/a\n")
  expect tree.entries.map(entry => "{entry.path} {entry.mode.to_radix(8, 3)}").join(", ")
    == "/ 755, /a 700, /a-z 644, /a/b 755, /a/b/c 644"
  expect tree.parents == [0, 0, 0, 1, 3]
  expect tree.find("/a/b") == 3 and tree.find("/b") is none
}

expect tree_of(each("", "d\t755\t0\t/\n")) fails BadInput { message: "list: nothing is listed" }

expect tree_of("l\t777\t1\t/a\tb\nf\t644\t1\t/a/b/c\n") fails BadInput {
  message: "list: /a/b is inside /a, which isn't a directory",
}
