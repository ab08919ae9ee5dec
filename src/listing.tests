import ./worlds { Few, World }

test "a listing from find is read, and written without the sizes of directories" {
  entries = parse("list", "d\t755\t4096\t/\t\n\nf\t4755\t12\t/a b\t\nl\t777\t3\t/é\ta b\n")
  expect entries.map(entry => entry.line()).join("")
    == "d\t755\t0\t/\nf\t4755\t12\t/a b\nl\t777\t3\t/é\ta b\n"
}

test "a line reads back as the entry that it was written from" (mode: Mode, size: ByteCount) {
  contents: List<Content> = [:directory, :file(size), :link("../x y/")]
  for content in contents {
    entry = Entry { path: "/usr/a ", mode, content }
    expect parse("list", entry.line()) == [entry]
  }
}

fn refusal(contents: [u8]) -> Text {
  _ = parse("list", contents) catch e { return e.message }
  "accepted"
}

expect refusal("f 644 1 /a").starts_with("list:1: expected a kind")
expect refusal("l\t777\t1\t/a\tb\tc").starts_with("list:1: expected a kind")
expect refusal("p\t644\t1\t/a").starts_with("list:1: the kind is")
expect refusal("f\t{each("", "8", "10000", "-1")}\t1\t/a").starts_with("list:1: a mode is")
expect refusal("f\t644\t{each("", "-1", "9223372036854775808")}\t/a").starts_with("list:1: a size")
expect refusal("f\t644\t1\t{each("", "a", "/a/", "//a", "/./a", "/a/..")}").contains("a path")
expect refusal("f\t644\t1\t/a\tb") == "list:1: only a link has a target"
expect refusal("l\t777\t1\t/a\t") == "list:1: a link needs a target"
expect refusal("f\t644\t1\t/a\n\nd\t755\t0\t/a") == "list:3: /a is listed twice"
expect refusal("f\t644\t1\t/a\r\n").starts_with("list:1: the line has a control character")
expect refusal([0xff]) == "list:1: the line isn't UTF-8"
expect refusal("f\t644\t1\t/a\n  \n") == "accepted"

// What find prints for a file whose name ends with a newline.
expect refusal("f\t644\t1\t/a\n{each("", " ")}\t\n").starts_with("list:2: the line is only a tab")

// What find prints for links whose targets have a newline.
test "a link's target can't be cut short, or add an entry" {
  expect refusal("l\t777\t2\t/l\ta\n\n").starts_with("list:1: the target is shorter")
  expect refusal("l\t777\t17\t/l\ta\nf\t4755\t1\t/ghost\n")
    .starts_with("list:1: the target is shorter")
}

// Wherever the text stops, no entry is read as anything but what was written.
test "a listing that's cut is refused, or has only whole entries" (world: World, size: u8) {
  text = world.listing()
  whole = parse("list", text)
  entries = parse("list", text.first_bytes(Int(size) % (text.size + 1))) catch _ { return }
  expect entries == whole.first_items(entries.size)
}

table Scrap | text: Str {
  letter    | "é"
  space     | " "
  tab       | "\t"
  newline   | "\n"
  line      | "f\t644\t1\t/b"
}

test "a link that find prints is read as it is, or else refused" (first: Scrap, rest: Few<Scrap>) {
  target = first.text + rest.map(scrap => scrap.text).join("")
  entries = parse("list", "l\t777\t{target.size}\t/a\t{target}\n") catch _ {
    expect target.has('\t') or target.has('\n')
    return
  }

  expect entries == [Entry { path: "/a", mode: 0o777, content: :link(target) }]
}
