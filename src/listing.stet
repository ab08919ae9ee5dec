// The line format that a build's listing and a package's manifest share. Its fields are separated
// by tabs, and are what `find -printf '%y\t%m\t%s\t/%P\t%l\n'` prints.
import ./lines { BadInput, BadLine }
import ./paths { is_absolute, is_canonical }

pub type Mode = Int where 0 <= it <= 0o7777
pub type ByteCount = Int where it >= 0
pub type Content = directory | file(ByteCount) | link(Text)
pub data Entry { path: Text, mode: Mode, content: Content }

// A directory takes no room, since its listed size depends on the builder's disk.
pub fn Entry.size(self) -> ByteCount {
  match @content {
    :directory => 0
    :file(size) => size
    :link(target) => target.size
  }
}

pub fn Entry.line(self) -> Text {
  fields = "{@mode.to_radix(8, 3)}\t{@size()}\t{@path}"
  match @content {
    :directory => "d\t{fields}\n"
    :file(_) => "f\t{fields}\n"
    :link(target) => "l\t{fields}\t{target}\n"
  }
}

pub spec fn has_distinct_paths(entries: [Entry]) -> Bool {
  every second in 0..entries.size {
    every first in 0..second { entries[first].path != entries[second].path }
  }
}

fn parse_entry(line: Str) -> Entry {
  claim if succeeds { is_absolute(result.path) }

  fields = line.split('\t').list()
  if not 4 <= fields.size <= 5 {
    fail BadLine("expected a kind, a mode, a size, a path and a link's target, separated by tabs")
  }

  path = fields[3]
  target = fields.get(4) else ""
  mode = parse_mode(fields[1]) else fail BadLine("a mode is an octal number up to 7777")
  size = lines.parse_count(fields[2]) else fail BadLine("a size is a number of bytes")
  if not is_canonical(path) {
    fail BadLine("a path begins with a slash, and has no empty, . or .. parts")
  }

  content: Content = match fields[0] {
    "d" | "f" if not target.is_empty() => fail BadLine("only a link has a target")
    "l" if target.is_empty() => fail BadLine("a link needs a target")
    // find gives a target's length as the size, which is all that shows that a newline cut it.
    "l" if target.size < size =>
      fail BadLine("the target is shorter than the link's size, so it may have a newline in it")
    "d" => :directory
    "f" => :file(size)
    "l" => :link(target)
    else => fail BadLine("the kind is f for a file, d for a directory or l for a link")
  }

  Entry { path, mode, content }
}

fn parse_mode(digits: Str) -> Mode? { Mode.of(try digits.parse_digits(8)) }

// `file` is the name to use in messages.
pub fn parse(file: Str, contents: [u8]) -> List<Entry> {
  claim if succeeds {
    has_distinct_paths(result) and every entry in result { is_absolute(entry.path) }
  }

  var entries = List<Entry>(), seen = Set<Text>()
  lines.for_each(file, contents, (_, line) => {
    invariant every entry in entries { is_absolute(entry.path) and seen.has(entry.path) }

    if line.is_blank() {
      // This is all that's left of a line that was cut in two. Skipping it would rename the file.
      if line.has('\t') {
        fail BadLine("the line is only a tab, so a name may end with a newline")
      }

      return
    }

    entry = parse_entry(line)
    if not seen.add(entry.path) { fail BadLine("{entry.path} is listed twice") }
    entries.push(entry)
  })

  // Part of a path is still a path, so only the newline shows that a line is whole.
  if not contents.is_empty() and not contents.ends_with("\n") {
    fail BadInput {
      message: "{file}: the last line has no newline, so the file may have been cut short",
    }
  }

  entries
}
