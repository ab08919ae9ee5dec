// The marks in a policy that stand for the program's name and for a language.

pub const language_mark = `{lang}`
pub const name_mark = `{name}`

// Splits the text at each `mark` that no backslash has made literal.
pub fn split_at_mark(written: Str, mark: Str) -> List<Str> {
  require not mark.is_empty()

  var pieces = List<Str>(), start = 0, at = 0
  while at < written.size {
    if written.bytes[at..].starts_with(mark) {
      pieces.push(written[start..at])
      at += mark.size
      start = at
    } else {
      at += if written[at] == '\\' { 2 } else { 1 }
    }
  }

  pieces.push(written[start..])
  pieces
}

// A policy's words are held as they're written, and this alone fills in `{name}`.
pub fn with_name(written: Str, program: Str) -> Text {
  split_at_mark(written, name_mark).join(program)
}
