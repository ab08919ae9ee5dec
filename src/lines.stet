// What the readers of the input files have in common.

// An input that can't be used. The message names the file.
pub data BadInput { message: Text }

// A mistake in one line, before `for_each` has added where it is.
pub data BadLine { message: Text }

pub fn BadLine.new(take message: Text) -> BadLine { BadLine { message } }

// Calls `handle` with the number and the text of each line that isn't empty.
pub fn for_each(file: Str, contents: [u8], handle: fn(Int, Str) fails BadLine) {
  var number = 0
  for bytes in contents.split('\n') {
    number += 1
    {
      line = decode(bytes)
      if not line.is_empty() { handle(number, line) }
    } catch e {
      fail BadInput { message: "{file}:{number}: {e.message}" }
    }
  }
}

// A carriage return is refused along with the other control characters, since dropping one from the
// end of a line could rename a file.
fn decode(bytes: [u8]) -> Str {
  if bytes.any(byte => (byte < ' ' and byte != '\t') or byte == 0x7f) {
    fail BadLine("the line has a control character, such as a carriage return")
  }

  bytes.utf8() else fail BadLine("the line isn't UTF-8")
}

pub fn parse_count(digits: Str) -> Int? {
  claim if result is some(count) { count >= 0 }

  Int.of(try digits.to_u64())
}
