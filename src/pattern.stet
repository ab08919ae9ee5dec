// The path patterns that rules are written with.
import glob
import ./lines { BadLine }
import ./locale
import ./marks { language_mark, name_mark, split_at_mark, with_name }
import ./ranking { Specificity }

part proofs/pattern

// What a pattern has between two slashes.
type Part = literal(Text) | wildcard(Text) | language(before: Text, after: Text) | any_depth

pub type Pattern { parts: List<Part>, pub readonly specificity: Specificity }
  claim @specificity.is_whole_path == every part in @parts { part is :literal(_) }
  // Whole paths are equally specific, whether or not they're written with `{name}`.
  claim if @specificity.is_whole_path { @specificity.literal_characters == 0 }

// `language` is the name that `{lang}` stood for, if the pattern has it.
pub data Match { language: Text? }

// Returns the text without its backslashes and wildcards, and whether it had any wildcards.
fn spelled_out(written: Str) -> (Text, Bool) {
  var text = "", has_wildcard = false, is_escaped = false
  for c in written.chars {
    if is_escaped {
      text.push_char(c)
      is_escaped = false
      continue
    }

    match c {
      '\\' => is_escaped = true
      '*' | '?' => has_wildcard = true
      '[' | '{' => fail BadLine("patterns have no sets or groups, so put a backslash before {c}")
      else => text.push_char(c)
    }
  }

  if is_escaped {
    fail BadLine("a name in a pattern can't end with a backslash")
  }

  (text, has_wildcard)
}

fn parse_part(written: Str, program: Str) -> Part {
  if written is "" | "." | ".." { fail BadLine("a pattern has no empty, . or .. parts") }
  if written == "**" { return :any_depth }
  if split_at_mark(written, "**").size > 1 { fail BadLine("** has to stand alone between slashes") }

  if split_at_mark(written, language_mark) is [start, end] {
    (before, is_wild_before) = spelled_out(with_name(start, program))
    (after, is_wild_after) = spelled_out(with_name(end, program))
    if is_wild_before or is_wild_after {
      fail BadLine("{language_mark} can't share a name with * or ?")
    }

    return :language(before, after)
  }

  named = with_name(written, program)
  (text, has_wildcard) = spelled_out(named)
  if has_wildcard { :wildcard(named) } else { :literal(text) }
}

// Slashes don't count. `{lang}` counts as one character, so that it's more specific than `*` and
// less specific than `de`. So does `{name}`, so that a policy ranks alike for every program.
fn specificity_of(written: Str, parts: [Part]) -> Specificity {
  if parts.all(part => part is :literal(_)) {
    return Specificity { is_whole_path: true, literal_characters: 0 }
  }

  pieces = split_at_mark(written, name_mark).flat_map(piece => split_at_mark(piece, language_mark))
  mark_count = pieces.size - 1
  characters = spelled_out(pieces.join("")).0.char_count() - written.count("/")
  Specificity { is_whole_path: false, literal_characters: characters + mark_count }
}

// Reads a pattern in which `{name}` stands for `program`.
pub fn Pattern.parse(written: Str, program: Str) -> Pattern {
  below_root = written.strip_prefix("/") else fail BadLine("a pattern begins with a slash")
  if split_at_mark(written, language_mark).size > 2 {
    fail BadLine("a pattern has only one {language_mark}")
  }

  parts = below_root.split('/').map(name => parse_part(name, program))

  // This leaves only one name in a path that could be the language.
  if parts.find_where(part => part is :language(_, _)) is some(at)
      and parts[..at].has(:any_depth)
      and parts[at..].has(:any_depth) {
    fail BadLine("{language_mark} can't have ** on both sides")
  }

  specificity = specificity_of(written, parts)
  Pattern { parts, specificity }
}

pub fn Pattern.has_language(self) -> Bool { @parts.any(part => part is :language(_, _)) }

// The path that has these names. The root is "".
pub spec fn path_of(names: [Str]) -> [u8] { names.flat_map(name => "/".bytes + name.bytes) }

spec fn fixed_depth(parts: [Part]) -> Int {
  parts.find_where(part => part is not :literal(_)) else parts.size
}

spec fn spelling(parts: [Part]) -> [u8] {
  parts.flat_map(part => if part is :literal(name) { "/".bytes + name.bytes } else { [] })
}

pub spec fn Pattern.depth(self) -> Int { fixed_depth(@parts) }
pub spec fn Pattern.start(self) -> [u8] { spelling(@parts[..@depth()]) }

// The longest path that every match is at or below. The root is "".
pub fn Pattern.fixed_start(self) -> Text {
  claim result == @start()

  var start = ""
  for at, part in @parts {
    invariant at <= @depth() and start == spelling(@parts[..at])

    :literal(name) = part else break
    start.add("/{name}")
  }

  start
}

// The names that are spelled out after the fixed start.
pub fn Pattern.later_names(self) -> List<Text> {
  claim every name in result { @spells(name) }

  first = @parts.find_where(part => part is not :literal(_)) else return []
  @parts[first..].filter_map(part => if part is :literal(name) { copy name } else { none })
}

pub spec fn Pattern.spells(self, name: Text) -> Bool { @parts.has(:literal(name)) }

fn language_in(name: Str, before: Str, after: Str) -> Str? {
  language = try (try name.strip_prefix(before)).strip_suffix(after)
  if locale.is_locale(language) { language } else { none }
}

fn Part.fits(self, name: Str) -> Bool {
  match self {
    :literal(text) => name == text
    :wildcard(written) => glob.matches_wildcard(written, name)
    :language(before, after) => language_in(name, before, after) is not none
    :any_depth => true
  }
}

// Whether the parts from `part_at` on match the names from `name_at` on, however `**` divides them.
spec fn can_fit(parts: [Part], names: [Str], part_at: Int, name_at: Int) -> Bool {
  decreases max(parts.size - part_at, 0) + max(names.size - name_at, 0)

  part = parts.get(part_at) else return name_at == names.size
  if part is :any_depth and can_fit(parts, names, part_at + 1, name_at) { return true }
  name = names.get(name_at) else return false
  if part is :any_depth { return can_fit(parts, names, part_at, name_at + 1) }
  part.fits(name) and can_fit(parts, names, part_at + 1, name_at + 1)
}

pub spec fn Pattern.matches(self, names: [Str]) -> Bool { can_fit(@parts, names, 0, 0) }

// Only the latest `**` is ever retried, which keeps the work within parts times names.
fn all_fit(parts: [Part], names: [Str]) -> Bool {
  claim result == can_fit(parts, names, 0, 0)

  var part_at = 0, name_at = 0, retry: (Int, Int)? = none
  while name_at < names.size {
    invariant 0 <= part_at <= parts.size and 0 <= name_at <= names.size
    invariant if retry is some((part, name)) {
      1 <= part <= part_at
        and name >= 1
        and name_at == name - 1 + part_at - part
        and parts[part - 1] is :any_depth
        and every at in part..part_at { parts[at] is not :any_depth }
    }

    invariant can_fit(parts, names, 0, 0)
      == (can_fit(parts, names, part_at, name_at)
        or retry is some((part, name)) and can_fit(parts, names, part - 1, name))

    if part_at < parts.size and parts[part_at] is :any_depth {
      proof if retry is some((part, name)) {
        retry_gains_nothing(parts, names, part, name, part_at, name_at)
      }

      part_at += 1
      retry = (part_at, name_at + 1)
    } else if part_at < parts.size and parts[part_at].fits(names[name_at]) {
      part_at += 1
      name_at += 1
    } else {
      (retry_part, retry_name) = retry else return false
      part_at = retry_part
      name_at = retry_name
      retry = (retry_part, retry_name + 1)
    }
  }

  proof if retry is some((part, name)) {
    retry_gains_nothing(parts, names, part, name, part_at, name_at)
  }

  proof fits_nothing(parts, names, part_at)
  parts[part_at..].all(part => part is :any_depth)
}

// `names` are the names in a path, from the root down.
pub fn Pattern.find(self, names: [Str]) -> Match? {
  claim (result is not none) == @matches(names)

  if not all_fit(@parts, names) { return none }

  for at, part in @parts {
    :language(before, after) = part else continue
    position = if @parts[..at].has(:any_depth) { names.size - (@parts.size - at) } else { at }
    language = language_in(names[position], before, after) else panic("this name has matched")
    return Match { language }
  }

  Match { language: none }
}
