// Reads a policy and its exceptions.
part of policy

import ./lines { BadInput, BadLine }
import ./packages { standard_kinds }
import ./paths
import ./rulebook { Rule }

pub type Source = policy | exceptions

// A policy that's being read, with what's only needed until both files have been.
pub type PolicyReader {
  draft: Policy,
  // Where each setting was made, by its source and its first two words.
  settings_made: Map<(Source, Text), Text> = Map(),
  // Where each label was first used, which may be before it's declared.
  labels_used: Map<Text, Text> = Map(),
  // Each parent that's set, and where.
  parents: Map<Kind, (Package, Text)> = Map(),
}

pub fn PolicyReader.new(take program: Name) -> PolicyReader {
  PolicyReader { draft: Policy { program } }
}

// One line of a policy, cut into words.
data Statement {
  keyword: Text,
  arguments: List<Text>,  // as they're written
  source: Source,
  place: Text,  // the line's file and its number
}

// Cuts a line at its spaces, and drops its comment. Backslashes are left for the patterns to read.
fn words_of(line: Str) -> List<Text> {
  var words = List<Text>(), word = "", is_escaped = false
  for c in line.chars {
    if c is ' ' | '\t' and not is_escaped {
      if not word.is_empty() { words.push(replace(edit word, "")) }
      continue
    }

    if c == '#' and word.is_empty() { break }
    word.push_char(c)
    is_escaped = c == '\\' and not is_escaped
  }

  if not word.is_empty() { words.push(word) }
  words
}

// Adds the statements in a file. Read the policy first, so that the exceptions' settings replace
// its own, and call `finish` after both. `file` is the name to use in messages.
pub fn PolicyReader.read(edit self, source: Source, file: Str, contents: [u8]) {
  lines.for_each(file, contents, (number, line) => {
    words = words_of(line)
    if words.is_empty() { return }
    keyword = @named(words[0])
    @apply(Statement { keyword, arguments: copy words[1..], source, place: "{file}:{number}" })
  })
}

// Settles what can only be judged once both files have been read.
pub fn PolicyReader.finish(take self) -> Policy {
  for label, place in @labels_used {
    if not @draft.labels.has(label) {
      fail BadInput { message: "{place}: no extra statement declares {label}" }
    }
  }

  parents = Map.of_pairs(@parents.map((kind, (parent, _)) => (copy kind, copy parent)))
  hierarchy = Hierarchy(parents) catch e {
    places = e.kinds.map(kind => copy @parents[kind].1)
    words = (e.kinds + [e.kinds[0]]).map(kind => kind.word())
    fail BadInput { message: "{places.join(", ")}: the parents form a loop: {words.join(" -> ")}" }
  }

  Policy { ..take @draft, hierarchy }
}

fn PolicyReader.apply(edit self, statement: Statement) {
  match statement.keyword {
    "extra" => @declare_labels(statement)
    "system" => @add_system_directories(statement)
    "system-link" => @add_system_link(statement)
    "external" => @add_externals(statement)
    "require" => @require_siblings(statement)
    "require-external" => @require_externals(statement)
    "keep" => @add_names_to_keep(statement)
    "formerly" => @add_former_name(statement)
    "name" => @set_name(statement)
    "describe" => @set_summary(statement)
    "parent" => @set_parent(statement)
    "fold" => @set_fold_limit(statement)
    "require-runtime" => @set_requires_runtime(statement)
    else => @add_placements(statement)
  }
}

// The statements that add up, from every line of both files.

fn PolicyReader.add_placements(edit self, statement: Statement) {
  target = @parse_target(statement.keyword, statement.place)
  for rule in @parse_rules(statement, statement.arguments, target) {
    if rule.answer is :matched_language and not rule.pattern.has_language() {
      fail BadLine(`put {lang} in the pattern, or name the language, as in language:de`)
    }

    if rule.is_exception { @draft.exceptions.push(rule.origin) }
    @draft.placements.add(rule)
  }
}

fn PolicyReader.declare_labels(edit self, statement: Statement) {
  if statement.arguments.is_empty() { fail BadLine("extra needs a label") }
  for written in statement.arguments {
    label = parse_label(@named(written))
    @draft.labels[label] = written
  }
}

fn PolicyReader.add_system_directories(edit self, statement: Statement) {
  for rule in @parse_rules(statement, statement.arguments, ()) {
    @draft.base.add_directory(rule.pattern.fixed_start())
    @draft.system_directories.add(rule)
  }
}

fn PolicyReader.add_system_link(edit self, statement: Statement) {
  [path, target] = statement.arguments else fail BadLine("system-link needs a path and a target")
  @draft.base.add_link(@parse_path(path), @parse_path(target))
}

fn PolicyReader.add_externals(edit self, statement: Statement) {
  [name, ..] =
    statement.arguments else fail BadLine("external needs a package's name and a pattern")
  supplier: Supplier = if name == "-" { :nobody } else { :package(parse_name(@named(name))) }
  for rule in @parse_rules(statement, statement.arguments[1..], supplier) {
    @draft.externals.add(rule)
  }
}

fn PolicyReader.require_siblings(edit self, statement: Statement) {
  [written, _, ..] = statement.arguments else fail BadLine("require needs two kinds of package")
  kind = @parse_kind(written, statement.place)
  for other in statement.arguments[1..] {
    package = @parse_package(other, statement.place)
    @draft.needs.get_or_insert(kind, []).push(:sibling(package))
  }
}

fn PolicyReader.require_externals(edit self, statement: Statement) {
  [written, _, ..] = statement.arguments
    else fail BadLine("require-external needs a kind of package and a package's name")
  kind = @parse_kind(written, statement.place)
  for name in statement.arguments[1..] {
    @draft.needs.get_or_insert(kind, []).push(:external(parse_name(@named(name))))
  }
}

fn PolicyReader.add_names_to_keep(edit self, statement: Statement) {
  if statement.arguments.is_empty() { fail BadLine("keep needs a package's name") }
  for written in statement.arguments { @draft.names_to_keep.push(@parse_wildcard_name(written)) }
}

fn PolicyReader.add_former_name(edit self, statement: Statement) {
  [name] = statement.arguments else fail BadLine("formerly needs one program's name")
  @draft.former_names.push(parse_name(@named(name)))
}

// The settings, of which an exception's replaces the policy's.

// Returns the kind, and the value as it's written, in a statement such as "fold language 2048". A
// file that makes a setting twice is refused, as its two lines are equally specific.
fn PolicyReader.begin_setting(edit self, statement: Statement) -> (Kind, Text) {
  [written, _, ..] =
    statement.arguments else fail BadLine("{statement.keyword} needs a kind of package and a value")
  kind = @parse_kind(written, statement.place)
  setting = "{statement.keyword} {kind.word()}"
  if @settings_made.put((statement.source, setting), statement.place) is some(earlier) {
    fail BadLine("{setting} was already set at {earlier}")
  }

  _ = @draft.settings.get_or_insert(kind, Settings {})
  (kind, statement.arguments[1..].join(" "))
}

fn PolicyReader.set_name(edit self, statement: Statement) {
  (kind, written) = @begin_setting(statement)
  name = @named(written)
  if kind is :language and not name.contains(language_mark) {
    fail BadLine("a language package's name needs {language_mark}")
  }

  example = if kind is :language { name.replace(language_mark, "de") } else { name }
  _ = parse_name(example)
  @draft.settings[kind].name = written
}

fn PolicyReader.set_summary(edit self, statement: Statement) {
  (kind, written) = @begin_setting(statement)
  @draft.settings[kind].summary = written.replace(`\#`, "#")
}

fn PolicyReader.set_parent(edit self, statement: Statement) {
  (kind, written) = @begin_setting(statement)
  if kind is :runtime { fail BadLine("the runtime package has no parent") }
  parent = @parse_package(written, statement.place)
  @parents[kind] = (parent, statement.place)
}

fn PolicyReader.set_fold_limit(edit self, statement: Statement) {
  (kind, written) = @begin_setting(statement)
  if kind is :runtime {
    fail BadLine("the runtime package has no parent to fold into")
  }

  digits = @named(written)
  @draft.settings[kind].fold_below =
    lines.parse_count(digits) else fail BadLine("expected a number of bytes, and not {digits}")
}

fn PolicyReader.set_requires_runtime(edit self, statement: Statement) {
  (kind, written) = @begin_setting(statement)
  if kind is :runtime { fail BadLine("the runtime package can't require itself") }
  answer = @named(written)
  if answer is not "yes" | "no" { fail BadLine("expected yes or no, and not {answer}") }
  @draft.settings[kind].requires_runtime = answer == "yes"
}

// The words that statements are made of.

// Fills in the program's name.
fn PolicyReader.named(self, written: Str) -> Text { with_name(written, @draft.program) }

// Returns the kind that the word names, if any. An extra package's label then has to be declared.
fn PolicyReader.use_kind(edit self, word: Str, place: Str) -> Kind? {
  if word.strip_prefix("extra:") is some(rest) {
    label = parse_label(rest)
    _ = @labels_used.get_or_insert(label, place)
    return :extra(label)
  }

  standard_kinds.first_where(kind => kind.word() == word)
}

fn PolicyReader.parse_kind(edit self, written: Str, place: Str) -> Kind {
  word = @named(written)
  @use_kind(word, place) else fail BadLine(
    "expected runtime, development, documentation, language or extra:LABEL, and not {word}"
  )
}

fn PolicyReader.parse_package(edit self, written: Str, place: Str) -> Package {
  @parse_kind(written, place).package()
    else fail BadLine("expected one package, and language stands for many")
}

fn PolicyReader.parse_target(edit self, keyword: Str, place: Str) -> Target {
  if keyword == "discard" { return :fixed(:discard) }
  if keyword.strip_prefix("language:") is some(name) {
    if not locale.is_locale(name) { fail BadLine("expected a locale, as in language:pt_BR") }
    return :fixed(:package(:language(locale.package_suffix(name))))
  }

  kind = @use_kind(keyword, place) else fail BadLine("unknown statement: {keyword}")
  if kind.package() is some(package) { :fixed(:package(package)) } else { :matched_language }
}

fn parse_name(word: Str) -> Name {
  Name.of(word) else fail BadLine("{word} can't be a package's name")
}

fn PolicyReader.parse_wildcard_name(self, written: Str) -> Pattern {
  var word = @named(written)
  example = word.replace("*", "a").replace("?", "a")
  if Name.of(example) is none { fail BadLine("{word} can't be a package's name") }

  // A pattern would take `**` for any number of names.
  while word.contains("**") { word = word.replace("**", "*") }
  Pattern.parse("/{word}", @draft.program)
}

fn parse_label(word: Str) -> Text {
  if word.get(0) is not some('a'..='z')
      or not word.bytes.all(byte => byte is 'a'..='z' | '0'..='9' | '-') {
    fail BadLine(
      "a label begins with a small letter, and has only those, digits and -, unlike {word}"
    )
  }

  word
}

// A path is written as a pattern is, with the same backslashes.
fn PolicyReader.parse_path(self, written: Str) -> Text {
  word = @named(written)
  refusal =
    BadLine("expected an absolute path other than /, with no wildcards, . or .., and not {word}")
  parsed = Pattern.parse(written, @draft.program) catch _ { fail refusal }
  path = parsed.fixed_start()
  if not parsed.specificity.is_whole_path or not paths.is_canonical(path) { fail refusal }
  path
}

fn PolicyReader.parse_rules<T: Copy>(
  self,
  statement: Statement,
  patterns: [Text],
  answer: T,
) -> List<Rule<T>> {
  if patterns.is_empty() { fail BadLine("{statement.keyword} needs a pattern") }
  patterns.map(written => Rule {
    pattern: Pattern.parse(written, @draft.program),
    answer,
    is_exception: statement.source is :exceptions,
    origin: "{statement.place} ({@named(written)})",
  })
}
