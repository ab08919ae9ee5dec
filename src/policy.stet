// The distribution's splitting policy, with a program's local exceptions on top.
import ./lines { BadLine }
import ./locale
import ./packages { Package }
import ./pattern { Match, Pattern }
import ./ranking { Candidate }
import ./rulebook { Rule, Rulebook }

pub type Destination = package(Package) | discard

// What a rule says before it's known which language its pattern matches.
type Target = fixed(Destination) | matched_language

pub type Source = policy | exceptions

pub type Policy {
  pub readonly program: Text,
  placements: Rulebook<Target> = Rulebook.new(),
  system_directories: Rulebook<()> = Rulebook.new(),
  // The origins of the exceptions that place files.
  pub readonly exceptions: List<Text> = [],
}

pub fn Policy.new(program: Str) -> Policy { Policy { program } }

// One line of a policy, cut into words. `place` is its file and its number.
data Statement { keyword: Text, arguments: List<Text>, source: Source, place: Text }

// Cuts a line at its spaces, and drops its comment. Backslashes are left for the patterns to read.
fn words_of(line: Str) -> List<Text> {
  var words = List<Text>(), word = "", is_escaped = false
  for c in line.chars {
    if c is ' ' | '\t' and not is_escaped {
      if not word.is_empty() { words.push(replace(edit word, "")) }
      continue
    }

    if c == '#' and word.is_empty() { break }
    word.push_char(c)
    is_escaped = c == '\\' and not is_escaped
  }

  if not word.is_empty() { words.push(word) }
  words
}

// Adds the statements in a file. `file` is the name to use in messages.
pub fn Policy.read(edit self, source: Source, file: Str, contents: [u8]) {
  lines.for_each(file, contents, (number, line) => {
    words = words_of(line.replace(`{name}`, @program))
    keyword = words.first() else return
    @apply(Statement { keyword, arguments: copy words[1..], source, place: "{file}:{number}" })
  })
}

fn Policy.apply(edit self, statement: Statement) {
  match statement.keyword {
    "system" => for rule in statement.rules(statement.arguments, ()) {
      @system_directories.add(rule)
    }
    else => @add_placements(statement)
  }
}

fn Statement.rules<T: Copy>(self, patterns: [Text], answer: T) -> List<Rule<T>> {
  if patterns.is_empty() { fail BadLine("{@keyword} needs a pattern") }
  patterns.map(written => Rule {
    pattern: Pattern.parse(written),
    answer,
    is_exception: @source is :exceptions,
    origin: "{@place} ({written})",
  })
}

fn parse_target(keyword: Str) -> Target {
  if keyword.strip_prefix("language:") is some(name) {
    if not locale.is_locale(name) { fail BadLine("expected a locale, as in language:pt_BR") }
    return :fixed(:package(:language(locale.package_suffix(name))))
  }

  match keyword {
    "runtime" => :fixed(:package(:runtime))
    "development" => :fixed(:package(:development))
    "documentation" => :fixed(:package(:documentation))
    "language" => :matched_language
    "discard" => :fixed(:discard)
    else => fail BadLine("unknown statement: {keyword}")
  }
}

fn Policy.add_placements(edit self, statement: Statement) {
  for rule in statement.rules(statement.arguments, parse_target(statement.keyword)) {
    if rule.answer is :matched_language and not rule.pattern.has_language() {
      fail BadLine(`put {lang} in the pattern, or name the language, as in language:de`)
    }

    if rule.is_exception { @exceptions.push(rule.origin) }
    @placements.add(rule)
  }
}

fn Target.destination(self, matched: Match) -> Destination {
  match self {
    :fixed(destination) => destination
    :matched_language => {
      name = matched.language else panic("a language rule's pattern has a language")
      :package(:language(locale.package_suffix(name)))
    }
  }
}

// The rules that match `path`, and where each would put it.
pub fn Policy.destinations(self, path: Str) -> List<Candidate<Destination>> {
  @placements.candidates(path, (target, matched) => target.destination(matched))
}

pub fn Policy.is_system_directory(self, path: Str) -> Bool {
  not @system_directories.candidates(path, (_, _) => ()).is_empty()
}

pub fn Destination.label(self) -> Text {
  if self is :package(package) { package.label() } else { "discard" }
}
