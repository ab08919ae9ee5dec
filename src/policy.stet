// The distribution's splitting policy, with a program's local exceptions on top.
import ./base_system { BaseSystem }
import ./hierarchy { Hierarchy }
import ./lines { BadInput, BadLine }
import ./locale
import ./packages { Kind, Name, Need, Package }
import ./paths
import ./pattern { Match, Pattern, language_mark, name_mark }
import ./ranking { Candidate }
import ./rulebook { Rule, Rulebook }

pub type Destination = package(Package) | discard

// What a rule says before it's known which language its pattern matches.
type Target = fixed(Destination) | matched_language

// Who installs a path that's outside the build. With `nobody`, a link to it may dangle.
pub type Supplier = package(Name) | nobody

pub type Source = policy | exceptions

// In a language package's name and summary, `{lang}` stands for its language. A name that's set
// keeps its `{name}` too, since that stood for another program before a rename.
data Settings {
  name: Text? = none,
  summary: Text,
  fold_below: Int = 0,
  requires_runtime: Bool = false,
}

fn default_settings(program: Str, kind: Kind) -> Settings {
  summary = match kind {
    :runtime => "Runtime files for {program}"
    :development => "Development files for {program}"
    :documentation => "Documentation for {program}"
    :language => "Translation of {program} (\{lang})"
    :extra(label) => "Extra files for {program} ({label})"
  }

  Settings { summary }
}

pub type Policy {
  pub readonly program: Name,
  pub readonly former_names: List<Name> = [],
  settings: Map<Kind, Settings>,
  // Where each setting was made, by its source and its first two words.
  settings_made: Map<(Source, Text), Text> = Map(),
  // Each label that's declared, and how it's written, which may be with `{name}`.
  labels: Map<Text, Text> = Map(),
  // Where each label was first used, which may be before it's declared.
  labels_used: Map<Text, Text> = Map(),
  // Each parent that's set, and where. `finish` makes the hierarchy from them.
  parents: Map<Kind, (Package, Text)> = Map(),
  pub readonly hierarchy: Hierarchy = Hierarchy.flat(),
  needs: Map<Kind, List<Need>> = Map(),
  placements: Rulebook<Target> = Rulebook.new(),
  system_directories: Rulebook<()> = Rulebook.new(),
  pub readonly base: BaseSystem = BaseSystem.new(),
  externals: Rulebook<Supplier> = Rulebook.new(),
  // The names in `keep` statements, each as a pattern with one part.
  names_to_keep: List<Pattern> = [],
  // The origins of the exceptions that place files.
  pub readonly exceptions: List<Text> = [],
}

pub fn Policy.new(take program: Name) -> Policy {
  kinds: List<Kind> = [:runtime, :development, :documentation, :language]
  Policy { program, settings: Map.of(kinds, kind => (copy kind, default_settings(program, kind))) }
}

// One line of a policy, cut into words.
data Statement {
  keyword: Text,
  arguments: List<Text>,  // with the program's name in place of `{name}`
  written: List<Text>,    // the arguments as they're written
  source: Source,
  place: Text,  // the line's file and its number
}

// Cuts a line at its spaces, and drops its comment. Backslashes are left for the patterns to read.
fn words_of(line: Str) -> List<Text> {
  var words = List<Text>(), word = "", is_escaped = false
  for c in line.chars {
    if c is ' ' | '\t' and not is_escaped {
      if not word.is_empty() { words.push(replace(edit word, "")) }
      continue
    }

    if c == '#' and word.is_empty() { break }
    word.push_char(c)
    is_escaped = c == '\\' and not is_escaped
  }

  if not word.is_empty() { words.push(word) }
  words
}

// Adds the statements in a file. Read the policy first, so that the exceptions' settings replace
// its own, and call `finish` after both. `file` is the name to use in messages.
pub fn Policy.read(edit self, source: Source, file: Str, contents: [u8]) {
  lines.for_each(file, contents, (number, line) => {
    written = words_of(line)
    words = written.map(word => pattern.with_name(word, @program))
    keyword = words.first() else return
    @apply(Statement {
      keyword,
      arguments: copy words[1..],
      written: copy written[1..],
      source,
      place: "{file}:{number}",
    })
  })
}

// Settles what can only be judged once both files have been read.
pub fn Policy.finish(edit self) {
  for label, place in @labels_used {
    if not @labels.has(label) {
      fail BadInput { message: "{place}: no extra statement declares {label}" }
    }
  }

  parents = Map.of_pairs(@parents.map((kind, (parent, _)) => (copy kind, copy parent)))
  @hierarchy = Hierarchy(parents) catch e {
    places = e.kinds.map(kind => copy @parents[kind].1)
    words = (e.kinds + [e.kinds[0]]).map(kind => kind.word())
    fail BadInput { message: "{places.join(", ")}: the parents form a loop: {words.join(" -> ")}" }
  }
}

fn Policy.apply(edit self, statement: Statement) {
  match statement.keyword {
    "extra" => {
      if statement.arguments.is_empty() { fail BadLine("extra needs a label") }
      for at, word in statement.arguments { @labels[parse_label(word)] = statement.written[at] }
    }
    "system" => for rule in statement.rules(statement.written, @program, ()) {
      @base.add_directory(rule.pattern.fixed_start())
      @system_directories.add(rule)
    }
    "system-link" => {
      [path, target] = statement.written else fail BadLine("system-link needs a path and a target")
      @base.add_link(parse_path(path, @program), parse_path(target, @program))
    }
    "name" => {
      (kind, name) = @begin_setting(statement)
      if kind is :language and not name.contains(language_mark) {
        fail BadLine("a language package's name needs {language_mark}")
      }

      example = if kind is :language { name.replace(language_mark, "de") } else { name }
      _ = parse_name(example)
      @settings[kind].name = statement.written[1]
    }
    "describe" => {
      (kind, summary) = @begin_setting(statement)
      @settings[kind].summary = summary.replace(`\#`, "#")
    }
    "parent" => {
      (kind, word) = @begin_setting(statement)
      if kind is :runtime { fail BadLine("the runtime package has no parent") }
      parent = @parse_package(word, statement.place)
      @parents[kind] = (parent, statement.place)
    }
    "fold" => {
      (kind, digits) = @begin_setting(statement)
      if kind is :runtime {
        fail BadLine("the runtime package has no parent to fold into")
      }

      @settings[kind].fold_below =
        lines.parse_count(digits) else fail BadLine("expected a number of bytes, and not {digits}")
    }
    "require" => {
      [word, _, ..] = statement.arguments else fail BadLine("require needs two kinds of package")
      kind = @parse_kind(word, statement.place)
      for other in statement.arguments[1..] {
        package = @parse_package(other, statement.place)
        @needs.get_or_insert(kind, []).push(:sibling(package))
      }
    }
    "require-external" => {
      [word, _, ..] = statement.arguments
        else fail BadLine("require-external needs a kind of package and a package's name")
      kind = @parse_kind(word, statement.place)
      for name in statement.arguments[1..] {
        @needs.get_or_insert(kind, []).push(:external(parse_name(name)))
      }
    }
    "require-runtime" => {
      (kind, answer) = @begin_setting(statement)
      if kind is :runtime { fail BadLine("the runtime package can't require itself") }
      if answer is not "yes" | "no" { fail BadLine("expected yes or no, and not {answer}") }
      @settings[kind].requires_runtime = answer == "yes"
    }
    "external" => {
      [name, ..] =
        statement.arguments else fail BadLine("external needs a package's name and a pattern")
      supplier: Supplier = if name == "-" { :nobody } else { :package(parse_name(name)) }
      for rule in statement.rules(statement.written[1..], @program, supplier) {
        @externals.add(rule)
      }
    }
    "keep" => {
      if statement.arguments.is_empty() { fail BadLine("keep needs a package's name") }
      for word in statement.arguments { @names_to_keep.push(parse_wildcard_name(word, @program)) }
    }
    "formerly" => {
      [name] = statement.arguments else fail BadLine("formerly needs one program's name")
      @former_names.push(parse_name(name))
    }
    else => @add_placements(statement)
  }
}

fn parse_name(word: Str) -> Name {
  Name.of(word) else fail BadLine("{word} can't be a package's name")
}

fn parse_wildcard_name(word: Str, program: Str) -> Pattern {
  example = word.replace("*", "a").replace("?", "a")
  if Name.of(example) is none { fail BadLine("{word} can't be a package's name") }

  // A pattern would take `**` for any number of names.
  var written: Text = word
  while written.contains("**") { written = written.replace("**", "*") }
  Pattern.parse("/{written}", program)
}

fn parse_label(word: Str) -> Text {
  if word.get(0) is not some('a'..='z')
      or not word.bytes.all(byte => byte is 'a'..='z' | '0'..='9' | '-') {
    fail BadLine(
      "a label begins with a small letter, and has only those, digits and -, unlike {word}"
    )
  }

  word
}

// Returns the label in a word such as "extra:libs", and notes that it has to be declared.
fn Policy.use_label(edit self, word: Str, place: Str) -> Text? {
  label = parse_label(try word.strip_prefix("extra:"))
  _ = @labels_used.get_or_insert(label, place)
  _ = @settings.get_or_insert(:extra(label), default_settings(@program, :extra(label)))
  label
}

fn Policy.parse_kind(edit self, word: Str, place: Str) -> Kind {
  if @use_label(word, place) is some(label) { return :extra(label) }
  match word {
    "runtime" => :runtime
    "development" => :development
    "documentation" => :documentation
    "language" => :language
    else => fail BadLine(
      "expected runtime, development, documentation, language or extra:LABEL, and not {word}"
    )
  }
}

// Reads a kind that stands for one package.
fn Policy.parse_package(edit self, word: Str, place: Str) -> Package {
  match @parse_kind(word, place) {
    :runtime => :runtime
    :development => :development
    :documentation => :documentation
    :language => fail BadLine("expected one package, and language stands for many")
    :extra(label) => :extra(label)
  }
}

// A path is written as a pattern is, with the same backslashes.
fn parse_path(written: Str, program: Str) -> Text {
  word = pattern.with_name(written, program)
  refusal =
    BadLine("expected an absolute path other than /, with no wildcards, . or .., and not {word}")
  parsed = Pattern.parse(written, program) catch _ { fail refusal }
  path = parsed.fixed_start()
  if not parsed.specificity.is_whole_path or not paths.is_canonical(path) { fail refusal }
  path
}

// Returns the kind and the value in a statement such as "name development libfoo-devel". A file
// that makes a setting twice is refused, as its two lines are equally specific.
fn Policy.begin_setting(edit self, statement: Statement) -> (Kind, Text) {
  [word, _, ..] =
    statement.arguments else fail BadLine("{statement.keyword} needs a kind of package and a value")
  kind = @parse_kind(word, statement.place)
  setting = "{statement.keyword} {word}"
  if @settings_made.put((statement.source, setting), statement.place) is some(earlier) {
    fail BadLine("{setting} was already set at {earlier}")
  }

  (kind, statement.arguments[1..].join(" "))
}

fn Statement.rules<T: Copy>(self, patterns: [Text], program: Str, answer: T) -> List<Rule<T>> {
  if patterns.is_empty() { fail BadLine("{@keyword} needs a pattern") }
  patterns.map(written => Rule {
    pattern: Pattern.parse(written, program),
    answer,
    is_exception: @source is :exceptions,
    origin: "{@place} ({pattern.with_name(written, program)})",
  })
}

fn Policy.parse_target(edit self, keyword: Str, place: Str) -> Target {
  if @use_label(keyword, place) is some(label) { return :fixed(:package(:extra(label))) }
  if keyword.strip_prefix("language:") is some(name) {
    if not locale.is_locale(name) { fail BadLine("expected a locale, as in language:pt_BR") }
    return :fixed(:package(:language(locale.package_suffix(name))))
  }

  match keyword {
    "runtime" => :fixed(:package(:runtime))
    "development" => :fixed(:package(:development))
    "documentation" => :fixed(:package(:documentation))
    "language" => :matched_language
    "discard" => :fixed(:discard)
    else => fail BadLine("unknown statement: {keyword}")
  }
}

fn Policy.add_placements(edit self, statement: Statement) {
  target = @parse_target(statement.keyword, statement.place)
  for rule in statement.rules(statement.written, @program, target) {
    if rule.answer is :matched_language and not rule.pattern.has_language() {
      fail BadLine(`put {lang} in the pattern, or name the language, as in language:de`)
    }

    if rule.is_exception { @exceptions.push(rule.origin) }
    @placements.add(rule)
  }
}

fn Target.destination(self, matched: Match) -> Destination {
  match self {
    :fixed(destination) => destination
    :matched_language => {
      name = matched.language else panic("a language rule's pattern has a language")
      :package(:language(locale.package_suffix(name)))
    }
  }
}

// The rules that match `path`, and where each would put it.
pub fn Policy.destinations(self, path: Str) -> List<Candidate<Destination>> {
  @placements.candidates(path, (target, matched) => target.destination(matched))
}

pub fn Policy.suppliers(self, path: Str) -> List<Candidate<Supplier>> {
  claim every rule in result {
    if rule.answer is :package(name) { @is_external(name) }
  }

  @externals.candidates(path, (supplier, _) => copy supplier)
}

// Whether a statement says that another program ships this package, even a rule that never decides
// or a requirement of a package that doesn't exist.
pub spec fn Policy.is_external(self, name: Name) -> Bool {
  (any rule in @externals.rules { rule.answer == :package(name) })
    or any _, needs in @needs { needs.has(:external(name)) }
}

pub fn Policy.external_names(self) -> Set<Name> {
  claim every name: Name { result.has(name) == @is_external(name) }

  suppliers = Set.of(@externals.answers()
    .filter_map(it => if it is :package(name) { copy name } else { none }))
  suppliers.union(externals_in(@needs))
}

fn externals_in(by_kind: Map<Kind, List<Need>>) -> Set<Name> {
  claim every name: Name {
    result.has(name) == any _, needs in by_kind { needs.has(:external(name)) }
  }

  all = by_kind.values().flat_map(needs => copy needs)
  prove every need: Need {
    all.has(need) == any _, needs in by_kind { needs.has(need) }
  }

  Set.of(all.filter_map(need => if need is :external(name) { copy name } else { none }))
}

// Whether a `keep` statement matches the whole of this name.
pub fn Policy.asks_to_keep(self, name: Name) -> Bool {
  @names_to_keep.any(wanted => wanted.find([name]) is not none)
}

pub fn Policy.is_system_directory(self, path: Str) -> Bool {
  @base.directories.has(path) or not @system_directories.candidates(path, (_, _) => ()).is_empty()
}

fn with_language(template: Str, package: Package) -> Text {
  if package is :language(suffix) { template.replace(language_mark, suffix) } else { template }
}

fn Policy.written_name(self, kind: Kind) -> Text {
  @settings[kind].name else match kind {
    :runtime => `{name}`
    :development => `{name}-dev`
    :documentation => `{name}-doc`
    :language => `{name}-lang-{lang}`
    :extra(label) => `{name}-` + @labels[label]
  }
}

pub fn Policy.name_of(self, package: Package) -> Name { @name_for(@program, package) }

// The name that the package would have if `{name}` stood for this program.
pub fn Policy.name_for(self, program: Name, package: Package) -> Name {
  Name.of(with_language(@written_name(package.kind()).replace(name_mark, program), package))
    else panic("a name is checked as it's read, and a locale's suffix can be part of one")
}

pub fn Policy.summary_of(self, package: Package) -> Text {
  with_language(@settings[package.kind()].summary, package)
}

// A package that holds fewer bytes than this is folded.
pub fn Policy.fold_below(self, package: Package) -> Int {
  @settings.get(package.kind())?.fold_below else 0
}

pub fn Policy.requires_runtime(self, package: Package) -> Bool {
  @settings.get(package.kind())?.requires_runtime else false
}

// Whether a statement says that this package has this need.
pub spec fn Policy.declares(self, package: Package, need: Need) -> Bool {
  (@needs.get(package.kind()) is some(needs) and needs.has(need))
    or (need == :sibling(:runtime) and @requires_runtime(package))
}

pub fn Policy.declared_needs(self, package: Package) -> List<Need> {
  claim every need: Need { result.has(need) == @declares(package, need) }

  var needs = List<Need>()
  if @needs.get(package.kind()) is some(listed) { needs.extend(listed) }
  if @requires_runtime(package) { needs.push(:sibling(:runtime)) }
  needs
}

pub fn Destination.word(self) -> Text {
  if self is :package(package) { package.word() } else { "discard" }
}
