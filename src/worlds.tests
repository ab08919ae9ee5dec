// Small builds and policies for generated tests. There are few paths, so that the rules, the links
// and the earlier releases often meet.

pub table Place | path: Str {
  top_file      | "/f"
  a_x           | "/a/x"
  a_y           | "/a/y"
  a_de_x        | "/a/de/x"
  a_de_y        | "/a/de/y"
  b_x           | "/b/x"
  b_fr          | "/b/fr"
  b_pt          | "/b/pt_BR"
}

pub table Shape | mode: Str | size: Int | target: Str {
  small         | "644"     | 5         | ""
  large         | "4755"    | 20        | ""
  directory     | "700"     | 0         | ""
  implied       | "755"     | 0         | ""
  to_x          | "777"     | 1         | "x"
  to_b_x        | "777"     | 4         | "/b/x"
  to_de         | "777"     | 5         | "/a/de"
  up_to_f       | "777"     | 4         | "../f"
  into_fr       | "777"     | 7         | "/b/fr/x"
  through_fr    | "777"     | 10        | "/b/fr/../y"
  through_lib   | "777"     | 11        | "/b/lib/../x"
  into_lib      | "777"     | 6         | "/lib/x"
  into_lib_lib  | "777"     | 10        | "/lib/lib/x"
}

// `covers` lists every path that the pattern matches, and `specificity` is counted by hand. Whole
// paths all have 100, which is more than any other pattern.
pub table Glob | text: Str      | specificity: Int | covers: Str {
  below_a      | "/a/**"        | 1                | "/a /a/x /a/y /a/de /a/de/x /a/de/y"
  in_b         | "/b/*"         | 1                | "/b/x /b/fr /b/pt_BR"
  any_x        | "/**/x"        | 1                | "/a/x /a/de/x /b/x"
  a_y          | "/a/**/y"      | 2                | "/a/y /a/de/y"
  locale       | `/*/{lang}/**` | 1                | "/a/de /a/de/x /a/de/y /b/fr /b/pt_BR"
  only_f       | "/f"           | 100              | "/f"
  only_a_x     | "/a/x"         | 100              | "/a/x"
}

pub table Verb  | keyword: Str {
  runtime       | "runtime"
  development   | "development"
  documentation | "documentation"
  language      | "language"
  german        | "language:de"
  discard       | "discard"
  libraries     | "extra:libs"
  tools         | "extra:tools"
}

pub data Placing { verb: Verb, glob: Glob, is_exception: Bool }

// A `language` rule needs the pattern that has a language in it.
pub fn Placing.pattern(self) -> Glob {
  if @verb is :language { :locale } else { @glob }
}

// The patterns of `external` rules. Each matches the paths that have this start and this end.
pub table Area | text: Str | specificity: Int | start: Str | end: Str {
  in_a         | "/a/**"   | 1                | "/a/"      | ""
  in_b         | "/b/**"   | 1                | "/b/"      | ""
  any_x        | "/**/x"   | 1                | ""         | "/x"
  b_to_x       | "/b/**/x" | 2                | "/b/"      | "/x"
}

pub table Vendor | word: Str {
  one            | "one"
  two            | "two"
  nobody         | "-"
  sibling        | "foo-doc"
}

pub data External { vendor: Vendor, area: Area, is_exception: Bool }

// A language package's name is `language` and then its locale.
pub table Naming | runtime: Str | development: Str | documentation: Str | language: Str {
  usual          | `{name}`     | `{name}-dev`     | `{name}-doc`       | `{name}-lang-`
  renamed        | `lib{name}`  | `{name}-devel`   | "foo-doc"          | `{name}-l10n-`
  swapped        | `{name}-doc` | "foo-dev"        | `{name}`           | "foo-lang-"
  clashing       | "foo"        | `{name}-dev`     | `{name}-lang-de`   | `{name}-lang-`
}

// `links` has PATH=TARGET for each system link. `owned` is each directory that's spelled out, and
// `matched` each of a build's paths that only a wildcard matches. No build has a lib or a var.
pub table Base | rule: Str          | links: Str              | owned: Str           | matched: Str {
  bare         | ""                 | ""                      | ""                   | ""
  a            | "system /a"        | ""                      | "/a"                 | ""
  a_de         | "system /a/de"     | ""                      | "/a /a/de"           | ""
  b_lib        | "system /b/lib"    | ""                      | "/b /b/lib"          | ""
  any_lib      | "system /*/lib"    | ""                      | ""                   | ""
  in_b         | "system /b/l*"     | ""                      | "/b"                 | ""
  b_f          | "system /b/f*"     | ""                      | "/b"                 | "/b/fr"
  below_fr     | "system /b/fr/lib" | ""                      | "/b /b/fr /b/fr/lib" | ""
  b_lib_to_de  | ""                 | "/b/lib=/a/de"          | "/a /a/de /b"        | ""
  two_links    | ""                 | "/a/lib=/b /lib=/a"     | "/a /b"              | ""
  in_var       | ""                 | "/var/lib=/b /lib=/var" | "/b /var"            | ""
  de_to_b      | ""                 | "/a/de=/b"              | "/a /b"              | ""
  fr_to_a      | "system /b/f*"     | "/b/fr=/a"              | "/a /b"              | "/b/fr"
}

pub fn Base.targets(self) -> Map<Text, Text> {
  Map.of(@links.words().list(), pair => (Text(pair.cut('=').0), Text(pair.cut('=').1 else "")))
}

// Another name for the same file, through as many of the links as lead to it.
pub fn Base.respelled(self, path: Str) -> Text {
  var spelled: Text = path
  for link, target in @targets() {
    if spelled.strip_prefix("{target}/") is some(rest) { spelled = "{link}/{rest}" }
  }

  spelled
}

// Each file's parents. In a line such as `a>b>c`, each kind's parent is the next.
pub table Family | policy: Str                          | exceptions: Str {
  flat           | ""                                   | ""
  all_in_libs    | "development>extra:libs documentation>extra:libs language>extra:libs" | ""
  chain          | "language>extra:tools>documentation>development>extra:libs>runtime" | ""
  two_branches   | "extra:tools>development>extra:libs" | "language>documentation"
  cousins        | "development>extra:tools>extra:libs" | "language>documentation>extra:libs"
  loop_replaced  | "development>extra:libs>development" | "extra:libs>documentation"
}

pub table Limit | bytes: Int {
  zero          | 0
  low           | 5
  middle        | 10
  high          | 21
}

pub data Setting { fold_below: Limit, requires_runtime: Bool }

pub const settable_kinds: [Str] = [
  "development", "documentation", "language", "extra:libs", "extra:tools",
]

// A KIND as the first word of a `require` or a `require-external`, and what it's declared to
// require.
pub table Requirer | kind: Str {
  runtime          | "runtime"
  development      | "development"
  documentation    | "documentation"
  language         | "language"
  libraries        | "extra:libs"
  tools            | "extra:tools"
}

pub table Required | keyword: Str       | words: Str {
  runtime          | "require"          | "runtime"
  development      | "require"          | "development"
  libraries        | "require"          | "extra:libs"
  several          | "require"          | "documentation extra:tools"
  vendors          | "require-external" | "one foo-extras"
  sibling          | "require-external" | "foo-libs"
}

pub data Declared { requirer: Requirer, required: Required, is_exception: Bool }

// The names in `keep` statements. Each matches the names that have this start and this end, and
// this size unless it's 0.
pub table Keepable | text: Str | start: Str | end: Str | size: Int {
  runtime          | `{name}`  | "foo"      | ""       | 3
  short            | "foo-d??" | "foo-d"    | ""       | 7
  plural           | "*s"      | ""         | "s"      | 0
  languages        | "foo-l*"  | "foo-l"    | ""       | 0
  everything       | "*"       | ""         | ""       | 0
}

pub data Keeping { name: Keepable, is_exception: Bool }

pub type Few<T> = List<T> where it.size <= 5
pub type Couple<T> = List<T> where it.size <= 2

pub data World {
  shapes: [Shape; 8],  // one for each Place
  missing: Place?,
  rules: Few<Placing>,
  externals: Couple<External>,
  base: Base,
  naming: Naming,
  family: Family,
  declared: Few<Declared>,
  keeps: Couple<Keeping>,
  settings: [Setting; 5],  // one for each of `settable_kinds`
}

// Whether the policy declares the two extra packages and has settings for them. It does if any
// rule, parent or requirement could name one, so that some worlds have no extra package at all.
fn World.has_extras(self) -> Bool {
  @family is not :flat
    or not @declared.is_empty()
    or @rules.any(rule => rule.verb is :libraries | :tools)
}

// The parent that one of the two files gives this kind.
pub fn World.parent(self, kind: Str, in_exceptions: Bool) -> Str? {
  lines = if in_exceptions { @family.exceptions } else { @family.policy }
  for line in lines.words() {
    kinds = line.split('>').list()
    if kinds.find(kind) is some(at) and at + 1 < kinds.size { return kinds[at + 1] }
  }

  none
}

pub fn World.setting(self, kind: Str) -> Setting? {
  if kind.starts_with("extra:") and not @has_extras() { return none }
  @settings[try settable_kinds.find(kind)]
}

pub fn World.shape(self, path: Str) -> Shape? {
  if path is "/" | "/a" | "/a/de" | "/b" { return :implied }
  place = try Place.all.first_where(place => place.path == path)
  if @missing == place { none } else { @shapes[Int(place)] }
}

pub fn World.has_directory(self, path: Str) -> Bool { @shape(path) is some(:directory | :implied) }

pub fn World.paths(self) -> List<Text> {
  var paths: List<Text> = ["/", "/a", "/a/de", "/b"]
  for place in Place.all {
    if @missing != place { paths.push(place.path) }
  }

  paths.sorted()
}

pub fn Shape.line(self, path: Str) -> Text {
  if @target != "" { return "l\t{@mode}\t{@size}\t{path}\t{@target}\n" }
  "{if self is :directory | :implied { "d" } else { "f" }}\t{@mode}\t{@size}\t{path}\n"
}

// It's out of order, and leaves out the directories that have something in them.
pub fn World.listing(self) -> Text {
  Place.all.filter_map(place => @shape(place.path)?.line(place.path)).join("")
}

// The placement rules come first, one on each line. The policy always has `runtime /**` and
// `external other /**`.
pub fn World.statements(self, are_exceptions: Bool) -> Text {
  var text = ""
  for rule in @rules.filter(rule => rule.is_exception == are_exceptions) {
    text.add("{rule.verb.keyword} {rule.pattern().text}\n")
  }

  for rule in @externals.filter(rule => rule.is_exception == are_exceptions) {
    text.add("external {rule.vendor.word} {rule.area.text}\n")
  }

  for kind in settable_kinds {
    if @parent(kind, are_exceptions) is some(parent) { text.add("parent {kind} {parent}\n") }
  }

  for line in @declared.filter(line => line.is_exception == are_exceptions) {
    text.add("{line.required.keyword} {line.requirer.kind} {line.required.words}\n")
  }

  for line in @keeps.filter(line => line.is_exception == are_exceptions) {
    text.add("keep {line.name.text}\n")
  }

  if @has_extras() {
    text.add(if are_exceptions { "extra libs\n" } else { "extra tools\n" })
  }

  if are_exceptions { return text + @names() }
  for path, target in @base.targets() { text.add("system-link {path} {target}\n") }
  for kind in settable_kinds {
    setting = @setting(kind) else continue
    text.add("fold {kind} {setting.fold_below.bytes}\n")
    if setting.requires_runtime { text.add("require-runtime {kind} yes\n") }
  }

  text + "runtime /**\nexternal other /**\n{@base.rule}\n"
}

fn World.names(self) -> Text {
  if @naming is :usual { return "" }
  """
    name runtime {@naming.runtime}
    name development {@naming.development}
    name documentation {@naming.documentation}
    name language {@naming.language}\{lang}
    """
}
