// The packages that a program can be split into.

// A language package holds its locale as `locale.package_suffix` spells it, and an extra one holds
// its label.
pub type Package = runtime | development | documentation | language(Text) | extra(Text)

// Where an entry ends up. `discarded` holds the origin of the rule that discarded it, and `system`
// is a directory that the base system owns.
pub type Fate = packaged(Package) | discarded(Text) | system

// A sibling is a package of this release, and an external package is another program's.
pub type Need = sibling(Package) | external(Name)

// A policy's settings are for a kind of package, so one line covers all the languages.
pub type Kind = runtime | development | documentation | language | extra(Text)

// The kinds that need no `extra` statement.
pub const standard_kinds: List<Kind> = [:runtime, :development, :documentation, :language]

pub fn Package.kind(self) -> Kind {
  match self {
    :runtime => :runtime
    :development => :development
    :documentation => :documentation
    :language(_) => :language
    :extra(label) => :extra(label)
  }
}

// The one package of this kind, or none if there can be many.
pub fn Kind.package(self) -> Package? {
  match self {
    :runtime => :runtime
    :development => :development
    :documentation => :documentation
    :language => none
    :extra(label) => :extra(label)
  }
}

// The word that a setting uses for this kind.
pub fn Kind.word(self) -> Text {
  match self {
    :runtime => "runtime"
    :development => "development"
    :documentation => "documentation"
    :language => "language"
    :extra(label) => "extra:{label}"
  }
}

// The word that a rule uses for this package.
pub fn Package.word(self) -> Text {
  if self is :language(locale) { "language:{locale}" } else { @kind().word() }
}

// A name becomes part of a file's name, and a word in a description.
pub type Name = Text
  where is_word_with(it, "+-._"),
    "has to begin with a letter or a digit, and hold only those and + - . _"

pub type Version = Text
  where is_word_with(it, "+-._~:^"),
    "has to begin with a letter or a digit, and hold only those and + - . _ ~ : ^"

fn is_word_with(text: Str, marks: Str) -> Bool {
  first = text.get(0) else return false
  not marks.bytes.has(first)
    and text.bytes.all(byte => byte.is_letter() or byte.is_digit() or marks.bytes.has(byte))
}
