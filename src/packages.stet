// The packages that a program can be split into.

// A language package holds its locale as `locale.package_suffix` spells it.
pub type Package = runtime | development | documentation | language(Text)

// Where an entry ends up. `discarded` holds the origin of the rule that discarded it, and `system`
// is a directory that the base system owns.
pub type Fate = packaged(Package) | discarded(Text) | system

// The word that a rule uses for this package.
pub fn Package.label(self) -> Text {
  match self {
    :runtime => "runtime"
    :development => "development"
    :documentation => "documentation"
    :language(locale) => "language:{locale}"
  }
}
