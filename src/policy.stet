// The distribution's splitting policy, with a program's local exceptions on top.
import ./base_system { BaseSystem }
import ./hierarchy { Hierarchy }
import ./locale
import ./marks { language_mark, with_name }
import ./packages { Kind, Name, Need, Package }
import ./pattern { Match, Pattern }
import ./ranking { Candidate }
import ./rulebook { Rulebook }

part policy_reader

pub type Destination = package(Package) | discard

// What a rule says before it's known which language its pattern matches.
type Target = fixed(Destination) | matched_language

// Who installs a path that's outside the build. With `nobody`, a link to it may dangle.
pub type Supplier = package(Name) | nobody

// What's been set for a kind of package. The name and the summary are as they're written, with
// their marks, since `{name}` stood for another program before a rename.
data Settings {
  name: Text? = none,
  summary: Text? = none,
  fold_below: Int = 0,
  requires_runtime: Bool = false,
}

// The only way to get one is from `PolicyReader.finish`.
pub type Policy {
  pub readonly program: Name,
  pub readonly former_names: List<Name> = [],
  settings: Map<Kind, Settings> = Map(),
  // Each label that's declared, and how it's written, which may be with `{name}`.
  labels: Map<Text, Text> = Map(),
  pub readonly hierarchy: Hierarchy = Hierarchy.flat(),
  needs: Map<Kind, List<Need>> = Map(),
  placements: Rulebook<Target> = Rulebook.new(),
  system_directories: Rulebook<()> = Rulebook.new(),
  pub readonly base: BaseSystem = BaseSystem.new(),
  externals: Rulebook<Supplier> = Rulebook.new(),
  // The names in `keep` statements, each as a pattern with one part.
  names_to_keep: List<Pattern> = [],
  // The origins of the exceptions that place files.
  pub readonly exceptions: List<Text> = [],
}

fn Target.destination(self, matched: Match) -> Destination {
  match self {
    :fixed(destination) => destination
    :matched_language => {
      name = matched.language else panic("a language rule's pattern has a language")
      :package(:language(locale.package_suffix(name)))
    }
  }
}

// The rules that match `path`, and where each would put it.
pub fn Policy.destinations(self, path: Str) -> List<Candidate<Destination>> {
  @placements.candidates(path, (target, matched) => target.destination(matched))
}

pub fn Policy.suppliers(self, path: Str) -> List<Candidate<Supplier>> {
  claim every rule in result {
    if rule.answer is :package(name) { @is_external(name) }
  }

  @externals.candidates(path, (supplier, _) => copy supplier)
}

// Whether a statement says that another program ships this package, even a rule that never decides
// or a requirement of a package that doesn't exist.
pub spec fn Policy.is_external(self, name: Name) -> Bool {
  (any rule in @externals.rules { rule.answer == :package(name) })
    or any _, needs in @needs { needs.has(:external(name)) }
}

pub fn Policy.external_names(self) -> Set<Name> {
  claim every name: Name { result.has(name) == @is_external(name) }

  suppliers = Set.of(@externals.answers()
    .filter_map(it => if it is :package(name) { copy name } else { none }))
  suppliers.union(externals_in(@needs))
}

fn externals_in(by_kind: Map<Kind, List<Need>>) -> Set<Name> {
  claim every name: Name {
    result.has(name) == any _, needs in by_kind { needs.has(:external(name)) }
  }

  all = by_kind.values().flat_map(needs => copy needs)
  prove every need: Need {
    all.has(need) == any _, needs in by_kind { needs.has(need) }
  }

  Set.of(all.filter_map(need => if need is :external(name) { copy name } else { none }))
}

// Whether a `keep` statement matches the whole of this name.
pub fn Policy.asks_to_keep(self, name: Name) -> Bool {
  @names_to_keep.any(wanted => wanted.find([name]) is not none)
}

pub fn Policy.is_system_directory(self, path: Str) -> Bool {
  @base.directories.has(path) or not @system_directories.candidates(path, (_, _) => ()).is_empty()
}

fn filled_in(written: Str, program: Name, package: Package) -> Text {
  named = with_name(written, program)
  if package is :language(suffix) { named.replace(language_mark, suffix) } else { named }
}

fn Policy.written_name(self, kind: Kind) -> Text {
  @settings.get(kind)?.name else match kind {
    :runtime => `{name}`
    :development => `{name}-dev`
    :documentation => `{name}-doc`
    :language => `{name}-lang-{lang}`
    :extra(label) => `{name}-` + @labels[label]
  }
}

pub fn Policy.name_of(self, package: Package) -> Name { @name_for(@program, package) }

// The name that the package would have if `{name}` stood for this program.
pub fn Policy.name_for(self, program: Name, package: Package) -> Name {
  Name.of(filled_in(@written_name(package.kind()), program, package))
    else panic("a name is checked as it's read, and a locale's suffix can be part of one")
}

fn Policy.written_summary(self, kind: Kind) -> Text {
  @settings.get(kind)?.summary else match kind {
    :runtime => `Runtime files for {name}`
    :development => `Development files for {name}`
    :documentation => `Documentation for {name}`
    :language => `Translation of {name} ({lang})`
    :extra(label) => "Extra files for \{name} ({label})"
  }
}

pub fn Policy.summary_of(self, package: Package) -> Text {
  filled_in(@written_summary(package.kind()), @program, package)
}

// A package that holds fewer bytes than this is folded.
pub fn Policy.fold_below(self, package: Package) -> Int {
  @settings.get(package.kind())?.fold_below else 0
}

pub fn Policy.requires_runtime(self, package: Package) -> Bool {
  @settings.get(package.kind())?.requires_runtime else false
}

// Whether a statement says that this package has this need.
pub spec fn Policy.declares(self, package: Package, need: Need) -> Bool {
  (@needs.get(package.kind()) is some(needs) and needs.has(need))
    or (need == :sibling(:runtime) and @requires_runtime(package))
}

pub fn Policy.declared_needs(self, package: Package) -> List<Need> {
  claim every need: Need { result.has(need) == @declares(package, need) }

  var needs = List<Need>()
  if @needs.get(package.kind()) is some(listed) { needs.extend(listed) }
  if @requires_runtime(package) { needs.push(:sibling(:runtime)) }
  needs
}

pub fn Destination.word(self) -> Text {
  if self is :package(package) { package.word() } else { "discard" }
}
