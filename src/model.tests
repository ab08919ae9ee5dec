// A slow, plain model of a split, written from the rules. It calls nothing of the program's.
import ./worlds { World }

// A package of an earlier release. `is_runtime` is also true if its index names no runtime package.
// `directories` are those of its paths that were directories.
pub data Earlier {
  name: Text,
  paths: List<Text>,
  directories: List<Text>,
  is_runtime: Bool,
  program: Text = "foo",
}

// A requirement or a discarded path may have several true reasons, of which the program gives one.
// So `files` leaves them out, and `reasons` has each that would do, after what it explains. `kept`
// is the summary's last lines.
pub data Expected { files: Map<Text, Text>, reasons: Set<(Text, Text)>, kept: Text }

// Returns the answer of the most specific rules, or "tie" if they disagree.
fn winner(rules: [(Int, Text)]) -> Text {
  best = rules.map(rule => rule.0).max() else panic("one rule matches everything")
  answers = Set.of(rules.filter(rule => rule.0 == best).map(rule => copy rule.1)).keys()
  if answers.size == 1 { answers[0] } else { "tie" }
}

fn bonus(is_exception: Bool) -> Int {
  if is_exception { 1000 } else { 0 }
}

fn language_of(path: Str) -> Str {
  if path.starts_with("/a/de") { "de" } else if path == "/b/fr" { "fr" } else { "pt-br" }
}

// An owner is "system", "discard", or a package as a rule names it, such as "language:de".
fn by_rules(world: World, path: Str) -> Text {
  var matching: List<(Int, Text)> = [(0, "runtime")]
  for rule in world.rules {
    if not rule.pattern().covers.words().has(path) { continue }
    owner: Text = if rule.verb is :language {
      "language:{language_of(path)}"
    } else {
      rule.verb.keyword
    }

    matching.push((rule.pattern().specificity + bonus(rule.is_exception), owner))
  }

  winner(matching)
}

fn vendor_of(world: World, path: Str) -> Text {
  var matching: List<(Int, Text)> = [(0, "other")]
  for rule in world.externals {
    if path.starts_with(rule.area.start) and path.ends_with(rule.area.end) {
      matching.push((rule.area.specificity + bonus(rule.is_exception), rule.vendor.word))
    }
  }

  winner(matching)
}

fn parent_of(path: Str) -> Text {
  if path.count("/") == 1 { "/" } else { path.cut_last('/').0 }
}

// The package, its parent, and so on up to the runtime package.
fn ancestors(world: World, package: Str) -> List<Text> {
  if package == "runtime" { return ["runtime"] }
  parent = world.parent(kind_of(package), true) else world.parent(kind_of(package), false)
  [Text(package)] + ancestors(world, parent else "runtime")
}

fn unfolded_owner(world: World, path: Str) -> Text {
  is_covered = "/ {world.base.owned} {world.base.matched}".words().has(path)
  if is_covered and world.has_directory(path) { return "system" }
  var inside = List<Text>()
  for child in world.paths() {
    if parent_of(child) == path { inside.push_unique(unfolded_owner(world, child)) }
  }

  inside.retain(owner => owner != "discard")
  if inside.is_empty() { return by_rules(world, path) }
  if inside.size == 1 { return inside[0] }
  ancestors(world, inside[0]).filter(owner => inside.all(it => ancestors(world, it).has(owner)))[0]
}

fn is_package(owner: Str) -> Bool { owner is not "system" | "discard" }

fn kind_of(package: Str) -> Str {
  if package.starts_with("language:") { "language" } else { package }
}

fn setting_of(world: World, package: Str) -> worlds.Setting? { world.setting(kind_of(package)) }

// Who has each path, and which packages were folded away.
data Split { world: World, owners: Map<Text, Text>, folded: List<Text> = [] }

fn Split.new(world: World) -> Split {
  var split = Split {
    world,
    owners: Map.of(world.paths(), path => (copy path, unfolded_owner(world, path))),
  }

  split.settle("runtime")
  split
}

const all_packages =
  "development documentation language:de language:fr language:pt-br extra:libs extra:tools"

// Settles the package's children, and then folds it if it's tiny.
fn Split.settle(edit self, package: Str) {
  for child in all_packages.words() {
    if ancestors(@world, child)[1] == package { @settle(child) }
  }

  setting = setting_of(@world, package) else return
  if @paths_of(package).is_empty() or @size_of(package) >= setting.fold_below.bytes { return }
  for path in @paths_of(package) { @owners[path] = ancestors(@world, package)[1] }
  @folded.push(package)
}

fn Split.holder(self, package: Str) -> Text {
  ancestors(@world, package).filter(ancestor => not @folded.has(ancestor))[0]
}

fn Split.packages(self) -> List<Text> {
  Set.of(@owners.values() + ["runtime"]).keys().filter(owner => is_package(owner))
}

fn Split.paths_of(self, owner: Str) -> List<Text> {
  @world.paths().filter(path => @owners[path] == owner)
}

fn Split.size_of(self, owner: Str) -> Int {
  @paths_of(owner).sum(path => @world.shape(path)?.size else 0)
}

// The package's name, with `{name}` still in it, and its summary.
fn Split.titles(self, package: Str) -> (Text, Text) {
  naming = @world.naming
  match package.cut(':') {
    ("runtime", _) => (naming.runtime, "Runtime files for foo")
    ("development", _) => (naming.development, "Development files for foo")
    ("documentation", _) => (naming.documentation, "Documentation for foo")
    ("extra", some(label)) => ("\{name}-{label}", "Extra files for foo ({label})")
    (_, locale) => ("{naming.language}{locale else ""}", "Translation of foo ({locale else ""})")
  }
}

fn Split.name(self, package: Str, program: Str = "foo") -> Text {
  @titles(package).0.replace(`{name}`, program)
}

fn Split.names(self, packages: [Text]) -> List<Text> {
  packages.map(package => @name(package)).sorted()
}

type Resolved = found(Text) | outside(Text) | broken

// Adds the owner of everything on the way to `owners`.
fn Split.resolve(self, link: Str, depth: Int, edit owners: Set<Text>) -> Resolved {
  if depth > 8 { return :broken }
  target = @world.shape(link)?.target else panic("a link is in the build")
  var here: Text = if target.starts_with("/") { "/" } else { parent_of(link) }
  names = target.trim_prefix("/").split('/').list()
  for at, name in names {
    if @world.shape(here) is some(:small | :large) and @owners[here] != "discard" { return :broken }
    if name == ".." {
      here = parent_of(here)
      continue
    }

    spelled = "{here.trim_suffix("/")}/{name}"
    next = @world.base.targets().get(spelled) else spelled
    var reached = Resolved.outside(next)
    if @world.shape(next) is some(shape) and @owners[next] != "discard" {
      owners.add(@owners[next])
      reached = if shape.target == "" {
        :found(next)
      } else {
        @resolve(next, depth + 1, edit owners)
      }
    }

    rest = names[at + 1..]
    here = match reached {
      :found(path) => path
      :outside(path) if not rest.is_empty() and @world.base.owned.words().has(path) => path
      :outside(path) if not rest.has("..") =>
        return :outside(path + rest.map(left => "/{left}").join(""))
      else => return :broken
    }
  }

  :found(here)
}

fn Split.existing(self) -> List<Text> { @packages() + @folded }

// What the statements with this keyword name for any package that `holder` holds.
fn Split.declared(self, holder: Str, keyword: Str) -> List<Text> {
  var named = List<Text>()
  for package in @existing().filter(package => @holder(package) == holder) {
    if keyword == "require" and setting_of(@world, package)?.requires_runtime == true {
      named.push("runtime")
    }

    for line in @world.declared {
      if line.requirer.kind != kind_of(package) or line.required.keyword != keyword { continue }
      for word in line.required.words.words() { named.push(word) }
    }
  }

  named
}

// Each sibling or other program's package that `package` needs, with every reason for it. Returns
// none if one of its links or requirements stops the build.
fn Split.needs(self, package: Str, version: Str) -> List<(Text, Text)>? {
  var siblings = List<(Text, Text)>(), others = List<(Text, Text)>()
  for path in @paths_of(package) {
    siblings.push((@owners[parent_of(path)], "for the directory {parent_of(path)}"))
    if @world.shape(path)?.target == "" { continue }

    var on_the_way = Set<Text>()
    match @resolve(path, 0, edit on_the_way) {
      :found(_) => {}
      :broken => return none
      :outside(end) => {
        vendor = vendor_of(@world, end)
        if vendor == "tie" or @names(@existing()).has(vendor) { return none }
        if vendor != "-" { others.push((vendor, "for the link {path}")) }
      }
    }

    for owner in on_the_way { siblings.push((owner, "for the link {path}")) }
  }

  for other in @declared(package, "require") {
    if not @existing().has(other) { continue }
    has_reason = siblings.any(((owner, _)) => owner == @holder(other))
    if not has_reason { siblings.push((@holder(other), "by policy")) }
  }

  for vendor in @declared(package, "require-external") {
    if @names(@existing()).has(vendor) { return none }
    if not others.any(((name, _)) => name == vendor) { others.push((vendor, "by policy")) }
  }

  siblings.retain(((owner, _)) => owner != package and owner != "system")
  others + siblings.map(((owner, reason)) => ("{@name(owner)} = {version}", copy reason))
}

// Where the file that an earlier manifest lists at this path really is.
fn real_path(world: World, path: Str) -> Text {
  if parent_of(path) == "/" { return path }
  directory = real_path(world, parent_of(path))
  "{world.base.targets().get(directory) else directory}/{path.cut_last('/').1 else ""}"
}

fn Split.is_external(self, name: Str) -> Bool {
  required = @world.declared.filter(line => line.required.keyword == "require-external")
  elsewhere = @world.externals.map(rule => rule.vendor.word)
    + required.flat_map(line => line.required.words.words().list())
  elsewhere.has(name)
}

fn Split.has_moved(self, name: Str) -> Bool {
  @is_external(name) and not @names(@existing()).has(name)
}

fn Split.would_be_gone(self, name: Str) -> Bool {
  not @names(@packages()).has(name) and not @is_external(name)
}

fn Split.is_kept(self, name: Str) -> Bool {
  is_matched = @world.keeps.any(line => {
    name.starts_with(line.name.start)
      and name.ends_with(line.name.end)
      and (line.name.size == 0 or line.name.size == name.size)
  })

  is_matched and @would_be_gone(name) and not @names(@folded).has(name)
}

fn names_of(earlier: [Earlier]) -> List<Text> {
  Set.of(earlier.map(it => copy it.name)).keys().sorted()
}

// The paths that the package would take over from `giver`, if that had another name.
fn Split.taken(self, package: Str, giver: Str, earlier: [Earlier]) -> List<Text> {
  releases = earlier.filter(it => it.name == giver)
  held = releases.flat_map(it => copy it.paths).map(path => real_path(@world, path))
  files = releases
    .flat_map(it => it.paths.filter(path => not it.directories.has(path)))
    .map(path => real_path(@world, path))
  @world.paths().filter(path => {
    if @owners[path] == "system" {
      files.has(path) and @paths_of(package).any(own => own.starts_with("{path}/"))
    } else if @owners[path] != package {
      false
    } else if not @world.has_directory(path) {
      held.any(other => "{other}/".starts_with("{path}/"))
    } else if @is_kept(giver) or @has_moved(giver) {
      files.has(path)
    } else {
      held.has(path)
    }
  })
}

fn Split.upgrade_notes(self, package: Str, version: Str, earlier: [Earlier]) -> Text {
  var takeovers = "", obsoletions = ""
  for giver in names_of(earlier) {
    is_gone = @would_be_gone(giver) and not @is_kept(giver)
    is_renamed = earlier.any(it => it.name == giver and it.program != "foo")
    older = if @would_be_gone(giver) and is_renamed { giver } else { "{giver} < {version}" }
    taken = @taken(package, giver, earlier)
    if giver != @name(package) and not taken.is_empty() {
      takeovers.add("Takes-Over: {older}\n" + taken.map(path => "  {path}\n").join(""))
    }

    var heirs = @packages().filter(other => {
      @taken(other, giver, earlier).any(path => not @world.has_directory(path))
    })

    for renamed in earlier.filter(it => it.name == giver and it.program != "foo") {
      for other in @existing() {
        if @name(other, renamed.program) == giver { heirs.push(@holder(other)) }
      }
    }

    was_runtime = earlier.any(it => it.name == giver and it.is_runtime)
    is_heir = heirs.has(package) or (package == "runtime" and (heirs.is_empty() or was_runtime))
    if is_heir and is_gone { obsoletions.add("Obsoletes: {older}\n") }
  }

  takeovers + obsoletions
}

fn Split.manifest(self, owner: Str) -> Text {
  @paths_of(owner).filter_map(path => @world.shape(path)?.line(path)).join("")
}

// Each path with each of the `discard` rules that match it.
fn discard_reasons(world: World, file: Str) -> List<(Text, Text)> {
  var reasons = List<(Text, Text)>()
  for at, rule in world.rules.filter(rule => rule.is_exception == (file == "exceptions")) {
    if rule.verb is not :discard { continue }
    for path in rule.glob.covers.words() {
      reasons.push((path, "{file}:{at + 1} ({rule.glob.text})"))
    }
  }

  reasons
}

// What should be written, or none if the build should stop.
pub fn release_of(world: World, version: Str, earlier: [Earlier]) -> Expected? {
  if world.paths().any(path => unfolded_owner(world, path) == "tie") { return none }
  split = Split(world)
  packaged = split.packages().flat_map(package => split.paths_of(package))
  if packaged.any(path => world.base.owned.words().has(path)) { return none }
  for link, _ in world.base.targets() {
    if packaged.any(path => "{path}/".starts_with("{link}/")) { return none }
  }

  names = split.names(split.existing())
  if Set.of(names).size < names.size { return none }

  var files = Map<Text, Text>()
  var reasons = Set.of(discard_reasons(world, "policy") + discard_reasons(world, "exceptions"))
  files["index"] = "program foo\nversion {version}\nruntime {split.name("runtime")}\n"
    + split.names(split.packages()).map(name => "package {name}\n").join("")
  files["discarded"] = split.paths_of("discard").map(path => "{path}\n").join("")
  files["system-directories"] = split.manifest("system")
  for package in split.packages() {
    (name, summary) = (split.name(package), split.titles(package).1)
    var text = "Package: {name}\nVersion: {version}\nProgram: foo\nSummary: {summary}\n"
    text.add("Installed-Size: {split.size_of(package)}\n")

    var required = Set<Text>()
    for (need, reason) in try split.needs(package, version) {
      required.add("Requires: {need}\n")
      reasons.add(("{name}.description Requires: {need}", reason))
    }

    text.add(required.keys().sorted().join(""))
    for folded in split.names(split.folded.filter(it => split.holder(it) == package)) {
      text.add("Provides: {folded} = {version}\n")
    }

    files["{name}.description"] = text + split.upgrade_notes(package, version, earlier)
    files["{name}.manifest"] = split.manifest(package)
  }

  kept = names_of(earlier).filter(name => split.is_kept(name)).map(name => "{name} is kept\n")
  Expected { files, reasons, kept: kept.join("") }
}

// What a later release should learn from this one.
pub fn packages_of(world: World) -> List<Earlier> {
  split = Split(world)
  split.packages().map(package => Earlier {
    name: split.name(package),
    paths: split.paths_of(package),
    directories: split.paths_of(package).filter(path => world.has_directory(path)),
    is_runtime: package == "runtime",
  })
}

// Returns a file that the program wrote without its reasons, but leaves in any that's false.
pub fn Expected.without_reasons(self, file: Str, text: Str) -> Text {
  var stripped = "", rest = text.lines().reversed()
  while rest.pop() is some(line) {
    if line.starts_with("Requires: ") {
      reason = rest.pop() else "nothing"
      is_true = @reasons.has(("{file} {line}", reason.trim_prefix("  ")))
      stripped.add(if is_true { "{line}\n" } else { "{line}, because of {reason}\n" })
    } else if file == "discarded" and line.cut('\t') is (path, rule) {
      is_true = @reasons.has((path, rule else ""))
      stripped.add(if is_true { "{path}\n" } else { "{path}, because of {rule else "nothing"}\n" })
    } else {
      stripped.add("{line}\n")
    }
  }

  if text.ends_with("\n") { stripped } else { stripped.trim_suffix("\n") }
}

pub fn Expected.is_ending_of(self, summary: Str) -> Bool {
  summary.strip_suffix(@kept) is some(rest) and rest.ends_with("\n") and not rest.contains("kept")
}
