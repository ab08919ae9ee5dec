// What the packages of earlier releases held.
import ./base_system { BaseSystem }
import ./lines { BadInput, BadLine }
import ./listing { Entry }
import ./packages { Name, Version }
import ./paths { is_below }
import ./policy { Policy }

// The file that lists a release's packages. Without it, a lost manifest would pass for a package
// that never existed, and its takeovers would be lost too. An older or hand-written index may not
// say which is the runtime package.
pub data Index { program: Name, version: Version, runtime: Name?, packages: List<Name> }

pub fn Index.text(self) -> Text {
  var text = "program {@program}\nversion {@version}\n"
  if @runtime is some(name) { text.add("runtime {name}\n") }
  text + @packages.map(name => "package {name}\n").join("")
}

// `file` is the name to use in messages.
pub fn Index.parse(file: Str, contents: [u8]) -> Index {
  var programs = List<Name>(), versions = List<Version>(), names = List<Name>()
  var runtimes = List<Name>()
  lines.for_each(file, contents, (_, line) => {
    if line.is_blank() { return }
    match line.cut(' ') {
      ("program", some(word)) if Name.of(word) is some(name) => programs.push(name)
      ("version", some(word)) if Version.of(word) is some(version) => versions.push(version)
      ("runtime", some(word)) if Name.of(word) is some(name) => runtimes.push(name)
      ("package", some(word)) if Name.of(word) is some(name) => names.push(name)
      else => fail BadLine("expected program NAME, version VERSION, runtime NAME or package NAME")
    }
  })

  if programs.size != 1 or versions.size != 1 or names.is_empty() {
    fail BadInput { message: "{file}: expected one program, one version and at least one package" }
  }

  if runtimes.size > 1 {
    fail BadInput { message: "{file}: expected at most one runtime line" }
  }

  runtime = runtimes.first()
  if runtime is some(name) and not names.has(name) {
    fail BadInput { message: "{file}: the runtime package, {name}, has no package line" }
  }

  Index { program: programs[0], version: versions[0], runtime, packages: names }
}

// Returns why this can't be a release that's earlier than the one being made. `files` are the names
// in its folder. The wrong folder would give wrong takeovers, and obsolete the wrong packages.
pub fn Index.objection(self, files: [Text], policy: Policy, version: Version) -> Text? {
  if @program != policy.program and not policy.former_names.has(@program) {
    return "it's a release of {@program}. If that was renamed, add the exception: formerly {@program}"
  }

  if @version == version {
    return "it has the same version, so no upgrade could replace it"
  }

  stray = try files.first_where(file => {
    file.strip_suffix(".manifest") is some(name) and not @packages.any(listed => listed == name)
  })

  "its index doesn't list {stray}"
}

// A package that had a path, and whether it had a directory there.
pub data Owner { name: Name, has_directory: Bool }

pub fn Owner.of(take name: Name, entry: Entry) -> Owner {
  claim result.name == old name and result.has_directory == (entry.content is :directory)

  Owner { name, has_directory: entry.content is :directory }
}

// A path has several owners if it moved between two earlier releases, or if they were made by a
// tool that lets packages share a directory.
pub type History {
  pub readonly indexes: List<Index> = [],
  pub readonly packages: Set<Name> = Set(),
  pub readonly owners: Map<Text, List<Owner>> = Map(),
}
  claim every _, owners in @owners {
    every owner in owners { @packages.has(owner.name) }
  }

pub fn History.new() -> History { History {} }

pub spec fn History.lists(self, owner: Owner, path: Text) -> Bool {
  @owners.get(path) is some(owners) and owners.has(owner)
}

pub spec fn History.held_file_or_link(self, package: Name, path: Text) -> Bool {
  @lists(Owner { name: package, has_directory: false }, path)
}

pub spec fn History.held(self, package: Name, path: Text) -> Bool {
  @held_file_or_link(package, path) or @lists(Owner { name: package, has_directory: true }, path)
}

// A manifest that's written by hand may have no line for the directory itself.
pub spec fn History.held_below(self, package: Name, directory: Text) -> Bool {
  any path, owners in @owners {
    is_below(path, directory) and any owner in owners { owner.name == package }
  }
}

// If an index doesn't say which is its runtime package, any of its packages may have been.
pub fn History.was_runtime(self, package: Name) -> Bool {
  @indexes.any(index => index.packages.has(package) and (index.runtime else package) == package)
}

pub fn History.add_index(edit self, take index: Index) { @indexes.push(index) }

// Each path is filed by where it really is on `base`, which is how this build has to spell it.
pub fn History.add(edit self, package: Name, manifest: [Entry], base: BaseSystem) {
  claim @indexes == old @indexes
  claim every name: Name {
    @packages.has(name) == (name == package or (old @packages).has(name))
  }

  claim every owner: Owner, path: Text {
    @lists(owner, path)
      == ((old self).lists(owner, path) or any entry in manifest {
        owner == Owner.of(package, entry) and base.real_path(entry.path) == path
      })
  }

  @packages.add(package)
  for entry in manifest {
    @owners.get_or_insert(base.real_path(entry.path), []).push_unique(Owner.of(package, entry))
  }
}

test "an index reads back as it was written" {
  runtime: Name? = each(none, "foo-dev")
  index = Index { program: "foo", version: "1:2.0~rc1-1", runtime, packages: ["foo", "foo-dev"] }
  expect Index.parse("index", index.text()) == index
}

expect Index.parse("index", "program foo\nversion 1\npackage ../x") fails BadInput {
  message: "index:3: expected program NAME, version VERSION, runtime NAME or package NAME",
}

expect Index.parse(
  "index",
  each("", "program a\nversion 1", "program a\nversion 1\nversion 2\npackage a"),
) fails BadInput { .. }
