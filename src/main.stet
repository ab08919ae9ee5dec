// The splitpkg command. Only this module reads and writes files.
import cli
import file_trees
import io
import system
import ./base_system { BaseSystem }
import ./documents { Document, Writer }
import ./history { History, Index, Owner }
import ./lines { BadInput }
import ./listing { Entry }
import ./packages { Name, Version }
import ./placement { Stopped }
import ./policy { Policy, PolicyReader }
import ./release
import ./tree { Tree }

// Divides one program's installed files into packages, and writes their manifests and descriptions.
data Options {
  program: Name,             // the program's name
  version: Version,          // the version of this release
  listing: cli.File,         // the build's files
  policy: cli.File,          // the distribution's splitting policy
  exceptions: cli.File?,     // this program's exceptions to the policy
  previous: List<cli.File>,  // an earlier release that users may upgrade from
  first_release: Bool,       // there's no earlier release
  out: cli.File,             // a new or empty folder for the results
} where first_release == previous.is_empty(), "give either --previous or --first-release"

Options is cli.Cli {
  program as "PROGRAM", version as "VERSION", previous as "--previous FOLDER", out as "--out FOLDER"
}

data NotWritten { message: Text }

// Nothing is written except as part of a folder that appears whole or not at all. This and the
// claims on `run` are for the rule on saving in NOTES.md.
claim never uses files except [
  files.read,
  file_trees.save_tree_with,
  file_trees.TreeWriter.add_file,
]

fn read_policy(options: Options) -> Policy {
  var reader = PolicyReader(options.program)
  reader.read(:policy, "{options.policy}", io.read(options.policy.path()))
  if options.exceptions is some(file) { reader.read(:exceptions, "{file}", io.read(file.path())) }
  reader.finish()
}

fn index_path(release: cli.File) -> Path { "{release.path()}/index" }
fn manifest_path(release: cli.File, package: Name) -> Path { "{release.path()}/{package}.manifest" }

fn read_index(release: cli.File) -> Index {
  claim before Index.parse(_, contents) {
    any io.read(path, _) returned bytes { path == index_path(release) and bytes == contents }
  }

  claim if succeeds {
    any Index.parse(_, _) returned index { index == result }
  }

  Index.parse("{release}/index", io.read(index_path(release)))
}

// Reads a listing or a manifest. `file` is the name to use in messages.
fn read_entries(path: Path, file: Str) -> List<Entry> {
  claim if succeeds {
    any io.read(from, _) returned contents {
      from == path and result == listing.parse(file, contents)
    }
  }

  listing.parse(file, io.read(path))
}

// Whether this package's manifest was read from this release, and all of it is in the history.
spec fn has_manifest(history: History, release: cli.File, package: Name, base: BaseSystem) -> Bool {
  history.packages.has(package) and any read_entries(path, _) returned entries {
    path == manifest_path(release, package) and every entry in entries {
      history.lists(Owner.of(package, entry), base.real_path(entry.path))
    }
  }
}

spec fn has_release(history: History, release: cli.File, base: BaseSystem) -> Bool {
  any read_index(folder) returned index {
    folder == release
      and history.indexes.has(index)
      and every package in index.packages { has_manifest(history, release, package, base) }
  }
}

// Whether the history only says that a package held a path if a manifest of that package did.
spec fn is_from_manifests(history: History, releases: [cli.File], base: BaseSystem) -> Bool {
  every owner: Owner, path: Text {
    not history.lists(owner, path) or any read_entries(from, _) returned entries {
      (any release in releases { from == manifest_path(release, owner.name) })
        and any entry in entries {
          owner == Owner.of(owner.name, entry) and base.real_path(entry.path) == path
        }
    }
  }
}

// Whether each of the history's indexes was read from one of these releases.
spec fn is_from_indexes(history: History, releases: [cli.File]) -> Bool {
  every listed in history.indexes {
    any read_index(folder) returned index { index == listed and releases.has(folder) }
  }
}

fn read_history(options: Options, policy: Policy) -> History {
  claim if succeeds {
    every release in options.previous { has_release(result, release, policy.base) }
  }

  claim if succeeds { is_from_manifests(result, options.previous, policy.base) }
  claim if succeeds { is_from_indexes(result, options.previous) }

  var history = History()
  for at, release in options.previous {
    index = read_index(release)
    if index.objection(io.list_names(release.path()), policy, options.version) is some(objection) {
      fail BadInput { message: "{release} can't be the previous release: {objection}" }
    }

    history.add_index(index)
    for count, name in index.packages {
      invariant every done in options.previous[..at] { has_release(history, done, policy.base) }
      invariant every done in index.packages[..count] {
        has_manifest(history, release, done, policy.base)
      }

      manifest = read_entries(manifest_path(release, name), "{release}/{name}.manifest")
      history.add(name, manifest, policy.base)
    }
  }

  history
}

// The folder appears whole or not at all, so a later step of the build never sees part of a
// release.
fn save(folder: Path, documents: [Document]) {
  settings = system.TreeOptions {
    max_total_bytes: Size.largest(),
    mode: 0o666,
    allow_empty_target: true,
  }

  file_trees.save_tree_with(folder, settings, (edit writer) => {
    for document in documents {
      writer.add_file(document.name, fill: add => add(document.text))
    }
  }) catch e {
    fail NotWritten { message: "{e.detail()}" }
  }
}

fn run(options: Options) {
  // What's split is the whole of the listing, with the whole of every earlier release.
  claim before release.split(tree, policy, history, version) {
    version == options.version
      and (any read_entries(path, _) returned listed {
        path == options.listing.path() and tree.is_made_of(listed)
      })
      and (every earlier in options.previous { has_release(history, earlier, policy.base) })
      and is_from_manifests(history, options.previous, policy.base)
      and is_from_indexes(history, options.previous)
  }

  // What's saved is the text of that release, so nothing is saved if the build stops.
  claim before Writer.documents(writer) {
    any release.split(tree, policy, _, _) returned split {
      identical(writer.tree, tree)
        and identical(writer.policy, policy)
        and identical(writer.release, split)
    }
  }

  claim before save(folder, documents) {
    folder == options.out.path()
      and any Writer.documents(_) returned written { written == documents }
  }

  listed = read_entries(options.listing.path(), "{options.listing}")
  tree = Tree("{options.listing}", listed)
  policy = read_policy(options)
  split = release.split(tree, policy, read_history(options, policy), options.version)
  for warning in split.warnings { complain("warning: {warning}") }

  writer = Writer { tree, policy, release: split }
  save(options.out.path(), writer.documents())
  Console.print(writer.summary().trim_end())
}

fn complain(message: Str) { io.print_error("splitpkg: {message}") }

fn main() -> u8 {
  options = cli.read<Options>("splitpkg", reject_repeats: true) catch e { return cli.report(e) }
  run(options) catch failure {
    (exit_code, messages): (u8, List<Text>) = match failure {
      Stopped(stopped) => (1, stopped.problems)
      BadInput(bad) => (2, [bad.message])
      io.Error(unreadable) => (2, [unreadable.unquoted()])
      NotWritten(unwritten) => (3, [unwritten.message])
    }

    for message in messages { complain(message) }
    return exit_code
  }

  0
}
