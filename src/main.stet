// The splitpkg command. Only this module reads and writes files.
import cli
import file_trees
import io
import system
import ./documents { Document, Writer }
import ./history { History, Index }
import ./lines { BadInput }
import ./listing
import ./packages { Name, Version }
import ./placement { Stopped }
import ./policy { Policy }
import ./release
import ./tree { Tree }

// Divides one program's installed files into packages, and writes their manifests and descriptions.
data Options {
  program: Name,             // the program's name
  version: Version,          // the version of this release
  listing: cli.File,         // the build's files
  policy: cli.File,          // the distribution's splitting policy
  exceptions: cli.File?,     // this program's exceptions to the policy
  previous: List<cli.File>,  // an earlier release that users may upgrade from
  first_release: Bool,       // there's no earlier release
  out: cli.File,             // a new or empty folder for the results
} where first_release == previous.is_empty(), "give either --previous or --first-release"

Options is cli.Cli {
  program as "PROGRAM", version as "VERSION", previous as "--previous FOLDER", out as "--out FOLDER"
}

data NotWritten { message: Text }

fn read_policy(options: Options) -> Policy {
  var policy = Policy(options.program)
  policy.read(:policy, "{options.policy}", io.read(options.policy.path()))
  if options.exceptions is some(file) { policy.read(:exceptions, "{file}", io.read(file.path())) }
  policy
}

fn read_history(options: Options, policy: Policy) -> History {
  var history = History()
  for release in options.previous {
    folder = release.path()
    index = Index.parse("{release}/index", io.read("{folder}/index"))
    if index.objection(io.list_names(folder), policy, options.version) is some(objection) {
      fail BadInput { message: "{release} can't be the previous release: {objection}" }
    }

    for name in index.packages {
      file = "{name}.manifest"
      history.add(name, listing.parse("{release}/{file}", io.read("{folder}/{file}")))
    }
  }

  history
}

// The folder appears whole or not at all, so a later step of the build never sees part of a
// release.
fn save(folder: Path, documents: [Document]) {
  settings = system.TreeOptions {
    max_total_bytes: Size.largest(),
    mode: 0o666,
    allow_empty_target: true,
  }

  file_trees.save_tree_with(folder, settings, (edit writer) => {
    for document in documents {
      writer.add_file(document.name, fill: add => add(document.text))
    }
  }) catch e {
    fail NotWritten { message: "{e.detail()}" }
  }
}

fn run(options: Options) {
  listed = listing.parse("{options.listing}", io.read(options.listing.path()))
  tree = Tree("{options.listing}", listed)
  policy = read_policy(options)
  split = release.split(tree, policy, read_history(options, policy), options.version)
  for warning in split.warnings { complain("warning: {warning}") }

  writer = Writer { tree, policy, release: split }
  save(options.out.path(), writer.documents())
  Console.print(writer.summary().trim_end())
}

fn complain(message: Str) { io.print_error("splitpkg: {message}") }

fn main() -> u8 {
  options = cli.read<Options>("splitpkg") catch e { return cli.report(e) }
  run(options) catch failure {
    (exit_code, messages): (u8, List<Text>) = match failure {
      Stopped(stopped) => (1, stopped.problems)
      BadInput(bad) => (2, [bad.message])
      io.Error(unreadable) => (2, [unreadable.unquoted()])
      NotWritten(unwritten) => (3, [unwritten.message])
    }

    for message in messages { complain(message) }
    return exit_code
  }

  0
}
