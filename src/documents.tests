// Compares what's written with the model, on generated builds.
import ./history { History }
import ./listing
import ./model { Earlier }
import ./samples { listing_of, policy_of }
import ./worlds { Couple, Few, Place, World }

table Former    | text: Str {
  runtime       | "foo"
  development   | "foo-dev"
  documentation | "foo-doc"
  german        | "foo-lang-de"
  libraries     | "foo-libs"
  gone          | "foo-extras"
}

// An earlier path is one of the build's places, unless it's shifted above or below one.
type Shift = above | below | far_below

fn shifted(place: Place, shift: Shift?) -> Text {
  match shift {
    some(:above) if place is not :top_file => place.path.cut_last('/').0
    some(:below) => "{place.path}/x"
    some(:far_below) => "{place.path}/de/x"
    else => place.path
  }
}

// An earlier release, whose packages hold one path each. If its index names the runtime package,
// that's the first.
data Past {
  first: (Former, Place, Shift?),
  others: Few<(Former, Place, Shift?)>,
  names_runtime: Bool,
  is_renamed: Bool,
  has_other_names: Bool,  // with bar in place of foo, whatever the program is called
  uses_system_links: Bool,
  has_directories: Bool,  // and not files
}

fn Past.program(self) -> Str {
  if @is_renamed { "bar" } else { "foo" }
}

fn Past.name(self, former: Former) -> Text {
  if @has_other_names { former.text.replace("foo", "bar") } else { former.text }
}

fn Past.packages(self, world: World) -> List<Earlier> {
  ([@first] + @others).map(((former, place, shift)) => {
    real = shifted(place, shift)
    path = if @uses_system_links { world.base.respelled(real) } else { real }
    Earlier {
      name: @name(former),
      paths: [path],
      directories: if @has_directories { [path] } else { [] },
      is_runtime: former == @first.0 or not @names_runtime,
      program: @program(),
    }
  })
}

fn Past.index(self) -> Text {
  runtime = if @names_runtime { "runtime {@name(@first.0)}\n" } else { "" }
  packages = ([@first] + @others).map(((former, _, _)) => "package {@name(former)}\n")
  "program {@program()}\nversion 1\n{runtime}" + packages.join("")
}

// The release's files and its summary.
fn written(world: World, pasts: [Past]) -> (List<Document>, Text)? {
  tree = Tree("list", listing.parse("list", world.listing()))
  policy = policy_of([world.statements(false)], [world.statements(true)])
  var history = History()
  for past in pasts {
    history.add_index(Index.parse("index", past.index()))
    for package in past.packages(world) {
      name = Name.of(package.name) else panic("each former name is one word")
      entries = package.paths.map(path => if past.has_directories { "{path}/" } else { copy path })
      manifest = listing.parse("manifest", listing_of(entries.map(entry => entry[..])))
      history.add(name, manifest, policy.base)
    }
  }

  split = release.split(tree, policy, history, "2") catch _ { return none }
  writer = Writer { tree, policy, release: split }
  (writer.documents(), writer.summary())
}

test "every file of a release is the model's" (world: World, pasts: Couple<Past>) {
  expected = model.release_of(world, "2", pasts.flat_map(past => past.packages(world))) else {
    expect written(world, pasts) is none
    return
  }

  (documents, summary) = written(world, pasts) else panic("a sound build was stopped")
  expect expected.is_ending_of(summary)
  expect documents.map(document => copy document.name).sorted() == expected.files.keys().sorted()
  for document in documents {
    expect expected.without_reasons(document.name, document.text) == expected.files[document.name]
  }
}

// All that says where a file goes, or none if the build stops.
fn placements(world: World, pasts: [Past]) -> List<Document>? {
  (try written(world, pasts)).0.filter(document => not document.name.ends_with(".description"))
}

test "keep never changes where a file goes" (world: World, pasts: Couple<Past>) {
  expect placements(world, pasts) == placements(World { ..world, keeps: [] }, pasts)
}

test "nothing obsoletes a package that the summary says is kept" (
  world: World,
  pasts: Couple<Past>,
) {
  (documents, summary) = written(world, pasts) else return
  for name in summary.lines().filter_map(line => line.strip_suffix(" is kept")) {
    for line in documents.flat_map(document => document.text.lines()) {
      expect not "{line} ".starts_with("Obsoletes: {name} ")
    }
  }
}
