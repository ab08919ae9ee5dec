// Compares what's written with the model, on generated builds.
import ./history { History }
import ./listing
import ./model { Earlier }
import ./samples { listing_of, policy_of }
import ./worlds { Couple, Few, Place, World }

table Former    | text: Str {
  runtime       | "foo"
  development   | "foo-dev"
  documentation | "foo-doc"
  german        | "foo-lang-de"
  libraries     | "foo-libs"
  gone          | "foo-extras"
}

// An earlier release, whose packages hold one path each. If its index names the runtime package,
// that's the first.
data Past {
  first: (Former, Place),
  others: Few<(Former, Place)>,
  names_runtime: Bool,
  is_renamed: Bool,
  uses_system_links: Bool,
}

fn Past.program(self) -> Str {
  if @is_renamed { "bar" } else { "foo" }
}

fn Past.packages(self, world: World) -> List<Earlier> {
  ([@first] + @others).map(((former, place)) => Earlier {
    name: former.text,
    paths: [if @uses_system_links { world.base.respelled(place.path) } else { place.path }],
    is_runtime: former == @first.0 or not @names_runtime,
    program: @program(),
  })
}

fn Past.index(self) -> Text {
  runtime = if @names_runtime { "runtime {@first.0.text}\n" } else { "" }
  packages = ([@first] + @others).map(((former, _)) => "package {former.text}\n")
  "program {@program()}\nversion 1\n{runtime}" + packages.join("")
}

fn written(world: World, pasts: [Past]) -> List<Document>? {
  tree = Tree("list", listing.parse("list", world.listing()))
  policy = policy_of([world.statements(false)], [world.statements(true)])
  var history = History()
  for past in pasts {
    history.add_index(Index.parse("index", past.index()))
    for package in past.packages(world) {
      name = Name.of(package.name) else panic("each former name is one word")
      manifest = listing.parse("manifest", listing_of(package.paths.map(path => path[..])))
      history.add(name, manifest, policy.base)
    }
  }

  split = release.split(tree, policy, history, "2") catch _ { return none }
  Writer { tree, policy, release: split }.documents()
}

test "every file of a release is the model's" (world: World, pasts: Couple<Past>) {
  expected = model.release_of(world, "2", pasts.flat_map(past => past.packages(world))) else {
    expect written(world, pasts) is none
    return
  }

  documents = written(world, pasts) else []
  expect documents.map(document => copy document.name).sorted() == expected.files.keys().sorted()
  for document in documents {
    expect expected.without_reasons(document.name, document.text) == expected.files[document.name]
  }
}
