// Compares what's written with the model, on generated builds.
import ./history { History }
import ./listing
import ./model { Earlier }
import ./samples { listing_of, policy_of }
import ./worlds { Few, Place, World }

table Former    | text: Str {
  runtime       | "foo"
  development   | "foo-dev"
  documentation | "foo-doc"
  german        | "foo-lang-de"
  gone          | "foo-extras"
}

fn written(world: World, earlier: [Earlier]) -> List<Document>? {
  tree = Tree("list", listing.parse("list", world.listing()))
  policy = policy_of([world.statements(false)], [world.statements(true)])
  var history = History()
  for package in earlier {
    name = Name.of(package.name) else panic("each former name is one word")
    history.add(name, listing.parse("manifest", listing_of(package.paths.map(path => path[..]))))
  }

  split = release.split(tree, policy, history, "2") catch _ { return none }
  Writer { tree, policy, release: split }.documents()
}

test "every file of a release is the model's" (world: World, held: Few<(Former, Place)>) {
  earlier = held.map(((former, place)) => Earlier { name: former.text, paths: [place.path] })
  expected = model.release_of(world, "2", earlier) else {
    expect written(world, earlier) is none
    return
  }

  documents = written(world, earlier) else []
  expect documents.map(document => copy document.name).sorted() == expected.files.keys().sorted()
  for document in documents {
    expect expected.without_reasons(document.name, document.text) == expected.files[document.name]
  }
}
