// Compares what's written with the model, on generated builds.
import ./history { History }
import ./listing
import ./model { World }
import ./samples { listing_of, policy_of, tree_of }

fn tree_for(world: World) -> Tree {
  entries = world.paths().map(path => {
    shape = world.shape(path) else panic("a world's paths exist")
    if shape is :directory { return "{path}/" }
    if shape.target == "" { "{path} {shape.size()}" } else { "{path} -> {shape.target}" }
  })

  tree_of(entries.map(entry => entry[..]))
}

fn policy_for(world: World) -> Policy {
  var general = "runtime /**\nexternal other /**\n", local = ""
  if world.is_a_system { general.add("system /a\n") }
  if world.folds { general.add("fold documentation 10\nfold language 10\n") }
  for (verb, glob, is_exception) in world.rules {
    edit file = if is_exception { local } else { general }
    file.add("{verb.keyword} {glob.text}\n")
  }

  policy_of([general], [local])
}

// Reads the documents back, in the model's words.
fn facts_in(documents: [Document]) -> List<Text> {
  var facts = List<Text>()
  for document in documents {
    (owner, extension) = document.name.cut('.')
    var giver: Text? = none
    for line in document.text.lines() {
      fields = line.split('\t').list()
      words = line.words().list()
      if owner == "discarded" {
        facts.push("discard has {fields[0]}")
      } else if owner == "system-directories" {
        if fields[3] != "/" { facts.push("system has {fields[3]}") }
      } else if extension == "manifest" {
        facts.push("{owner} has {fields[3]}")
      } else if not line.starts_with(" ") {
        if words[0] == "Requires:" { facts.push("{owner} requires {words[1]}") }
        giver = if words[0] == "Takes-Over:" { words[1] } else { none }
      } else if giver is some(name) {
        facts.push("{owner} takes {words[0]} from {name}")
      }
    }
  }

  facts.sorted()
}

fn facts_written(world: World) -> List<Text>? {
  tree = tree_for(world)
  policy = policy_for(world)
  var history = History()
  for (verb, place) in world.earlier {
    name = Name.of(verb.outcome) else panic("each outcome is one word")
    history.add(name, listing.parse("manifest", listing_of([place.path])))
  }

  split = release.split(tree, policy, history, "2") catch _ { return none }
  facts_in(Writer { tree, policy, release: split }.documents())
}

test "owners, requirements and takeovers are the model's" (world: World) {
  expect facts_written(world) == world.facts()
}
