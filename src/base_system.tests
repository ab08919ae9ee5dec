import ./worlds { Couple, Few }

type Name = a | b | c
data Spot { first: Name, rest: Couple<Name> }

fn Spot.path(self) -> Text { ([@first] + @rest).map(name => "/{name.name}").join("") }

test "a file is found however any links let its path be spelled" (links: Few<(Spot, Spot)>) {
  var base = BaseSystem()
  for (path, target) in links {
    base.add_link(path.path(), target.path()) catch _ { continue }
  }

  for _, directory in base.links {
    file = "{directory}/file"
    var spellings: List<Text> = [file]
    for _ in 0..3 {
      for spelled in copy spellings {
        for link, target in base.links {
          if spelled.strip_prefix("{target}/") is some(rest) {
            spellings.push_unique("{link}/{rest}")
          }
        }
      }
    }

    for spelled in spellings { expect base.real_path(spelled) == file }
  }
}

test "a link's own path stays as it is, and so does one that only begins like it" {
  var base = BaseSystem()
  base.add_link("/lib", "/usr/lib")
  path = each("/", "/lib", "/lib64/a", "/opt/lib/a")
  expect base.real_path(path) == path
}
