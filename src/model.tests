// A slow, plain model of a split, written from the rules. It calls nothing of the program's.

pub table Place | path: Str {
  top_file      | "/f"
  a_x           | "/a/x"
  a_y           | "/a/y"
  a_de_x        | "/a/de/x"
  a_de_y        | "/a/de/y"
  b_x           | "/b/x"
  b_fr          | "/b/fr"
}

pub table Shape | target: Str {
  small         | ""
  large         | ""
  directory     | ""
  to_x          | "x"
  to_b_x        | "/b/x"
  to_de         | "/a/de"
  up_to_f       | "../f"
  through_fr    | "/b/fr/../y"
}

// `covers` lists every path that the pattern matches, and `specificity` is counted by hand.
pub table Glob | text: Str      | specificity: Int | covers: Str {
  below_a      | "/a/**"        | 1                | "/a /a/x /a/y /a/de /a/de/x /a/de/y"
  in_b         | "/b/*"         | 1                | "/b/x /b/fr"
  any_x        | "/**/x"        | 1                | "/a/x /a/de/x /b/x"
  a_y          | "/a/**/y"      | 2                | "/a/y /a/de/y"
  locale       | `/*/{lang}/**` | 1                | "/a/de /a/de/x /a/de/y /b/fr"
  only_f       | "/f"           | 101              | "/f"
  only_a_x     | "/a/x"         | 102              | "/a/x"
}

// A package's name, or "discard".
pub table Verb  | keyword: Str    | outcome: Str {
  runtime       | "runtime"       | "foo"
  development   | "development"   | "foo-dev"
  documentation | "documentation" | "foo-doc"
  german        | "language:de"   | "foo-lang-de"
  discard       | "discard"       | "discard"
}

pub type Few<T> = List<T> where it.size <= 5

pub data World {
  shapes: [Shape; 7],  // one for each Place
  missing: Place?,
  rules: Few<(Verb, Glob, Bool)>,  // true for an exception
  is_a_system: Bool,
  folds: Bool,
  earlier: Few<(Verb, Place)>,
}

pub fn World.shape(self, path: Str) -> Shape? {
  if path is "/a" | "/a/de" | "/b" { return :directory }
  place = try Place.all.first_where(place => place.path == path)
  if @missing == place { none } else { @shapes[Int(place)] }
}

pub fn World.paths(self) -> List<Text> {
  var paths: List<Text> = ["/a", "/a/de", "/b"]
  for place in Place.all {
    if @missing != place { paths.push(place.path) }
  }

  paths.sorted()
}

pub fn Shape.size(self) -> Int {
  match self {
    :small => 5
    :large => 20
    else => @target.size
  }
}

fn parent_of(path: Str) -> Text { path.cut_last('/').0 }

// The policy always has `runtime /**`. Returns "tie" if the most specific rules disagree.
fn World.by_rules(self, path: Str) -> Text {
  var best = 0, outcomes: List<Text> = ["foo"]
  for (verb, glob, is_exception) in @rules {
    if not glob.covers.words().has(path) { continue }
    specificity = glob.specificity + if is_exception { 1000 } else { 0 }
    if specificity > best {
      best = specificity
      outcomes.clear()
    }

    if specificity == best { outcomes.push_unique(verb.outcome) }
  }

  if outcomes.size == 1 { outcomes[0] } else { "tie" }
}

fn World.unfolded_owner(self, path: Str) -> Text {
  if path == "" or (path == "/a" and @is_a_system) { return "system" }
  var inside = List<Text>()
  for child in @paths() {
    if parent_of(child) == path { inside.push_unique(@unfolded_owner(child)) }
  }

  inside.retain(owner => owner != "discard")
  if inside.is_empty() { @by_rules(path) } else if inside.size == 1 { inside[0] } else { "foo" }
}

// If `folds` is set, documentation and language packages of under 10 bytes are folded.
pub fn World.owner(self, path: Str) -> Text {
  owner = @unfolded_owner(path)
  if not @folds or owner is not "foo-doc" | "foo-lang-de" { return owner }
  held = @paths().filter(other => @unfolded_owner(other) == owner)
  if held.sum(other => @shape(other)?.size() else 0) < 10 { "foo" } else { owner }
}

type Resolved = found(Text) | outside | broken

// Adds the owner of everything on the way to `owners`.
fn World.resolve(self, from: Str, target: Str, depth: Int, edit owners: Set<Text>) -> Resolved {
  if depth > 7 { return :broken }
  var here: Text = if target.starts_with("/") { "" } else { from }
  names = target.trim_prefix("/").split('/').list()
  for at, name in names {
    if here != "" and @shape(here) != :directory { return :broken }
    if name == ".." {
      here = parent_of(here)
      continue
    }

    next = "{here}/{name}"
    var reached = Resolved.outside
    if @shape(next) is some(shape) and @owner(next) != "discard" {
      owners.add(@owner(next))
      reached = if shape.target == "" {
        :found(next)
      } else {
        @resolve(here, shape.target, depth + 1, edit owners)
      }
    }

    if reached is :outside and names[at..].has("..") { return :broken }
    :found(path) = reached else return reached
    here = path
  }

  :found(here)
}

// What the release should say, as sorted lines, or none if the build should stop. The policy always
// has `external other /**`.
pub fn World.facts(self) -> List<Text>? {
  if @paths().any(path => @unfolded_owner(path) == "tie") { return none }

  var facts = Set<Text>()
  for path in @paths() {
    owner = @owner(path)
    facts.add("{owner} has {path}")
    if owner is "system" | "discard" { continue }

    var needed = Set.of([@owner(parent_of(path))])
    if @shape(path) is some(shape) and shape.target != "" {
      match @resolve(parent_of(path), shape.target, 0, edit needed) {
        :found(_) => {}
        :outside => needed.add("other")
        :broken => return none
      }
    }

    for other in needed {
      if other != owner and other != "system" { facts.add("{owner} requires {other}") }
    }

    for (verb, place) in @earlier {
      if place.path == path and verb.outcome != owner {
        facts.add("{owner} takes {path} from {verb.outcome}")
      }
    }
  }

  facts.keys().sorted()
}
