// Which package is whose parent. Every line of parents ends at the runtime package.
import ./packages { Kind, Package }

// A kind that isn't in `parents` is a child of the runtime package. `generations` says how many
// other ancestors each of the rest has.
pub type Hierarchy { parents: Map<Kind, Package>, generations: Map<Kind, Size> }
  where every kind, parent in parents {
    depth_in(generations, parent.kind()) < depth_in(generations, kind)
  }

fn depth_in(generations: Map<Kind, Size>, kind: Kind) -> Int {
  if kind is :runtime { 0 } else { 1 + (generations.get(kind) else 0) }
}

// Each of these kinds has the next as its parent, and the last has the first.
pub data Loop { kinds: List<Kind> }

pub fn Hierarchy.flat() -> Hierarchy { Hierarchy { parents: Map(), generations: Map() } }

// The runtime package can't be one of the children.
pub fn Hierarchy.new(take parents: Map<Kind, Package>) -> Hierarchy {
  var generations = Map<Kind, Size>()
  for child, _ in parents {
    var line = Set<Kind>(), kind = copy child
    while not generations.has(kind) and parents.get(kind) is some(parent) {
      if not line.add(kind) {
        kinds = line.keys()
        start = kinds.find(kind) else panic("the line already has this kind")
        fail Loop { kinds: copy kinds[start..] }
      }

      kind = parent.kind()
    }

    for below in reverse line.keys() {
      generations[below] = depth_in(generations, parents[below].kind())
    }
  }

  Hierarchy { parents, generations }
}

// How many steps it is to the runtime package.
pub fn Hierarchy.depth(self, package: Package) -> Int {
  claim result >= 0 and (result == 0) == (package == :runtime)

  depth_in(@generations, package.kind())
}

// The runtime package has no parent, and gives itself.
pub fn Hierarchy.parent(self, package: Package) -> Package {
  claim package == :runtime or @depth(result) < @depth(package)

  @parents.get(package.kind()) else :runtime
}

// A package counts as its own ancestor.
pub spec fn Hierarchy.is_ancestor(self, ancestor: Package, package: Package) -> Bool {
  decreases @depth(package)
  claim if result { ancestor == package or @depth(ancestor) < @depth(package) }

  ancestor == package or (package != :runtime and @is_ancestor(ancestor, @parent(package)))
}

pub proof fn is_transitive(hierarchy: Hierarchy, top: Package, middle: Package, bottom: Package) {
  decreases hierarchy.depth(bottom)
  claim if hierarchy.is_ancestor(top, middle) and hierarchy.is_ancestor(middle, bottom) {
    hierarchy.is_ancestor(top, bottom)
  }

  if bottom != :runtime {
    is_transitive(hierarchy, top, middle, hierarchy.parent(bottom))
  }
}

pub fn Hierarchy.nearest_common_ancestor(self, first: Package, second: Package) -> Package {
  claim every other: Package {
    @is_ancestor(other, result) == (@is_ancestor(other, first) and @is_ancestor(other, second))
  }

  claim every below: Package {
    if @is_ancestor(first, below) or @is_ancestor(second, below) { @is_ancestor(result, below) }
  } by {
    // The result is an ancestor of both, and so of all that's below either.
    is_transitive(self, result, first, below)
    is_transitive(self, result, second, below)
  }

  var left = copy first, right = copy second
  while left != right {
    invariant every other: Package {
      (@is_ancestor(other, left) and @is_ancestor(other, right))
        == (@is_ancestor(other, first) and @is_ancestor(other, second))
    }

    if @depth(left) >= @depth(right) { left = @parent(left) } else { right = @parent(right) }
  }

  left
}

// Returns these packages and every package that's a parent, each once, with the deepest first.
pub fn Hierarchy.children_first(self, packages: [Package]) -> List<Package> {
  claim every package in packages { result.has(package) }
  claim every package: Package { @parent(package) == :runtime or result.has(@parent(package)) }
  claim every later in 0..result.size {
    every earlier in 0..later {
      result[earlier] != result[later] and @depth(result[earlier]) >= @depth(result[later])
    }
  }

  Set.of(packages + @parents.values()).keys().sorted_by(package => -@depth(package))
}
