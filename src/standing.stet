// What became of each package of an earlier release. The declarations about it all go by this.
import ./history { History }
import ./packages { Name, Package }
import ./policy { Policy }

// A package that's still made, by this release or by another program, has newer versions. One that
// stays installed beside this release shares its directories, as a takeover would force it out. A
// package is external if the policy says that another program ships it.
pub table Standing    | is_still_made: Bool | shares_directories: Bool | is_obsoleted: Bool {
  shipped             | true                | false                    | false
  folded              | false               | false                    | true
  folded_and_external | true                | false                    | false
  moved               | true                | true                     | false
  kept                | false               | true                     | false
  gone                | false               | false                    | true
}

pub type Standings = Map<Name, Standing>

spec fn is_name_of_any(name: Name, packages: [Package], policy: Policy) -> Bool {
  any package in packages { policy.name_of(package) == name }
}

spec fn has_standing(
  name: Name,
  standing: Standing,
  shipped: [Package],
  folded: [Package],
  policy: Policy,
) -> Bool {
  is_shipped = is_name_of_any(name, shipped, policy)
  is_folded = is_name_of_any(name, folded, policy)
  is_external = policy.is_external(name)
  is_dropped = not is_shipped and not is_folded and not is_external
  match standing {
    :shipped => is_shipped
    :folded => not is_shipped and is_folded and not is_external
    :folded_and_external => not is_shipped and is_folded and is_external
    :moved => not is_shipped and not is_folded and is_external
    :kept => is_dropped and policy.asks_to_keep(name)
    :gone => is_dropped and not policy.asks_to_keep(name)
  }
}

// Whether each earlier package has its true standing, and no other name has one.
pub spec fn are_standings(
  standings: Standings,
  shipped: [Package],
  folded: [Package],
  policy: Policy,
  history: History,
) -> Bool {
  (every name: Name { standings.has(name) == history.packages.has(name) })
    and every name, standing in standings { has_standing(name, standing, shipped, folded, policy) }
}

fn names_of(packages: [Package], policy: Policy) -> Set<Name> {
  claim every name: Name { result.has(name) == is_name_of_any(name, packages, policy) }

  Set.of(packages.map(package => policy.name_of(package)))
}

// `shipped` and `folded` are this release's packages. A folded one can't be kept, since its holder
// provides its name.
pub fn of_earlier_packages(
  shipped: [Package],
  folded: [Package],
  policy: Policy,
  history: History,
) -> Standings {
  claim are_standings(result, shipped, folded, policy, history)

  shipped_names = names_of(shipped, policy)
  folded_names = names_of(folded, policy)
  external_names = policy.external_names()
  var standings = Standings()
  for name in history.packages {
    invariant every done: Name {
      standings.has(done) == (history.packages.has(done) and not _rest.has(done))
    }

    invariant every done, standing in standings {
      has_standing(done, standing, shipped, folded, policy)
    }

    standings[name] = if shipped_names.has(name) {
      :shipped
    } else if folded_names.has(name) {
      if external_names.has(name) { :folded_and_external } else { :folded }
    } else if external_names.has(name) {
      :moved
    } else if policy.asks_to_keep(name) {
      :kept
    } else {
      :gone
    }
  }

  standings
}
