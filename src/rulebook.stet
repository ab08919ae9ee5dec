// A set of rules, each of which gives an answer for the paths that match its pattern.
import ./pattern { Match, Pattern, path_of }
import ./ranking { Candidate, Rank }

part proofs/rulebook

// `origin` is where the rule is written and its pattern, such as "policy:12 (/usr/include/**)".
pub data Rule<T> { pattern: Pattern, answer: T, is_exception: Bool, origin: Text }

// The rules that have one fixed start, in the order that they were added. Each one's position is
// filed under a later name that its pattern spells out, so it's only tried on paths with that name.
type Shelf<T> {
  rules: List<Rule<T>> = [],
  by_name: Map<Text, List<Size>> = Map(),
  nameless: List<Size> = [],
}
  claim every at in 0..@rules.size {
    @nameless.has(at)
      or any name, filed in @by_name { filed.has(at) and @rules[at].pattern.spells(name) }
  }

// The name with the fewest rules so far is chosen, so that one that they all have isn't.
fn Shelf.add(edit self, take rule: Rule<T>) {
  claim identical(@rules, old @rules + [old rule])

  names = rule.pattern.later_names()
  if names.min_by(name => @by_name.get(name)?.size else 0) is some(name) {
    @by_name.get_or_insert(name, []).push(@rules.size)
  } else {
    @nameless.push(@rules.size)
  }

  @rules.push(rule)
}

// The positions, in order, of the rules that could match the path that has these names.
fn Shelf.shortlist(self, names: [Str]) -> List<Size> {
  claim every at, rule in @rules {
    if rule.pattern.matches(names) { result.has(at) }
  }

  var found = copy @nameless
  for done, name in names {
    invariant every key, filed in @by_name {
      if any other in names[..done] { other == key } {
        every at in filed { found.has(at) }
      }
    }

    if @by_name.get(name) is some(filed) { found.extend(filed) }
  }

  prove every at, rule in @rules {
    if rule.pattern.matches(names) { found.has(at) }
  } by {
    prove every name: Text {
      if rule.pattern.spells(name) {
        any other in names { other == name }
      }
    } by {
      pattern.match_has_name(rule.pattern, names, name)
    }
  }

  found.sort()
  found.dedup()
  found
}

// Rules are filed under their pattern's fixed start, so that thousands of exceptions for single
// files don't each have to be tried on every path.
pub type Rulebook<T> {
  by_start: Map<Text, Shelf<T>>,
  // Every rule that was added, for the claims.
  pub readonly rules: ProofOnly<List<Rule<T>>>,
}
  claim every rule in @rules {
    any start, shelf in @by_start {
      start == rule.pattern.start() and any other in shelf.rules { identical(other, rule) }
    }
  }
  claim every _, shelf in @by_start {
    every rule in shelf.rules {
      any other in @rules { identical(other, rule) }
    }
  }

pub fn Rulebook.new<T>() -> Rulebook<T> {
  claim result.rules.size == 0

  Rulebook { by_start: Map(), rules: proof_only([]) }
}

pub fn Rulebook.add(edit self, take rule: Rule<T>) {
  claim identical(@rules, old @rules + [old rule])

  @rules = proof_only(@rules + [rule])
  @by_start.get_or_insert(rule.pattern.fixed_start(), Shelf {}).add(rule)
}

// What each of the rules says.
pub fn Rulebook.answers<T: Copy + Equal>(self) -> List<T> {
  claim every answer: T {
    result.has(answer) == any rule in @rules { rule.answer == answer }
  }

  @by_start.values().flat_map(shelf => shelf.rules.map(rule => copy rule.answer))
}

fn Rule.rank(self) -> Rank {
  Rank { is_exception: @is_exception, specificity: @pattern.specificity }
}

// Whether `candidate` is what the rule says of the path that has these names.
spec fn is_from<T, U>(
  candidate: Candidate<U>,
  rule: Rule<T>,
  names: [Str],
  complete: fn(T, Match) -> U,
) -> Bool {
  rule.pattern.find(names) is some(matched)
    and identical(candidate.answer, complete(rule.answer, matched))
    and candidate.origin == rule.origin
    and candidate.rank.is_exception == rule.is_exception
    and candidate.rank.specificity == rule.pattern.specificity
}

// Returns the rules that match `path`. `complete` fills in an answer that depends on the match.
pub fn Rulebook.candidates<T, U: Owned>(
  self,
  path: Str,
  complete: fn(T, Match) -> U,
) -> List<Candidate<U>> {
  // No rule is missed, wherever it's filed.
  claim if path.starts_with("/") {
    below_root = path.split('/').list()[1..]
    every rule in @rules {
      if rule.pattern.matches(below_root) {
        any candidate in result { is_from(candidate, rule, below_root, complete) }
      }
    }
  }

  claim every candidate in result {
    any rule in @rules {
      is_from(candidate, rule, path.split('/').list()[1..], complete)
    }
  }

  names = path.split('/').list()
  var found = List<Candidate<U>>(), end = 0
  for depth, name in names {
    invariant end == path_of(names[..depth]).size

    invariant every rule in @rules {
      if path.starts_with("/")
          and rule.pattern.matches(names[1..])
          and rule.pattern.depth() < depth {
        any candidate in found { is_from(candidate, rule, names[1..], complete) }
      }
    }

    end += name.size
    prove if path.starts_with("/") { path.bytes[..end] == path_of(names[1..][..depth]) } by {
      starts_with_its_names(path, names, depth)
    }

    prove every rule in @rules {
      if rule.pattern.matches(names[1..]) and rule.pattern.depth() == depth {
        rule.pattern.start() == path_of(names[1..][..depth])
      }
    } by {
      pattern.match_has_start(rule.pattern, names[1..])
    }

    spec before = found
    if @by_start.get(path[..end]) is some(shelf) {
      shortlist = shelf.shortlist(names[1..])
      for done, at in shortlist {
        invariant before.size <= found.size and identical(found[..before.size], before)

        invariant every tried, other in shelf.rules {
          if shortlist[..done].has(tried) and other.pattern.matches(names[1..]) {
            any candidate in found { is_from(candidate, other, names[1..], complete) }
          }
        }

        rule = shelf.rules[at]
        matched = rule.pattern.find(names[1..]) else continue
        answer = complete(rule.answer, matched)
        found.push(Candidate { rank: rule.rank(), answer, origin: rule.origin })
      }
    }

    end += 1
  }

  found
}
