// A set of rules, each of which gives an answer for the paths that match its pattern.
import ./pattern { Match, Pattern, path_of }
import ./ranking { Candidate, Rank }

part proofs/rulebook

// `origin` is where the rule is written, such as "policy:12".
pub data Rule<T> { pattern: Pattern, answer: T, is_exception: Bool, origin: Text }

// Rules are filed under their pattern's fixed start, so that thousands of exceptions for single
// files don't each have to be tried on every path.
pub type Rulebook<T> {
  by_start: Map<Text, List<Rule<T>>>,
  // Every rule that was added, for the claims.
  pub readonly rules: ProofOnly<List<Rule<T>>>,
}
  claim every rule in @rules {
    any start, filed in @by_start {
      start == rule.pattern.start() and any other in filed { identical(other, rule) }
    }
  }
  claim every _, filed in @by_start {
    every rule in filed {
      any other in @rules { identical(other, rule) }
    }
  }

pub fn Rulebook.new<T>() -> Rulebook<T> {
  claim result.rules.size == 0

  Rulebook { by_start: Map(), rules: proof_only([]) }
}

pub fn Rulebook.add(edit self, take rule: Rule<T>) {
  claim identical(@rules, old @rules + [old rule])

  @rules = proof_only(@rules + [rule])
  @by_start.get_or_insert(rule.pattern.fixed_start(), []).push(rule)
}

// What each of the rules says.
pub fn Rulebook.answers<T: Copy + Equal>(self) -> List<T> {
  claim every answer: T {
    result.has(answer) == any rule in @rules { rule.answer == answer }
  }

  @by_start.values().flat_map(rules => rules.map(rule => copy rule.answer))
}

// Whole paths are equally specific, whether or not they're written with `{name}`.
fn Rule.rank(self) -> Rank {
  is_whole_path = @pattern.is_whole_path()
  weight = if is_whole_path { 0 } else { @pattern.weight }
  Rank { is_exception: @is_exception, is_whole_path, weight }
}

// Whether `candidate` is what the rule says of the path that has these names.
spec fn is_from<T, U>(
  candidate: Candidate<U>,
  rule: Rule<T>,
  names: [Str],
  complete: fn(T, Match) -> U,
) -> Bool {
  rule.pattern.find(names) is some(matched)
    and identical(candidate.answer, complete(rule.answer, matched))
    and candidate.origin == rule.origin
    and candidate.rank.is_exception == rule.is_exception
    and candidate.rank.is_whole_path == rule.pattern.is_whole_path()
    and candidate.rank.weight == if rule.pattern.is_whole_path() { 0 } else { rule.pattern.weight }
}

// Returns the rules that match `path`. `complete` fills in an answer that depends on the match.
pub fn Rulebook.candidates<T, U: Owned>(
  self,
  path: Str,
  complete: fn(T, Match) -> U,
) -> List<Candidate<U>> {
  // No rule is missed, wherever it's filed.
  claim if path.starts_with("/") {
    below_root = path.split('/').list()[1..]
    every rule in @rules {
      if rule.pattern.matches(below_root) {
        any candidate in result { is_from(candidate, rule, below_root, complete) }
      }
    }
  }

  claim every candidate in result {
    any rule in @rules {
      is_from(candidate, rule, path.split('/').list()[1..], complete)
    }
  }

  names = path.split('/').list()
  var found = List<Candidate<U>>(), end = 0
  for depth, name in names {
    invariant end == path_of(names[..depth]).size

    invariant every rule in @rules {
      if path.starts_with("/")
          and rule.pattern.matches(names[1..])
          and rule.pattern.depth() < depth {
        any candidate in found { is_from(candidate, rule, names[1..], complete) }
      }
    }

    end += name.size
    prove if path.starts_with("/") { path.bytes[..end] == path_of(names[1..][..depth]) } by {
      starts_with_its_names(path, names, depth)
    }

    prove every rule in @rules {
      if rule.pattern.matches(names[1..]) and rule.pattern.depth() == depth {
        rule.pattern.start() == path_of(names[1..][..depth])
      }
    } by {
      pattern.match_has_start(rule.pattern, names[1..])
    }

    spec before = found
    if @by_start.get(path[..end]) is some(rules) {
      for done, rule in rules {
        invariant before.size <= found.size and identical(found[..before.size], before)

        invariant every other in rules[..done] {
          if other.pattern.matches(names[1..]) {
            any candidate in found { is_from(candidate, other, names[1..], complete) }
          }
        }

        matched = rule.pattern.find(names[1..]) else continue
        answer = complete(rule.answer, matched)
        found.push(Candidate { rank: rule.rank(), answer, origin: rule.origin })
      }
    }

    end += 1
  }

  found
}
