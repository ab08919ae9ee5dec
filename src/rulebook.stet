// A set of rules, each of which gives an answer for the paths that match its pattern.
import ./pattern { Match, Pattern }
import ./ranking { Candidate, Rank }

// `origin` is where the rule is written, such as "policy:12".
pub data Rule<T> { pattern: Pattern, answer: T, is_exception: Bool, origin: Text }

// Rules are filed under their pattern's fixed start, so that thousands of exceptions for single
// files don't each have to be tried on every path.
pub type Rulebook<T> { by_start: Map<Text, List<Rule<T>>> }

pub fn Rulebook.new<T>() -> Rulebook<T> { Rulebook { by_start: Map() } }

pub fn Rulebook.add(edit self, take rule: Rule<T>) {
  @by_start.get_or_insert(rule.pattern.fixed_start(), []).push(rule)
}

fn Rule.rank(self) -> Rank {
  Rank {
    is_exception: @is_exception,
    is_whole_path: @pattern.is_whole_path(),
    weight: @pattern.weight,
  }
}

// Returns the rules that match `path`. `complete` fills in an answer that depends on the match.
pub fn Rulebook.candidates<T, U: Owned>(
  self,
  path: Str,
  complete: fn(T, Match) -> U,
) -> List<Candidate<U>> {
  names = path.split('/').list()
  var found = List<Candidate<U>>(), end = 0
  for name in names {
    end += name.size
    if @by_start.get(path[..end]) is some(rules) {
      for rule in rules {
        matched = rule.pattern.find(names[1..]) else continue
        answer = complete(rule.answer, matched)
        found.push(Candidate { rank: rule.rank(), answer, origin: rule.origin })
      }
    }

    end += 1
  }

  found
}
