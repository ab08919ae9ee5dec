// Choosing among the rules that match one path.

// How specific a pattern is, and how specific a rule is. The fields are compared in this order.
pub data Specificity { is_whole_path: Bool, literal_characters: Int }
pub data Rank { is_exception: Bool, specificity: Specificity }

Specificity is Ordered
Rank is Ordered

// A rule that matches, and what it says. `origin` is where it's written and its pattern, such as
// "policy:12 (/usr/include/**)".
pub data Candidate<T> { rank: Rank, answer: T, origin: Text }

// The numbers are positions among the candidates.
pub type Verdict = unmatched | decided(Size) | tied(Size, Size)

spec fn outranks(a: Rank, b: Rank) -> Bool {
  if a.is_exception != b.is_exception { return a.is_exception }
  if a.specificity.is_whole_path != b.specificity.is_whole_path {
    return a.specificity.is_whole_path
  }

  a.specificity.literal_characters > b.specificity.literal_characters
}

spec fn is_most_specific<T>(candidates: [Candidate<T>], at: Int) -> Bool {
  0 <= at < candidates.size
    and every other in candidates { not outranks(other.rank, candidates[at].rank) }
}

pub fn decide<T: Equal>(candidates: [Candidate<T>]) -> Verdict {
  claim (result is :unmatched) == candidates.is_empty()
  claim if result is :decided(at) { is_most_specific(candidates, at) }
  claim if result is :tied(first, second) {
    is_most_specific(candidates, first)
      and is_most_specific(candidates, second)
      and candidates[second].answer != candidates[first].answer
  }

  // No rule is overruled except by a more specific one, so their order can't matter.
  claim if result is :decided(at) {
    every other in candidates {
      other.answer == candidates[at].answer or outranks(candidates[at].rank, other.rank)
    }
  }

  best = candidates.find_max_by(candidate => candidate.rank) else return :unmatched
  for at, other in candidates {
    if other.rank == candidates[best].rank and other.answer != candidates[best].answer {
      return :tied(best, at)
    }
  }

  :decided(best)
}
