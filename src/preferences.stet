// Which of two chains a paper should take. A chain is only as good as its simplest method, and each
// further hop or small group adds error.
import ./chains { Hop }

// The higher is the better chain. Each field only breaks a tie between those above it.
pub data Preference is Ordered {
  simplest_method: Int,   // its position in `Method`, so a richer one is higher
  shortness: Int,         // minus the number of hops
  smallest_group: Int,    // of those that the hops lead to, up to `ample_group`
  first_shared: Int,      // the first hop's share of marks
  first_candidates: Int,  // the first hop's candidates
}

// When chains are compared, a larger group than this counts for no more.
const ample_group = 100

pub fn preference(chain: [Hop]) -> Preference {
  claim is_preference(result, chain)

  simplest = chain.map(hop => Int(hop.method())).min() else panic("the chain has a hop")
  smallest = chain.map(hop => hop.target_candidates).min() else panic("the chain has a hop")
  Preference {
    simplest_method: simplest,
    shortness: -chain.size,
    smallest_group: min(smallest, ample_group),
    first_shared: chain[0].evidence.shared,
    first_candidates: chain[0].evidence.candidates,
  }
}

pub spec fn is_preference(rank: Preference, chain: [Hop]) -> Bool {
  opaque

  chain.size > 0
    and rank.simplest_method == richness(chain)
    and rank.shortness == -chain.size
    and rank.smallest_group <= 100
    and (every hop in chain { rank.smallest_group <= hop.target_candidates })
    and (rank.smallest_group == 100
      or any hop in chain { rank.smallest_group == hop.target_candidates })
    and rank.first_shared == chain[0].evidence.shared
    and rank.first_candidates == chain[0].evidence.candidates
}

// How rich the simplest method of these hops is, from 0 to 2.
spec fn richness(hops: [Hop]) -> Int {
  if any hop in hops { hop.method() is :mean } { return 0 }
  if any hop in hops { hop.method() is :linear } { return 1 }
  2
}

// A richer chain is better than another whatever their groups, and so is a shorter one as rich.
pub spec fn outranks(a: [Hop], b: [Hop]) -> Bool {
  richness(a) > richness(b) or (richness(a) == richness(b) and a.size < b.size)
}

// `b` leads to a group of under 100, and every group that `a` leads to is larger than that one.
spec fn has_larger_groups(a: [Hop], b: [Hop]) -> Bool {
  any small in b {
    small.target_candidates < 100
      and every hop in a { hop.target_candidates > small.target_candidates }
  }
}

// The order of preference as NOTES.md words it, which claims use in place of `Preference`.
pub spec fn is_better(a: [Hop], b: [Hop]) -> Bool {
  if outranks(a, b) { return true }
  if outranks(b, a) or a.size == 0 { return false }
  if has_larger_groups(a, b) { return true }
  if has_larger_groups(b, a) { return false }
  (ours, theirs) = (a[0].evidence, b[0].evidence)
  ours.shared > theirs.shared
    or (ours.shared == theirs.shared and ours.candidates > theirs.candidates)
}

pub proof fn preference_agrees(lower: Preference?, higher: Preference?, a: [Hop], b: [Hop]) {
  claim if lower is some(low)
      and higher is some(high)
      and low <= high
      and is_preference(low, a)
      and is_preference(high, b) {
    not is_better(a, b) and not outranks(a, b)
  }
}
