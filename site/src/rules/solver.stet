// Finds the cheapest words that reach some rods. A storm doesn't have to trust this search, since
// its rods are put wherever the words end.
import ./balloons { is_blocked }
import ./bolt { Bolt }
import ./path { Spot, spot_after }
import ./words

// A word that ends on a rod. A set of rods is an Int with a bit for each, and this has one bit.
data Candidate { word: Text, rods: Int }

data Plan { cost: Int = 0, words: List<Text> = [] }

// The cheapest plan for each set of rods that can be reached.
type Plans = Map<Int, Plan>

// Returns an unblocked word for each rod, in the rods' order, or none if some rod can't be reached.
// The segments of `paid` cost nothing.
pub fn cheapest_words(rods: [Spot], balloons: [Spot], paid: Bolt = Bolt()) -> List<Text>? {
  var candidates = List<Candidate>()
  for i, rod in rods {
    for word in words.ending_at(rod) {
      if not is_blocked(word, balloons) { candidates.push(Candidate { word, rods: 1 << i }) }
    }
  }

  candidates.sort_by(candidate => candidate.word[..])
  plans = plans_below(candidates, 0, paid)
  best = try plans.get((1 << rods.size) - 1)
  rods.filter_map(rod => best.words.first_where(word => spot_after(word) == rod))
}

// The candidates are in alphabetical order, and share their first `depth` letters, which the
// caller pays for.
fn plans_below(candidates: [Candidate], depth: Int, paid: Bolt) -> Plans {
  var plans: Plans = Map(), rest = candidates
  plans[0] = Plan {}
  while rest.first() is some(first) {
    if first.word.size == depth {
      plans[first.rods] = Plan { words: [first.word] }
      rest = rest[1..]
    } else {
      segment = first.word[..depth + 1]
      count = rest.partition_point(other => other.word.starts_with(segment))
      toll = if paid.segments.has(segment) { 0 } else { 1 }
      plans = with_branch(plans, plans_below(rest[..count], depth + 1, paid), toll)
      rest = rest[count..]
    }
  }

  plans
}

// Improves on the plans wherever it's worth paying the toll to enter a branch.
fn with_branch(plans: Plans, branch: Plans, toll: Int) -> Plans {
  var best = plans
  for rods, plan in plans {
    for more_rods, more in branch {
      if rods & more_rods != 0 { continue }
      cost = plan.cost + toll + more.cost
      if best.get(rods | more_rods) is some(known) and known.cost <= cost { continue }
      best[rods | more_rods] = Plan { cost, words: plan.words + more.words }
    }
  }

  best
}
