// Looks for an order of the jobs that has few swaps, and for a lower bound on those of any order.

import ./annealing
import ./bounds
import ./exhaustive
import ./greedy
import ./grouping { Groups }
import ./proofs/forced { forced_swaps }
import ./proofs/repeats
import ./proofs/rivals { is_lower_bound }
import ./scoring { swaps_of }
import ./workshop { Workshop }

pub const default_effort = 200_000_000

pub data Found { order: List<Size>?, lower_bound: Int }

// Only returns an order if it has fewer swaps than `to_beat`. `least` is a bound that's known.
pub fn better_order(shop: Workshop, to_beat: Int, least: Int, effort: Size, seed: Int) -> Found {
  proved require shop.all_fit() and is_lower_bound(least, shop) and least <= shop.tools.size
  claim if result.order is some(order) {
    is_permutation(order, shop.listed_order())
      and forced_swaps(shop.needs.size, shop.start, shop.jobs, order, shop.places) < to_beat
  }

  claim if result.order is some(order) {
    repeats.cost_nothing(
      forced_swaps(shop.needs.size, shop.start, shop.jobs, order, shop.places),
      shop.start,
      shop.jobs,
      shop.places,
    )
  } else {
    repeats.cost_nothing(to_beat, shop.start, shop.jobs, shop.places)
  }

  claim result.lower_bound >= least and is_lower_bound(result.lower_bound, shop)
  claim never panics

  groups = Groups.new(shop)
  greedy_order = greedy.order(shop, groups.leaders)
  var best = better_of(shop, greedy_order, groups.leaders_as_listed(shop))
  var lower_bound = max(least, bounds.by_neighbors(shop, groups.leaders))

  // A round's course depends on its effort, and a large one can take far longer to meet the bound
  // than a small one. So a large effort begins with just the round that the default would have.
  rounds: List<Size> = if effort > default_effort { [default_effort, effort] } else { [effort] }
  for allowed in rounds {
    invariant is_permutation(best, groups.leaders)
    invariant repeats.cost_nothing(swaps_of(shop, best), shop.start, shop.jobs, shop.places)

    if swaps_of(shop, best) <= lower_bound { break }
    exact = exhaustive.raise_bound(shop, groups.leaders, lower_bound, allowed / 2)
    lower_bound = exact.lower_bound
    searched = exact.best else annealing.improve(shop, greedy_order, lower_bound, allowed / 2, seed)
    best = better_of(shop, searched, best)
  }

  order = if swaps_of(shop, best) < to_beat { groups.expand(shop, best) } else { none }
  Found { order, lower_bound }
}

// A tie goes to the first.
fn better_of(shop: Workshop, first: [Size], second: [Size]) -> List<Size> {
  proved require shop.can_order(first) and shop.can_order(second)

  if swaps_of(shop, first) <= swaps_of(shop, second) { copy first } else { copy second }
}
