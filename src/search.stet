// Looks for an order of the jobs that has few swaps, and for a lower bound on those of any order.

import ./annealing
import ./bounds
import ./exhaustive
import ./greedy
import ./grouping { Groups }
import ./proofs/forced { forced_swaps }
import ./proofs/repeats
import ./proofs/rivals { is_lower_bound }
import ./scoring { swaps_of }
import ./workshop { Workshop }

pub data Found { order: List<Size>?, lower_bound: Int }

// Only returns an order if it has fewer swaps than `to_beat`. `least` is a bound that's known.
pub fn better_order(shop: Workshop, to_beat: Int, least: Int, effort: Size, seed: Int) -> Found {
  proved require shop.all_fit() and is_lower_bound(least, shop) and least <= shop.tools.size
  claim if result.order is some(order) {
    is_permutation(order, shop.listed_order())
      and forced_swaps(shop.needs.size, shop.start, shop.jobs, order, shop.places) < to_beat
  }

  claim if result.order is some(order) {
    repeats.cost_nothing(
      forced_swaps(shop.needs.size, shop.start, shop.jobs, order, shop.places),
      shop.start,
      shop.jobs,
      shop.places,
    )
  } else {
    repeats.cost_nothing(to_beat, shop.start, shop.jobs, shop.places)
  }

  claim result.lower_bound >= least and is_lower_bound(result.lower_bound, shop)
  claim never panics

  groups = Groups.new(shop)
  known = max(least, bounds.by_neighbors(shop, groups.leaders))
  exact = exhaustive.raise_bound(shop, groups.leaders, known, effort / 2)
  searched = exact.best else {
    start = greedy.order(shop, groups.leaders)
    annealing.improve(shop, start, exact.lower_bound, effort / 2, seed)
  }

  listed = groups.leaders_as_listed(shop)
  best = if swaps_of(shop, listed) < swaps_of(shop, searched) { listed } else { searched }
  order = if swaps_of(shop, best) < to_beat { groups.expand(shop, best) } else { none }
  Found { order, lower_bound: exact.lower_bound }
}
