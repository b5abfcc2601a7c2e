// Looks for an order of the jobs that has few swaps, and for a lower bound on those of any order.

import ./annealing
import ./bounds
import ./exhaustive
import ./greedy
import ./grouping { Groups }
import ./proofs/forced { forced_swaps }
import ./proofs/rivals { is_lower_bound }
import ./scoring { swaps_of }
import ./workshop { Workshop }

pub data Found { order: List<Size>, lower_bound: Int }

// Keeps the listed order unless it finds a better one.
pub fn best_order(shop: Workshop, effort: Size, seed: Int) -> Found {
  proved require shop.all_fit()
  claim is_permutation(result.order, shop.listed_order())
  claim result.order == shop.listed_order()
    or forced_swaps(shop.needs.size, shop.jobs, result.order, shop.places)
      < forced_swaps(shop.needs.size, shop.jobs, shop.listed_order(), shop.places)
  claim forced_swaps(shop.needs.size, shop.jobs, result.order, shop.places) <= Int.max_value()
  claim if effort == 0 { result.order == shop.listed_order() }
  claim result.lower_bound >= 0 and is_lower_bound(result.lower_bound, shop)
  claim never panics

  listed = shop.listed_order()
  listed_swaps = swaps_of(shop, listed)
  least = bounds.by_tool_count(shop)
  if effort == 0 or listed_swaps == least { return Found { order: listed, lower_bound: least } }

  groups = Groups.new(shop)
  known = max(least, bounds.by_neighbors(shop, groups.leaders))
  exact = exhaustive.raise_bound(shop, groups.leaders, known, effort / 2)
  best = exact.best else {
    start = greedy.order(shop, groups.leaders)
    annealing.improve(shop, start, exact.lower_bound, effort / 2, seed)
  }

  order = if swaps_of(shop, best) < listed_swaps { groups.expand(shop, best) } else { listed }
  Found { order, lower_bound: exact.lower_bound }
}
