// Looks for an order of the jobs that has few swaps, and for a lower bound on those of any order.

import ./annealing
import ./bounds
import ./greedy
import ./grouping { Groups }
import ./scoring { swaps_of }
import ./workshop { Workshop }

pub data Found { order: List<Size>, lower_bound: Int }

// Keeps the listed order unless it finds a better one.
pub fn best_order(shop: Workshop, effort: Size, seed: Int) -> Found {
  listed = shop.listed_order()
  listed_swaps = swaps_of(shop, listed)
  var lower_bound = bounds.by_tool_count(shop)
  if effort == 0 or listed_swaps == lower_bound { return Found { order: listed, lower_bound } }

  groups = Groups.new(shop)
  lower_bound = max(lower_bound, bounds.by_neighbors(shop, groups.leaders))
  best = annealing.improve(shop, greedy.order(shop, groups.leaders), lower_bound, effort, seed)
  order = if swaps_of(shop, best) < listed_swaps { groups.expand(shop, best) } else { listed }
  Found { order, lower_bound }
}
