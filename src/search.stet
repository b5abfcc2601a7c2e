// Looks for an order of the jobs that has few swaps.

import ./annealing
import ./greedy
import ./grouping { Groups }
import ./scoring { swaps_of }
import ./workshop { Workshop }

// Keeps the listed order unless it finds a better one.
pub fn best_order(shop: Workshop, effort: Size, seed: Int) -> List<Size> {
  listed = shop.listed_order()
  if effort == 0 { return listed }

  groups = Groups.new(shop)
  found = annealing.improve(shop, greedy.order(shop, groups.leaders), 0, effort, seed)
  if swaps_of(shop, found) < swaps_of(shop, listed) { groups.expand(shop, found) } else { listed }
}
