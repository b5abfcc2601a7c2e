// Lower bounds on the swaps of every order, which are quick to work out.

import ./workshop { Workshop }

// Each tool has to be loaded at least once, and only the first few find an empty place.
pub fn by_tool_count(shop: Workshop) -> Int { max(shop.tool_count - shop.places, 0) }

// Each job but the first comes after some other, and costs at least what its cheapest neighbor
// would. One small job is a cheap neighbor for all the rest, and leaving jobs out never adds swaps,
// so this also tries it without the smaller ones.
pub fn by_neighbors(shop: Workshop, largest_first: [Size]) -> Int {
  var bound = 0, count = largest_first.size
  while count >= 2 {
    jobs = largest_first[..count]
    costs = List.filled_by(count, at => cheapest_neighbor(shop, jobs, at))
    bound = max(bound, costs.sum() - (costs.max() else panic("there are two jobs or more")))
    count = count * 3 / 4
  }

  bound
}

// Returns the fewest swaps that it takes to get to the job at this position from any of the others.
simd fn cheapest_neighbor(shop: Workshop, jobs: [Size], at: Size) -> Int {
  var fewest = shop.tool_count, pair = shop.no_tools()
  for other_at, other in jobs {
    if other_at == at { continue }
    pair.copy_from(shop.needs[jobs[at]])
    fewest = min(fewest, pair.add_all(shop.needs[other]))
    if fewest <= shop.places { return 0 }
  }

  fewest - shop.places
}
