// Lower bounds on the swaps of every order, which are quick to work out.

part proofs/bounds

import ./proofs/repeats
import ./proofs/rivals { is_lower_bound, run_size, swaps_by, turn_of }
import ./proofs/runs
import ./rules { Job, Step, is_workable, swaps_in }
import ./workshop { Workshop, all_tools }

// Each tool is in the rack at some time, and only so many can be there at the end.
pub fn by_tool_count(start: [Text], jobs: [Job], places: Size) -> Int {
  proved require start.size <= places
  claim 0 <= result <= all_tools(start, jobs).size
  claim every rival: List<Step> {
    if is_workable(rival, start, jobs, places) { result <= swaps_in(rival) }
  }

  claim repeats.cost_nothing(result, start, jobs, places)

  tools = all_tools(start, jobs)
  prove every rival: List<Step> {
    if uses_all_tools(rival, start, jobs, places) { swaps_in(rival) >= tools.size - places }
  } by {
    all_tools_force_swaps(rival, tools, start, jobs, places)
  }

  max(tools.size - places, 0)
}

// Each job but the first comes after some other, and costs at least what its cheapest neighbor
// would. The first costs what it does from the starting rack. One small job is a cheap neighbor for
// all the rest, and leaving jobs out never adds swaps, so this also tries it without the smaller
// ones.
pub fn by_neighbors(shop: Workshop, largest_first: [Size]) -> Int {
  proved require shop.can_order(largest_first)
  claim is_lower_bound(result, shop) and result <= shop.most_swaps(shop.needs.size + 1)
  claim never panics

  var bound = 0, count = largest_first.size
  while count >= 2 {
    jobs = largest_first[..count]
    costs = List.filled_by(count, at => cheapest_neighbor(shop, jobs, at))
    prove costs.sum() <= shop.most_swaps(count) <= shop.most_swaps(shop.needs.size)
    savings = List.filled_by(count, at => costs[at] - cost_as_first(shop, jobs[at]))
    highest = savings.max() else panic("there are two jobs or more")
    prove every rival: List<Step> {
      if rivals.works(rival, shop) { swaps_in(rival) >= costs.sum() - highest }
    } by {
      neighbors_force_swaps(rival, jobs, costs, shop)
      start_forces_swaps(rival, jobs[rivals.earliest(jobs, rival)], shop)
    }

    bound = max(bound, costs.sum() - highest)
    count = count * 3 / 4
  }

  bound
}

fn cost_as_first(shop: Workshop, job: Size) -> Int {
  proved require job < shop.needs.size
  claim result == max(run_size(true, [], shop.needs[job], shop) - shop.places, 0)
  claim result <= shop.most_swaps(1)
  claim never panics

  var tools = copy shop.needs[job]
  max(tools.add_all(shop.held) - shop.places, 0)
}

// Returns the fewest swaps that it takes to get to the job at this position from any of the others.
simd fn cheapest_neighbor(shop: Workshop, jobs: [Size], at: Size) -> Int {
  proved require shop.has_jobs(jobs) and at < jobs.size and jobs.size >= 2
  claim is_least_cost(result, at, jobs, shop) and 0 <= result <= shop.tools.size
  claim never panics

  var fewest = shop.tools.size, pair = shop.no_tools()
  for other_at, other in jobs {
    invariant every earlier in 0..other_at {
      earlier == at or fewest <= pair_size(jobs[earlier], jobs[at], shop)
    }

    invariant fewest > shop.places or other_at == 0 or other_at == 1 and at == 0

    if other_at == at { continue }
    pair.copy_from(shop.needs[jobs[at]])
    fewest = min(fewest, pair.add_all(shop.needs[other]))
    if fewest <= shop.places { return 0 }
  }

  fewest - shop.places
}
