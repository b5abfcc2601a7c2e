part of bounds

// The rival does every job, or else leaves out only repeats, which leaves out no tool.
spec fn uses_all_tools(rival: [Step], start: [Text], jobs: [Job], places: Int) -> Bool {
  is_workable(rival, start, jobs, places) or rules.skips_only_repeats(rival, start, jobs, places)
}

proof fn all_tools_force_swaps(
  rival: [Step],
  tools: [Text],
  start: [Text],
  jobs: [Job],
  places: Int,
) {
  require uses_all_tools(rival, start, jobs, places), start.size <= places
  require rules.has_no_duplicates(tools)
  require every tool in tools { start.has(tool) or jobs.any(job => job.tools.has(tool)) }
  claim swaps_in(rival) >= tools.size - places

  spec order = rival.map(step => step.job)
  if is_workable(rival, start, jobs, places) {
    pigeonhole_in_range(rival, step => step.job, 0, rival.size)
  }

  // The first job that lists a tool can't be a repeat.
  prove every tool in tools {
    start.has(tool) or rules.is_needed_in(tool, -1, rival.size, jobs, order)
  }

  runs.run_forces_swaps(rival, tools, -1, rival.size - 1, start, jobs, order, places)
}

spec fn pair_size(job: Size, next: Size, shop: Workshop) -> Int {
  if next < shop.needs.size { run_size(false, [job], shop.needs[next], shop) } else { 0 }
}

// Getting to the job at this position from any of the others takes at least `cost` swaps.
spec fn is_least_cost(cost: Int, at: Int, jobs: [Size], shop: Workshop) -> Bool {
  0 <= at < jobs.size and every other_at, other in jobs {
    other_at == at or cost <= max(pair_size(other, jobs[at], shop) - shop.places, 0)
  }
}

// From the first of these jobs on, the rival pays the cost of each of the others.
proof fn neighbors_force_swaps(rival: [Step], jobs: [Size], costs: [Int], shop: Workshop) {
  require rivals.works(rival, shop), shop.has_jobs(jobs), costs.size == jobs.size > 0
  require every at, cost in costs { is_least_cost(cost, at, jobs, shop) }
  decreases jobs.size
  claim swaps_in(rival) - swaps_by(jobs[rivals.earliest(jobs, rival)], rival)
    >= costs.sum() - costs[rivals.earliest(jobs, rival)]

  if jobs.size > 1 {
    spec first_at = rivals.earliest(jobs, rival)
    spec rest = jobs.without(first_at)
    spec second_at = rivals.earliest(rest, rival)
    spec (first, second) = (jobs[first_at], rest[second_at])

    neighbors_force_swaps(rival, rest, costs.without(first_at), shop)
    prove costs.without(first_at)[second_at] <= max(pair_size(first, second, shop) - shop.places, 0)
    rivals.run_size_forces_swaps(
      rival,
      [first],
      [second],
      shop.needs[second],
      turn_of(first, rival),
      turn_of(second, rival),
      shop,
    )
  }
}

// By the time that it does a job, the rival has paid what that job would have cost as the first.
proof fn start_forces_swaps(rival: [Step], job: Size, shop: Workshop) {
  require rivals.works(rival, shop), job < shop.needs.size
  claim swaps_by(job, rival) >= run_size(true, [], shop.needs[job], shop) - shop.places

  rivals.run_size_forces_swaps(rival, [], [job], shop.needs[job], -1, turn_of(job, rival), shop)
}
