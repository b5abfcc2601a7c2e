// The fact that limits every plan, however it was made: if a run of consecutive jobs needs more
// tools than fit, each extra tool costs a swap between the first job of the run and the last. A run
// may begin at turn -1, with the starting tools.

import ../rules { Job, Step, all_work, follows, has_no_repeats, is_needed_in, rack_after, swaps_in }

pub proof fn run_forces_swaps(
  steps: [Step],
  tools: [Text],
  first: Int,
  last: Int,
  start: [Text],
  jobs: [Job],
  order: [Size],
  places: Int,
) {
  require all_work(steps, start, jobs, places),
    follows(steps, order),
    -1 <= first <= last < steps.size
  require has_no_repeats(tools), last >= 0 or start.size <= places
  require every tool in tools {
    rack_after(start, steps[..first + 1]).has(tool)
      or is_needed_in(tool, first, last + 1, jobs, order)
  }

  decreases last - first
  claim swaps_in(steps[..last + 1]) >= swaps_in(steps[..first + 1]) + tools.size - places

  if first >= 0 {
    one_turn(start, steps, first)
    prove steps[first].works_on(rack_after(start, steps[..first]), jobs, places)
  }

  if first == last {
    pigeonhole(tools, tool => tool, rack_after(start, steps[..first + 1]))
  } else {
    // Each tool that the next step takes out pays for itself, and the others are left to the rest.
    spec unload = steps[first + 1].unload
    one_turn(start, steps, first + 1)
    pigeonhole(tools.filter(tool => unload.has(tool)), tool => tool, unload)
    run_forces_swaps(
      steps,
      tools.filter(tool => not unload.has(tool)),
      first + 1,
      last,
      start,
      jobs,
      order,
      places,
    )
  }
}

pub proof fn one_turn(start: [Text], steps: [Step], turn: Int) {
  require 0 <= turn < steps.size
  claim rack_after(start, steps[..turn + 1])
    == steps[turn].applied_to(rack_after(start, steps[..turn]))
  claim swaps_in(steps[..turn + 1]) == swaps_in(steps[..turn]) + steps[turn].unload.size
}

// If there's any way to do the jobs, none of them needs more tools than fit.
pub proof fn every_job_fits(steps: [Step], job: Size, start: [Text], jobs: [Job], places: Int) {
  require rules.is_workable(steps, start, jobs, places), job < jobs.size
  claim jobs[job].places_needed() <= places

  pigeonhole_in_range(steps, step => step.job, 0, steps.size)
  if steps.find_where(step => step.job == job) is some(turn) {
    spec rack = steps[turn].applied_to(rack_after(start, steps[..turn]))
    pigeonhole(rules.without_repeats(jobs[job].tools), tool => tool, rack)
  }
}
