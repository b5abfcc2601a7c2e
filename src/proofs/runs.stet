// The fact that limits every plan, however it was made: if a run of consecutive jobs needs more
// tools than fit, each extra tool costs a swap between the first job of the run and the last. A run
// may begin at turn -1, with the starting tools.

import ../rules {
  Job, Step, all_work, follows, has_no_duplicates, is_needed_in, rack_after, swaps_in,
}

pub proof fn run_forces_swaps(
  steps: [Step],
  tools: [Text],
  first: Int,
  last: Int,
  start: [Text],
  jobs: [Job],
  order: [Size],
  places: Int,
) {
  require all_work(steps, start, jobs, places),
    follows(steps, order),
    -1 <= first <= last < steps.size
  require has_no_duplicates(tools), last >= 0 or start.size <= places
  require every tool in tools {
    rack_after(start, steps[..first + 1]).has(tool)
      or is_needed_in(tool, first, last + 1, jobs, order)
      or rack_after(start, steps[..last + 1]).has(tool)
  }

  decreases last - first
  claim swaps_in(steps[..last + 1]) >= swaps_in(steps[..first + 1]) + tools.size - places

  if first >= 0 { one_turn(start, steps, first) }

  if first == last {
    pigeonhole(tools, tool => tool, rack_after(start, steps[..first + 1]))
  } else {
    // Each tool that the next step takes out pays for itself, and the others are left to the rest.
    spec unload = steps[first + 1].unload
    pigeonhole(tools.filter(tool => unload.has(tool)), tool => tool, unload)
    run_forces_swaps(
      steps,
      tools.filter(tool => not unload.has(tool)),
      first + 1,
      last,
      start,
      jobs,
      order,
      places,
    )
  }
}

pub proof fn one_turn(start: [Text], steps: [Step], turn: Int) {
  require 0 <= turn < steps.size
  claim rack_after(start, steps[..turn + 1])
    == steps[turn].applied_to(rack_after(start, steps[..turn]))
  claim swaps_in(steps[..turn + 1]) == swaps_in(steps[..turn]) + steps[turn].unload.size
}

// Filling in the places changes no rack.
pub proof fn places_change_no_rack(steps: [Step], planned: [Step], start: [Text]) {
  require rules.have_same_changes(steps, planned)
  claim every done in 0..=steps.size {
    rack_after(start, steps[..done]) == rack_after(start, planned[..done])
  }
}

// Filling in the places changes nothing else about a plan.
pub proof fn places_change_nothing(
  steps: [Step],
  planned: [Step],
  start: [Text],
  jobs: [Job],
  places: Int,
) {
  require rules.have_same_changes(steps, planned), rules.is_workable(planned, start, jobs, places)
  require rules.changes_only_as_needed(planned, start, jobs, places)
  claim rules.is_workable(steps, start, jobs, places)
  claim rules.changes_only_as_needed(steps, start, jobs, places)
  claim swaps_in(steps) == swaps_in(planned)
  claim steps.map(step => step.job) == planned.map(step => step.job)

  prove every turn, step in steps {
    rack_after(start, steps[..turn]) == rack_after(start, planned[..turn])
      and step.works_on(rack_after(start, steps[..turn]), jobs, places)
  }
}
