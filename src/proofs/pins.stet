// Steps that leave the pinned tools alone work in the whole rack just when they work in the rack
// without the pinned tools and their places.

import ../rules {
  Job, Rack, Step, all_work, changes_only_as_needed, is_workable, keeps_pins, rack_after,
  without_duplicates,
}
import ./runs

// `kept` has just the tools that aren't pinned.
pub spec fn are_unpinned(kept: [Text], tools: [Text], pinned: [Text]) -> Bool {
  (every tool in kept { tools.has(tool) and not pinned.has(tool) })
    and every tool in tools { pinned.has(tool) or kept.has(tool) }
}

// The problem that's left once the pins are set aside.
pub spec data Rest { start: List<Text>, jobs: List<Job>, places: Int }

pub spec fn Rest.is_of(self, start: Rack, jobs: [Job], places: Int) -> Bool {
  is_permutation(start.held(), @start + without_duplicates(start.pinned))
    and (every tool in @start { not start.pinned.has(tool) })
    and @places == places - without_duplicates(start.pinned).size
    and @jobs.size == jobs.size
    and every index, job in jobs { are_unpinned(@jobs[index].tools, job.tools, start.pinned) }
}

// A rival in the whole rack is a rival in the rest of it.
pub proof fn works_in_rest(steps: [Step], rest: Rest, start: Rack, jobs: [Job], places: Int) {
  require rest.is_of(start, jobs, places), keeps_pins(steps, start.pinned)
  require all_work(steps, start.held(), jobs, places)
  claim all_work(steps, rest.start, rest.jobs, rest.places)

  prove every turn, step in steps {
    step.works_on(rack_after(rest.start, steps[..turn]), rest.jobs, rest.places)
  } by {
    racks_differ_by_pins(steps, turn, rest, start, jobs, places)
    racks_differ_by_pins(steps, turn + 1, rest, start, jobs, places)
    prove step.works_on(rack_after(start.held(), steps[..turn]), jobs, places)
  }
}

// A repeat is still a repeat once the pins are set aside.
pub proof fn skips_only_repeats_in_rest(
  steps: [Step],
  rest: Rest,
  start: Rack,
  jobs: [Job],
  places: Int,
) {
  require rest.is_of(start, jobs, places), keeps_pins(steps, start.pinned)
  require rules.skips_only_repeats(steps, start.held(), jobs, places)
  claim rules.skips_only_repeats(steps, rest.start, rest.jobs, rest.places)

  works_in_rest(steps, rest, start, jobs, places)
}

// A plan for the rest of the rack works in the whole of it.
pub proof fn works_in_whole(steps: [Step], rest: Rest, start: Rack, jobs: [Job], places: Int) {
  require rest.is_of(start, jobs, places), is_workable(steps, rest.start, rest.jobs, rest.places)
  require changes_only_as_needed(steps, rest.start, rest.jobs, rest.places)
  claim rules.is_allowed(steps, start, jobs, places)
  claim changes_only_as_needed(steps, start.held(), jobs, places)

  prove every step in steps {
    every tool in step.load { not start.pinned.has(tool) }
  }

  prove every turn, step in steps {
    every tool in step.unload { not start.pinned.has(tool) }
  } by {
    gains_no_pins(steps, turn, rest.start, start.pinned)
  }

  prove every turn, step in steps {
    step.works_on(rack_after(start.held(), steps[..turn]), jobs, places)
      and (step.unload.size == 0
        or step.applied_to(rack_after(start.held(), steps[..turn])).size == places)
  } by {
    racks_differ_by_pins(steps, turn, rest, start, jobs, places)
    racks_differ_by_pins(steps, turn + 1, rest, start, jobs, places)
    runs.one_turn(start.held(), steps, turn)
    runs.one_turn(rest.start, steps, turn)
    prove step.works_on(rack_after(rest.start, steps[..turn]), rest.jobs, rest.places)
  }
}

// Steps that spare the wanted tools in the rest of the rack spare them in the whole of it.
pub proof fn spares_in_whole(
  steps: [Step],
  order: [Size],
  wanted: [Text],
  rest: Rest,
  start: Rack,
  jobs: [Job],
  places: Int,
) {
  require rest.is_of(start, jobs, places), keeps_pins(steps, start.pinned)
  require rules.all_spare_wanted(steps, rest.start, wanted, [], rest.jobs, order)
  claim rules.all_spare_wanted(steps, start.held(), wanted, start.pinned, jobs, order)

  prove every turn, step in steps {
    step.spares_wanted(
      rack_after(start.held(), steps[..turn]),
      turn,
      wanted,
      start.pinned,
      jobs,
      order,
    )
  } by {
    racks_differ_by_pins(steps, turn + 1, rest, start, jobs, places)
    prove step.spares_wanted(
      rack_after(rest.start, steps[..turn]),
      turn,
      wanted,
      [],
      rest.jobs,
      order,
    )
    prove every out in step.unload {
      every tool in rack_after(rest.start, steps[..turn + 1]) {
        if rules.is_needed_before(tool, out, turn, rest.jobs, order) {
          rules.is_needed_before(tool, out, turn, jobs, order)
        }
      }
    } by {
      needed_before_in_whole(tool, out, turn, order, rest, start, jobs, places)
    }
  }
}

proof fn needed_before_in_whole(
  tool: Text,
  out: Text,
  from: Int,
  order: [Size],
  rest: Rest,
  start: Rack,
  jobs: [Job],
  places: Int,
) {
  require rest.is_of(start, jobs, places), not start.pinned.has(out)
  require rules.is_needed_before(tool, out, from, rest.jobs, order)
  claim rules.is_needed_before(tool, out, from, jobs, order)
}

// The pinned tools that are wanted count the same for the steps as for the rival.
pub proof fn leaves_as_many_in_whole(
  steps: [Step],
  rival: [Step],
  wanted: [Text],
  rest: Rest,
  start: Rack,
  jobs: [Job],
  places: Int,
) {
  require rest.is_of(start, jobs, places),
    keeps_pins(steps, start.pinned),
    keeps_pins(rival, start.pinned)
  require rules.leaves_as_many(steps, rival, rest.start, wanted)
  claim rules.leaves_as_many(steps, rival, start.held(), wanted)

  racks_differ_by_pins(steps, steps.size, rest, start, jobs, places)
  racks_differ_by_pins(rival, rival.size, rest, start, jobs, places)
}

proof fn gains_no_pins(steps: [Step], done: Int, start: [Text], pinned: [Text]) {
  require 0 <= done <= steps.size, every tool in start { not pinned.has(tool) }
  require every step in steps {
    every tool in step.load { not pinned.has(tool) }
  }

  decreases done
  claim every tool in rack_after(start, steps[..done]) { not pinned.has(tool) }

  if done > 0 { gains_no_pins(steps, done - 1, start, pinned) }
}

// After the same steps, the whole rack has just the tools of the rest of it, and the pinned ones.
proof fn racks_differ_by_pins(
  steps: [Step],
  done: Int,
  rest: Rest,
  start: Rack,
  jobs: [Job],
  places: Int,
) {
  require rest.is_of(start, jobs, places), keeps_pins(steps, start.pinned), 0 <= done <= steps.size
  decreases done

  spec pins = without_duplicates(start.pinned)
  spec whole = rack_after(start.held(), steps[..done])
  spec part = rack_after(rest.start, steps[..done])

  claim is_permutation(whole, part + pins)
  claim whole.size == part.size + pins.size
  claim every tool in whole { part.has(tool) or start.pinned.has(tool) }
  claim every tool in part { whole.has(tool) }
  claim every tool in start.pinned { whole.has(tool) }

  if done > 0 {
    racks_differ_by_pins(steps, done - 1, rest, start, jobs, places)
    step_passes_pins_by(
      steps[done - 1],
      rack_after(start.held(), steps[..done - 1]),
      rack_after(rest.start, steps[..done - 1]),
      pins,
    )
  }
}

proof fn step_passes_pins_by(step: Step, whole: [Text], part: [Text], pins: [Text]) {
  require is_permutation(whole, part + pins), every tool in pins { not step.unload.has(tool) }
  claim is_permutation(step.applied_to(whole), step.applied_to(part) + pins)
}

// A job that fits beside the pins fits in the rest of the rack, and no other does.
pub proof fn fits_in_rest(kept: [Text], job: Job, pinned: [Text]) {
  require are_unpinned(kept, job.tools, pinned)
  claim without_duplicates(kept).size + without_duplicates(pinned).size
    == job.places_needed() + job.unused_pins(pinned)

  spec unused = without_duplicates(pinned).filter(pin => not job.tools.has(pin))
  spec by_job = without_duplicates(job.tools) + unused
  spec by_pins = without_duplicates(kept) + without_duplicates(pinned)
  pigeonhole(by_job, tool => tool, by_pins)
  pigeonhole(by_pins, tool => tool, by_job)
}

// If there's any way to do the jobs, each of them fits beside the pins.
pub proof fn every_job_fits(steps: [Step], job: Size, start: Rack, jobs: [Job], places: Int) {
  require rules.is_allowed(steps, start, jobs, places), job < jobs.size
  require every tool in start.pinned { start.held().has(tool) }
  claim jobs[job].fits(start.pinned, places)

  pigeonhole_in_range(steps, step => step.job, 0, steps.size)
  if steps.find_where(step => step.job == job) is some(turn) {
    loses_no_pins(steps, turn + 1, start.held(), start.pinned)
    spec unused = without_duplicates(start.pinned).filter(pin => not jobs[job].tools.has(pin))
    spec tools = without_duplicates(jobs[job].tools) + unused
    pigeonhole(tools, tool => tool, rack_after(start.held(), steps[..turn + 1]))
  }
}

proof fn loses_no_pins(steps: [Step], done: Int, start: [Text], pinned: [Text]) {
  require 0 <= done <= steps.size,
    keeps_pins(steps, pinned),
    every tool in pinned { start.has(tool) }
  decreases done
  claim every tool in pinned { rack_after(start, steps[..done]).has(tool) }

  if done > 0 { loses_no_pins(steps, done - 1, start, pinned) }
}

// The pinned tools are in their first places after every step, and so are in the final rack.
pub proof fn all_stay_in_place(steps: [Step], end: Rack, start: Rack, jobs: [Job], places: Size) {
  require keeps_pins(steps, start.pinned), rules.all_placed(steps, start, jobs, places)
  require start.is_possible(places), rules.are_left_by(end.tools, start, steps)
  claim every place: Size {
    if start.tools.get(place) is some(tool) and start.pinned.has(tool) {
      every done in 0..=steps.size { rules.tool_at(place, start, steps[..done]) == tool }
    }
  } by {
    prove every done in 0..=steps.size {
      rules.tool_at(place, start, steps[..done]) == start.tools.get(place)
    } by {
      stays_in_place(steps, done, place, start, jobs, places)
    }
  }

  claim every tool in start.pinned { end.held().has(tool) } by {
    if start.tools.entry_list().first_where(entry => entry.value == tool) is some(entry) {
      stays_in_place(steps, steps.size, entry.key, start, jobs, places)
    }
  }
}

// No step takes a pinned tool out, so no step empties or fills its place.
proof fn stays_in_place(
  steps: [Step],
  done: Int,
  place: Size,
  start: Rack,
  jobs: [Job],
  places: Int,
) {
  require 0 <= done <= steps.size,
    keeps_pins(steps, start.pinned),
    rules.all_placed(steps, start, jobs, places)
  require start.tools.get(place) is some(tool) and start.pinned.has(tool)
  decreases done
  claim rules.tool_at(place, start, steps[..done]) == start.tools.get(place)

  if done > 0 { stays_in_place(steps, done - 1, place, start, jobs, places) }
}

pub proof fn same_members(a: [Text], b: [Text]) {
  require rules.has_no_duplicates(a), rules.has_no_duplicates(b)
  require (every tool in a { b.has(tool) }), every tool in b { a.has(tool) }
  claim is_permutation(a, b)
}
