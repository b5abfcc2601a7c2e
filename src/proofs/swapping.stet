part of swapping

// What a step does to the rack's size and contents.
proof fn applying(step: Step, rack: [Text]) {
  require has_no_duplicates(rack), has_no_duplicates(step.unload), has_no_duplicates(step.load)
  require every tool in step.unload { rack.has(tool) }
  require every tool in step.load { not rack.has(tool) }
  claim has_no_duplicates(step.applied_to(rack))
  claim step.applied_to(rack).size == rack.size - step.unload.size + step.load.size

  spec leaving = rack.filter(tool => step.unload.has(tool))
  pigeonhole(leaving, tool => tool, step.unload)
  pigeonhole(step.unload, tool => tool, leaving)
}

proof fn takes_no_more_places(needed: [Text], job: Job) {
  require has_no_duplicates(needed), every tool in needed { job.tools.has(tool) }
  claim needed.size <= job.places_needed()

  pigeonhole(needed, tool => tool, rules.without_duplicates(job.tools))
}

// The step puts in the `needed` tools that the rack lacks, and makes room by taking out those with
// the highest ranks.
proof fn ranked_step_is_right(
  step: Step,
  needed: [Text],
  turn: Size,
  rack: [Text],
  jobs: [Job],
  order: [Size],
  places: Size,
  uses: Timetable,
  preference: Preference,
) {
  require turn < order.size, step.job == order[turn] < jobs.size, uses.is_for(jobs, order)
  require has_no_duplicates(rack), has_no_duplicates(needed), needed.size <= places
  require every tool in needed { jobs[step.job].tools.has(tool) }
  require every tool in jobs[step.job].tools { needed.has(tool) }
  require step.load == needed.filter(tool => not rack.has(tool))
  require step.unload.size == max(rack.size + step.load.size - places, 0)
  require has_no_duplicates(step.unload), every out in step.unload { rack.has(out) }
  require preference.ranks_highest(step.unload, rack, uses, turn)

  // Code's names are always this short, but an importer's proof has to be told so.
  require every tool in rack + needed { tool.size <= Size.max_items() }
  claim step.works_on(rack, jobs, places) and has_no_duplicates(step.applied_to(rack))
  claim step.unload.size == 0 or step.applied_to(rack).size == places
  claim step.spares_wanted(rack, turn, preference.wanted.keys(), [], jobs, order)
  claim preference.comes_first or keeps_soonest(step, rack, turn, jobs, order, places)

  applying(step, rack)

  // The job loses none of its tools, since that would take a full rack of others that it needs too.
  prove every out in step.unload { not needed.has(out) } by {
    if needed.has(out) {
      timetable.next_use_is_first(uses, out, turn, jobs, order)
      prove every tool in step.applied_to(rack) { needed.has(tool) } by {
        timetable.next_use_is_first(uses, tool, turn, jobs, order)
      }

      pigeonhole(step.applied_to(rack) + [out], tool => tool, needed)
    }
  }

  // An unwanted tool only ranks below a wanted one if it's needed sooner.
  prove every out in step.unload {
    every tool in step.applied_to(rack) {
      if preference.wanted.keys().has(out) and not preference.wanted.keys().has(tool) {
        rules.is_needed_before(tool, out, turn, jobs, order)
      }
    }
  } by {
    timetable.next_use_is_first(uses, tool, turn, jobs, order)
    timetable.next_use_is_first(uses, out, turn, jobs, order)
    prove uses.next_use(tool, turn) < uses.next_use(out, turn)
    prove not is_needed_in(out, turn, uses.next_use(tool, turn) + 1, jobs, order)
  }
}

// The step loads only what its job needs, and unloads only what it must. Each tool that it keeps is
// needed no later than any that it takes out.
spec fn keeps_soonest(
  step: Step,
  rack: [Text],
  turn: Int,
  jobs: [Job],
  order: [Size],
  places: Int,
) -> Bool {
  (every tool in step.load { is_needed(tool, turn, jobs, order) })
    and (step.unload.size == 0 or step.applied_to(rack).size == places)
    and every out in step.unload {
      every later in turn..order.size {
        if is_needed(out, later, jobs, order) {
          every tool in step.applied_to(rack) { is_needed_in(tool, turn, later + 1, jobs, order) }
        }
      }
    }
}

spec fn all_keep_soonest(
  steps: [Step],
  start: [Text],
  jobs: [Job],
  order: [Size],
  places: Int,
) -> Bool {
  every turn, step in steps {
    keeps_soonest(step, rack_after(start, steps[..turn]), turn, jobs, order, places)
  }
}

proof fn rack_has_no_duplicates(steps: [Step], done: Int, start: [Text], jobs: [Job], places: Int) {
  require all_work(steps, start, jobs, places), has_no_duplicates(start), 0 <= done <= steps.size
  decreases done
  claim has_no_duplicates(rack_after(start, steps[..done]))

  if done > 0 { rack_has_no_duplicates(steps, done - 1, start, jobs, places) }
}

// Keeping the tools that are needed soonest makes only the swaps that are forced. After `done`
// turns it has made no more. What's more, if it lacks some tools that are needed before turn `end`,
// it could make room for them all, and still have made no more swaps than are forced by then.
proof fn stays_ahead(
  steps: [Step],
  done: Int,
  end: Int,
  lacking: [Text],
  start: [Text],
  jobs: [Job],
  order: [Size],
  places: Int,
) {
  require follows(steps, order),
    all_work(steps, start, jobs, places),
    all_keep_soonest(steps, start, jobs, order, places)
  require 0 <= done <= end <= order.size, has_no_duplicates(lacking)
  require has_no_duplicates(start), start.size <= places
  require every tool in lacking {
    not rack_after(start, steps[..done]).has(tool) and is_needed_in(tool, done, end, jobs, order)
  }

  decreases done
  claim swaps_in(steps[..done]) <= forced_swaps(done, start, jobs, order, places)
  claim swaps_in(steps[..done]) + rack_after(start, steps[..done]).size + lacking.size - places
    <= forced_swaps(end, start, jobs, order, places)

  if end >= 1 {
    forced.last_run_is_costliest(end, start, jobs, order, places)
  }

  if done == 0 {
    forced.are_among_tools_in(start + lacking, -1, end, start, jobs, order)
  } else {
    spec turn = done - 1
    spec step = steps[turn]
    spec rack = rack_after(start, steps[..turn])
    prove step.works_on(rack, jobs, places) and keeps_soonest(step, rack, turn, jobs, order, places)
    rack_has_no_duplicates(steps, turn, start, jobs, places)
    applying(step, rack)
    stays_ahead(steps, turn, done, step.load, start, jobs, order, places)
    forced.last_run_is_costliest(done, start, jobs, order, places)
    if lacking.any(tool => step.unload.has(tool)) {
      // The step took out one of them, so all that it kept is needed by then too. A run that begins
      // here has to get all those tools through the rack.
      prove every tool in step.applied_to(rack) { is_needed_in(tool, turn, end, jobs, order) }
      forced.are_among_tools_in(step.applied_to(rack) + lacking, turn, end, start, jobs, order)
    } else {
      // They were lacking before the step too, along with the tools that it loaded.
      stays_ahead(steps, turn, end, step.load + lacking, start, jobs, order, places)
    }
  }
}
