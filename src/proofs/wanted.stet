// Keeping the tools that are needed soonest, and then the wanted ones, leaves as many wanted tools
// as the fewest swaps can. It's as if one more job came last, and needed them all.

part of swapping

proof fn leaves_most(
  steps: [Step],
  rival: [Step],
  wanted: [Text],
  start: [Text],
  jobs: [Job],
  order: [Size],
  places: Int,
) {
  require follows(steps, order), all_work(steps, start, jobs, places)
  require all_keep_soonest(steps, start, jobs, order, places)
  require rules.all_spare_wanted(steps, start, wanted, [], jobs, order)
  require follows(rival, order), all_work(rival, start, jobs, places)
  require has_no_duplicates(start), start.size <= places
  claim rules.leaves_as_many(steps, rival, start, wanted)

  spec lacking = absent(wanted, rack_after(start, steps))
  spec missed = absent(wanted, rack_after(start, rival))
  stays_ahead_to_the_end(
    steps, order.size, lacking, rival, missed, wanted, start, jobs, order, places,
  )
  stays_full(steps, steps.size, start, jobs, order, places)
  rack_has_no_duplicates(rival, rival.size, start, jobs, places)

  // The steps lack no more wanted tools than the rival misses, so they leave no fewer.
  each_is_left_or_absent(wanted, rack_after(start, steps))
}

spec fn absent(wanted: [Text], rack: [Text]) -> [Text] {
  rules.without_duplicates(wanted).filter(tool => not rack.has(tool))
}

proof fn each_is_left_or_absent(wanted: [Text], rack: [Text]) {
  require has_no_duplicates(rack)
  claim rack.count(tool => wanted.has(tool)) + absent(wanted, rack).size
    == rules.without_duplicates(wanted).size

  spec by_rack = rack.filter(tool => wanted.has(tool))
  spec by_list = rules.without_duplicates(wanted).filter(tool => rack.has(tool))
  pigeonhole(by_rack, tool => tool, by_list)
  pigeonhole(by_list, tool => tool, by_rack)
}

// Once a tool has been taken out, the rack is always full.
proof fn stays_full(
  steps: [Step],
  done: Int,
  start: [Text],
  jobs: [Job],
  order: [Size],
  places: Int,
) {
  require all_work(steps, start, jobs, places), all_keep_soonest(steps, start, jobs, order, places)
  require has_no_duplicates(start), 0 <= done <= steps.size
  decreases done
  claim swaps_in(steps[..done]) == 0 or rack_after(start, steps[..done]).size >= places

  if done > 0 { stays_full(steps, done - 1, start, jobs, order, places) }
}

// Like `stays_ahead`, but the tools that the rack lacks may also be wanted ones. Making room for
// them all costs no more than the rival's swaps, plus one for each wanted tool that it has
// `missed`.
proof fn stays_ahead_to_the_end(
  steps: [Step],
  done: Int,
  lacking: [Text],
  rival: [Step],
  missed: [Text],
  wanted: [Text],
  start: [Text],
  jobs: [Job],
  order: [Size],
  places: Int,
) {
  require follows(steps, order), all_work(steps, start, jobs, places)
  require all_keep_soonest(steps, start, jobs, order, places)
  require rules.all_spare_wanted(steps, start, wanted, [], jobs, order)
  require follows(rival, order), all_work(rival, start, jobs, places)
  require has_no_duplicates(start),
    start.size <= places,
    0 <= done <= order.size,
    has_no_duplicates(lacking)
  require every tool in wanted { rack_after(start, rival).has(tool) or missed.has(tool) }
  require every tool in lacking {
    not rack_after(start, steps[..done]).has(tool)
      and (wanted.has(tool) or is_needed_in(tool, done, order.size, jobs, order))
  }

  decreases done
  claim swaps_in(steps[..done]) + rack_after(start, steps[..done]).size + lacking.size - places
    <= swaps_in(rival) + missed.size

  if done == 0 {
    rival_pays_or_misses(start + lacking, -1, rival, missed, wanted, start, jobs, order, places)
  } else {
    spec turn = done - 1
    spec step = steps[turn]
    spec rack = rack_after(start, steps[..turn])
    prove step.works_on(rack, jobs, places) and keeps_soonest(step, rack, turn, jobs, order, places)
    rack_has_no_duplicates(steps, turn, start, jobs, places)
    applying(step, rack)
    if lacking.any(tool => step.unload.has(tool)) {
      // The step took out one of them, so all that it kept is wanted or needed too.
      prove every tool in step.applied_to(rack) {
        wanted.has(tool) or is_needed_in(tool, turn, order.size, jobs, order)
      }

      stays_ahead(steps, done, done, [], start, jobs, order, places)
      rival_pays_or_misses(
        step.applied_to(rack) + lacking,
        turn,
        rival,
        missed,
        wanted,
        start,
        jobs,
        order,
        places,
      )
    } else {
      stays_ahead_to_the_end(
        steps,
        turn,
        step.load + lacking,
        rival,
        missed,
        wanted,
        start,
        jobs,
        order,
        places,
      )
    }
  }
}

// From turn `first` on, the rival has to get all these tools through the rack, or miss some.
proof fn rival_pays_or_misses(
  tools: [Text],
  first: Int,
  rival: [Step],
  missed: [Text],
  wanted: [Text],
  start: [Text],
  jobs: [Job],
  order: [Size],
  places: Int,
) {
  require follows(rival, order), all_work(rival, start, jobs, places), start.size <= places
  require -1 <= first < order.size, has_no_duplicates(tools)
  require every tool in wanted { rack_after(start, rival).has(tool) or missed.has(tool) }
  require every tool in tools {
    wanted.has(tool) or forced.is_present_in(tool, first, order.size, start, jobs, order)
  }

  claim forced_swaps(first + 1, start, jobs, order, places) + tools.size - places
    <= swaps_in(rival) + missed.size

  forced.rival_pays(rival, first + 1, start, jobs, order, places)
  pigeonhole(tools.filter(tool => missed.has(tool)), tool => tool, missed)
  spec rest = tools.filter(tool => not missed.has(tool))
  runs.run_forces_swaps(rival, rest, first, order.size - 1, start, jobs, order, places)
}
