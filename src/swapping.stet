// Plans the swaps for jobs whose order is settled. A tool is only loaded when a job needs it, and
// if the rack is then too full, it keeps the tools that are needed soonest. Unwanted tools go
// before wanted ones, unless the whole plan is worse for that. The rack begins with the tools in
// `start`.

part proofs/swapping, proofs/wanted

import ./proofs/forced { forced_swaps }
import ./proofs/runs
import ./rules {
  Job, Step, all_work, follows, has_no_duplicates, is_needed, is_needed_in, rack_after, swaps_in,
}
import ./timetable { Timetable }

pub fn steps_for(
  start: [Text],
  jobs: [Job],
  order: [Size],
  places: Size,
  wanted: [Text] = [],
) -> List<Step> {
  proved require every job in order { job < jobs.size and jobs[job].places_needed() <= places }
  proved require has_no_duplicates(start) and start.size <= places
  claim follows(result, order) and all_work(result, start, jobs, places)
  claim rules.changes_only_as_needed(result, start, jobs, places)
  claim every step in result { step.unload.size <= jobs[step.job].tools.size }
  claim swaps_in(result) == forced_swaps(order.size, start, jobs, order, places)
  claim every rival: List<Step> {
    if follows(rival, order) and all_work(rival, start, jobs, places) {
      swaps_in(result) <= swaps_in(rival)
    }
  }

  claim rules.all_spare_wanted(result, start, wanted, [], jobs, order)
  claim every rival: List<Step> {
    if follows(rival, order) and all_work(rival, start, jobs, places) {
      rules.leaves_as_many(result, rival, start, wanted)
    }
  }

  claim never panics

  // Keep the tools that are needed soonest, and only let the list break ties.
  uses = Timetable.new(jobs, order)
  soonest = course_for(start, jobs, order, places, uses, wanted, comes_first: false)

  // These steps make only the swaps that are forced, and every rival has to make those too.
  proof stays_ahead(soonest.steps, order.size, order.size, [], start, jobs, order, places)
  proof forced.rival_pays(soonest.steps, order.size, start, jobs, order, places)

  prove every rival: List<Step> {
    if follows(rival, order) and all_work(rival, start, jobs, places) {
      swaps_in(soonest.steps) <= swaps_in(rival)
        and rules.leaves_as_many(soonest.steps, rival, start, wanted)
    }
  } by {
    forced.rival_pays(rival, order.size, start, jobs, order, places)
    leaves_most(soonest.steps, rival, wanted, start, jobs, order, places)
  }

  if wanted.is_empty() { return take soonest.steps }

  // Always taking out the unwanted tools first is preferred, but it can cost swaps. It can even
  // lose a wanted tool that no job needs again, by holding on to one that a job would bring back.
  sparing = course_for(start, jobs, order, places, uses, wanted, comes_first: true)
  is_as_good = sparing.swaps() == soonest.swaps() and sparing.wanted_left >= soonest.wanted_left
  if is_as_good { take sparing.steps } else { take soonest.steps }
}

// If being wanted `comes_first`, it counts for more than how soon a later job needs a tool.
// Otherwise it only breaks ties.
data Preference { wanted: Set<Text>, comes_first: Bool }

// Some steps, and how many wanted tools they leave in the rack.
data Course { steps: List<Step>, wanted_left: Size }

fn Course.swaps(self) -> i128 {
  claim result == swaps_in(@steps)

  @steps.sum(step => i128(step.unload.size))
}

fn course_for(
  start: [Text],
  jobs: [Job],
  order: [Size],
  places: Size,
  uses: Timetable,
  wanted: [Text],
  comes_first: Bool,
) -> Course {
  proved require every job in order { job < jobs.size and jobs[job].places_needed() <= places }
  proved require has_no_duplicates(start) and start.size <= places and uses.is_for(jobs, order)
  claim follows(result.steps, order) and all_work(result.steps, start, jobs, places)
  claim rules.changes_only_as_needed(result.steps, start, jobs, places)
  claim every step in result.steps { step.unload.size <= jobs[step.job].tools.size }
  claim comes_first or all_keep_soonest(result.steps, start, jobs, order, places)
  claim rules.all_spare_wanted(result.steps, start, wanted, [], jobs, order)
  claim result.wanted_left == rules.wanted_left(result.steps, start, wanted)
  claim never panics

  preference = Preference { wanted: Set.of(wanted), comes_first }

  // The order of `rack` breaks ties between equal ranks, where the later tool goes. It has the
  // starting tools as they're given, and then the others in the order that they went in.
  var steps = List<Step>(), rack = copy start
  for turn in 0..order.size {
    invariant steps.size == turn and every earlier, step in steps { step.job == order[earlier] }
    invariant rack == rack_after(start, steps) and has_no_duplicates(rack) and rack.size <= places
    invariant rules.all_spare_wanted(steps, start, wanted, [], jobs, order)

    // This is all that `stays_ahead` needs to know about how the steps were chosen.
    invariant all_work(steps, start, jobs, places)
      and (comes_first or all_keep_soonest(steps, start, jobs, order, places))

    step = step_at(turn, rack, jobs, order, places, uses, preference)
    rack = without(rack, step.unload) + step.load
    steps.push(step)
  }

  Course { steps, wanted_left: rack.count(tool => preference.wanted.has(tool)) }
}

fn step_at(
  turn: Size,
  rack: [Text],
  jobs: [Job],
  order: [Size],
  places: Size,
  uses: Timetable,
  preference: Preference,
) -> Step {
  proved require turn < order.size and order[turn] < jobs.size
  proved require jobs[order[turn]].places_needed() <= places
  proved require has_no_duplicates(rack) and rack.size <= places
  proved require uses.is_for(jobs, order)
  claim result.job == order[turn] and result.works_on(rack, jobs, places)
  claim has_no_duplicates(result.applied_to(rack))
  claim result.unload.size <= jobs[order[turn]].tools.size
  claim every tool in result.load { jobs[order[turn]].tools.has(tool) }
  claim result.unload.size == 0 or result.applied_to(rack).size == places
  claim result.spares_wanted(rack, turn, preference.wanted.keys(), [], jobs, order)
  claim preference.comes_first or keeps_soonest(result, rack, turn, jobs, order, places)

  needed = Set.of(jobs[order[turn]].tools).keys()
  load = without(needed, rack)
  proof takes_no_more_places(needed, jobs[order[turn]])
  unload = first_to_go(rack, max(rack.size + load.size - places, 0), uses, turn, preference)
  step = Step { job: order[turn], unload, load }
  proof ranked_step_is_right(step, needed, turn, rack, jobs, order, places, uses, preference)
  step
}

// Chooses the `count` tools with the highest ranks, and lists them from the lowest up. The sorts
// are stable, so of tools with equal ranks, those that come later in `rack` are chosen.
fn first_to_go(
  rack: [Text],
  count: Size,
  uses: Timetable,
  turn: Size,
  preference: Preference,
) -> List<Text> {
  proved require has_no_duplicates(rack) and count <= rack.size
  claim result.size == count and has_no_duplicates(result)
  claim every out in result { rack.has(out) }
  claim preference.ranks_highest(result, rack, uses, turn)

  if count == 0 { return [] }

  // With no wanted tools the two sorts agree, and the first is quicker on a large rack.
  kept_first = if preference.wanted.is_empty() {
    rack.sorted_by(tool => uses.next_use(tool, turn))
  } else {
    rack.sorted_by(tool => preference.rank(tool, uses, turn))
  }

  copy kept_first[rack.size - count..]
}

// This is the whole rule for which tool goes. The tools with the highest ranks are taken out. Ranks
// are compared field by field, so each field only matters if those before it are equal.
data Rank {
  // If being wanted comes first, the unwanted tools that this turn's job can do without go first.
  goes_first: Bool,
  // Then those that are needed last go. This turn's own tools are needed soonest, so they stay.
  next_use: Size,
  // Of tools that are next needed by the same job, or by none, the unwanted ones go.
  is_unwanted: Bool,
}

Rank is Ordered

fn Preference.rank(self, tool: Text, uses: Timetable, turn: Size) -> Rank {
  (next_use, is_unwanted) = (uses.next_use(tool, turn), not @wanted.has(tool))
  Rank { goes_first: @comes_first and is_unwanted and next_use > turn, next_use, is_unwanted }
}

// No other tool in the rack has a higher rank than any of these.
spec fn Preference.ranks_highest(
  self,
  chosen: [Text],
  rack: [Text],
  uses: Timetable,
  turn: Size,
) -> Bool {
  every out in chosen {
    every tool in rack {
      chosen.has(tool) or @rank(tool, uses, turn) <= @rank(out, uses, turn)
    }
  }
}

fn without(tools: [Text], excluded: [Text]) -> List<Text> {
  claim result == tools.filter(tool => not excluded.has(tool))

  excluded_set = Set.of(excluded)
  tools.filter(tool => not excluded_set.has(tool))
}
