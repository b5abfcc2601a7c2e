// Orders the jobs and plans their swaps, for a rack that has no pins.

import ./bounds
import ./proofs/forced
import ./proofs/repeats
import ./rules { Job, Step, order_of }
import ./search
import ./swapping
import ./workshop { Workshop }

// A plan that's unfinished. Its steps say which tools go out and in, but their places are still
// empty lists, and there's no final rack. `placing.assign_places` works those out.
pub data Draft { steps: List<Step>, swaps: Int, lower_bound: Int }

// Keeps the listed order, unless a search finds a better one.
pub fn plan_swaps(start: [Text], jobs: [Job], places: Size, effort: Size, seed: Int) -> Draft {
  proved require rules.has_no_duplicates(start) and start.size <= places
  proved require every job in jobs { job.places_needed() <= places }
  claim rules.is_workable(result.steps, start, jobs, places)
  claim rules.changes_only_as_needed(result.steps, start, jobs, places)
  claim result.swaps == rules.swaps_in(result.steps) and 0 <= result.lower_bound <= result.swaps
  claim every rival: List<Step> {
    if rules.is_workable(rival, start, jobs, places) { result.stands_up_to(rival) }
  }

  claim if effort > 0 { repeats.cost_nothing(result.swaps, start, jobs, places) }
  claim if effort == 0 { rules.is_as_listed(result.steps) }
  claim never panics except [workshop.too_large_for_memory]
  claim before workshop.too_large_for_memory() {
    jobs.size * (start.size + jobs.sum(job => job.tools.size)) > 1 << 60
  }

  listed = List.filled_by(jobs.size, job => Size(job))
  as_listed = plan_in_order(start, jobs, listed, places, bounds.by_tool_count(start, jobs, places))
  prove every rival: List<Step> {
    if rules.is_workable(rival, start, jobs, places) and rules.is_as_listed(rival) {
      as_listed.swaps <= rules.swaps_in(rival)
    }
  } by {
    forced.rival_pays(rival, jobs.size, start, jobs, listed, places)
  }

  // Just setting up a search can take minutes on a long list, so skip it all if it isn't needed.
  if effort == 0 or as_listed.swaps == as_listed.lower_bound { return as_listed }

  shop = Workshop.new(start, jobs, places)
  found = search.better_order(shop, as_listed.swaps, as_listed.lower_bound, effort, seed)
  order = found.order else return Draft { ..as_listed, lower_bound: found.lower_bound }
  plan_in_order(start, jobs, order, places, found.lower_bound)
}

// Chooses again which tools to take out. The order is settled by now, so the list can't sway it.
pub fn spare_wanted(
  take found: Draft,
  start: [Text],
  jobs: [Job],
  places: Size,
  wanted: [Text],
) -> Draft {
  proved require rules.has_no_duplicates(start) and start.size <= places
  proved require every job in jobs { job.places_needed() <= places }
  proved require rules.is_workable(found.steps, start, jobs, places)
  proved require rules.changes_only_as_needed(found.steps, start, jobs, places)
  proved require found.swaps == rules.swaps_in(found.steps)
  proved require every rival: List<Step> {
    if rules.is_workable(rival, start, jobs, places) { found.stands_up_to(rival) }
  }

  claim rules.is_workable(result.steps, start, jobs, places)
  claim rules.changes_only_as_needed(result.steps, start, jobs, places)
  claim result.swaps == rules.swaps_in(result.steps)
  claim result.order_and_counts() == found.order_and_counts()
  claim rules.all_spare_wanted(result.steps, start, wanted, [], jobs, order_of(result.steps))
  claim every rival: List<Step> {
    if rules.is_workable(rival, start, jobs, places)
        and rules.follows(rival, order_of(result.steps)) {
      rules.leaves_as_many(result.steps, rival, start, wanted)
    }
  }

  claim if wanted.size == 0 { identical(result, found) }
  claim never panics

  if wanted.is_empty() { return found }

  steps = swapping.steps_for(start, jobs, found.steps.map(step => step.job), places, wanted)
  prove found.stands_up_to(steps)
  Draft { ..found, steps }
}

fn plan_in_order(
  start: [Text],
  jobs: [Job],
  order: [Size],
  places: Size,
  lower_bound: Int,
) -> Draft {
  proved require rules.has_no_duplicates(start) and start.size <= places
  proved require every job in order { job < jobs.size and jobs[job].places_needed() <= places }
  claim result.swaps == rules.swaps_in(result.steps)

  steps = swapping.steps_for(start, jobs, order, places)

  // No list that fits in memory has more swaps than an Int holds.
  prove every step in steps { step.unload.size <= jobs.sum(job => job.tools.size) }
  prove rules.swaps_in(steps) <= steps.size * jobs.sum(job => job.tools.size)
  swaps = Int.of(steps.sum(step => i128(step.unload.size))) else workshop.too_large_for_memory()
  Draft { steps, swaps, lower_bound }
}

// The rival doesn't beat the lower bound, and if it keeps the plan's order, it doesn't beat the
// plan. If it keeps the listed order, it doesn't either, and it only ties if the plan does too.
pub spec fn Draft.stands_up_to(self, rival: [Step]) -> Bool {
  @lower_bound <= rules.swaps_in(rival)
    and (if rules.follows(rival, order_of(@steps)) { @swaps <= rules.swaps_in(rival) })
    and if rules.is_as_listed(rival) {
      @swaps <= rules.swaps_in(rival)
        and (rules.is_as_listed(@steps) or @swaps < rules.swaps_in(rival))
    }
}

pub spec fn Draft.order_and_counts(self) -> ([Size], Int, Int) {
  (order_of(@steps), @swaps, @lower_bound)
}
