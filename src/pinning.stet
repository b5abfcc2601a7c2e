// A pinned tool is always there, and its place is never free. So the swaps are planned as if the
// pinned tools and their places didn't exist.

import ./placing
import ./planning { Draft }
import ./proofs/pins { are_unpinned }
import ./rules { Job, Rack, Step, has_no_duplicates, order_of, without_duplicates }
import ./workshop

// The starting tools, the jobs and the places that are left once the pins are set aside.
pub type Unpinned {
  start: List<Text>,
  places: Size,
  given_jobs: [Job],
  // With no pins this is none, so that no time or memory is spent on a copy of the jobs.
  copied_jobs: List<Job>?,
}

pub fn Unpinned.new(start: Rack, jobs: [Job], places: Size) -> Unpinned {
  proved require start.is_possible(places) and every job in jobs { job.fits(start.pinned, places) }
  claim result.as_rest().is_of(start, jobs, places) and result.can_be_planned()
  claim result.start.size <= start.tools.size
  claim result.jobs().sum(job => job.tools.size) <= jobs.sum(job => job.tools.size)
  claim never panics

  proof pigeonhole_in_range(start.tools.keys(), place => place, 0, places)
  unpinned = Unpinned {
    start: unpinned_tools(start),
    places: places - rules.different_tools(start.pinned).size,
    given_jobs: jobs,
    copied_jobs: if start.pinned.is_empty() { none } else { unpinned_jobs(jobs, start.pinned) },
  }

  prove every index, job in unpinned.jobs() { job.places_needed() <= unpinned.places } by {
    pins.fits_in_rest(job.tools, jobs[index], start.pinned)
  }

  unpinned
}

fn Unpinned.jobs(self) -> [Job] {
  if @copied_jobs is some(copied) { copied[..] } else { @given_jobs }
}

pub fn Unpinned.plan_swaps(self, effort: Size, seed: Int) -> Draft {
  proved require @can_be_planned()

  planning.plan_swaps(@start, @jobs(), @places, effort, seed)
}

// Plans the swaps in the places that aren't pinned.
pub fn plan_around_pins(
  start: Rack,
  jobs: [Job],
  places: Size,
  effort: Size,
  seed: Int,
  wanted: [Text],
) -> Draft {
  proved require start.is_possible(places) and every job in jobs { job.fits(start.pinned, places) }
  claim rules.is_allowed(result.steps, start, jobs, places)
  claim rules.changes_only_as_needed(result.steps, start.held(), jobs, places)
  claim result.swaps == rules.swaps_in(result.steps) and 0 <= result.lower_bound <= result.swaps
  claim every rival: List<Step> {
    if rules.is_allowed(rival, start, jobs, places) { result.stands_up_to(rival) }
  }

  claim every rival: List<Step> {
    if effort > 0
        and rules.skips_only_repeats(rival, start.held(), jobs, places)
        and rules.keeps_pins(rival, start.pinned) {
      result.swaps <= rules.swaps_in(rival)
    }
  }

  claim rules.all_spare_wanted(
    result.steps,
    start.held(),
    wanted,
    start.pinned,
    jobs,
    order_of(result.steps),
  )
  claim every rival: List<Step> {
    if rules.is_allowed(rival, start, jobs, places)
        and rules.follows(rival, order_of(result.steps)) {
      rules.leaves_as_many(result.steps, rival, start.held(), wanted)
    }
  }

  claim result.order_and_counts()
    == Unpinned.new(start, jobs, places).plan_swaps(effort, seed).order_and_counts()
  claim if effort == 0 { rules.is_as_listed(result.steps) }
  claim never panics except [workshop.too_large_for_memory]
  claim before workshop.too_large_for_memory() {
    jobs.size * (start.tools.size + jobs.sum(job => job.tools.size)) > 1 << 60
  }

  rest = Unpinned.new(start, jobs, places)
  ordered = rest.plan_swaps(effort, seed)
  draft = planning.spare_wanted(ordered, rest.start, rest.jobs(), rest.places, wanted)

  // What holds of the draft in the rest of the rack holds in the whole of it.
  proof {
    spec problem = rest.as_rest()
    pins.works_in_whole(draft.steps, problem, start, jobs, places)
    pins.spares_in_whole(draft.steps, order_of(draft.steps), wanted, problem, start, jobs, places)
    prove every rival: List<Step> {
      if rules.is_allowed(rival, start, jobs, places) { draft.stands_up_to(rival) }
    } by {
      pins.works_in_rest(rival, problem, start, jobs, places)
    }

    prove every rival: List<Step> {
      if rules.skips_only_repeats(rival, start.held(), jobs, places)
          and rules.keeps_pins(rival, start.pinned) {
        rules.skips_only_repeats(rival, rest.start, rest.jobs(), rest.places)
      }
    } by {
      pins.skips_only_repeats_in_rest(rival, problem, start, jobs, places)
    }

    prove every rival: List<Step> {
      if rules.is_allowed(rival, start, jobs, places)
          and rules.follows(rival, order_of(draft.steps)) {
        rules.leaves_as_many(draft.steps, rival, start.held(), wanted)
      }
    } by {
      pins.works_in_rest(rival, problem, start, jobs, places)
      pins.leaves_as_many_in_whole(draft.steps, rival, wanted, problem, start, jobs, places)
    }
  }

  draft
}

// Ties are broken by the order of these tools, so it mustn't depend on how the rack was written.
// They're in the order of their places, and in a tie the one in the highest place goes.
fn unpinned_tools(start: Rack) -> List<Text> {
  proved require has_no_duplicates(start.held())
    and every tool in start.pinned { start.held().has(tool) }
  claim has_no_duplicates(result) and every tool in result { not start.pinned.has(tool) }
  claim is_permutation(start.held(), result + without_duplicates(start.pinned))
  claim result.size + without_duplicates(start.pinned).size == start.tools.size
  claim never panics

  ordered = placing.in_place_order(start.tools)
  tools = ordered.values()
  proof permutation_of_equal_maps(ordered, start.tools)
  prove is_permutation(tools, start.held())
  prove has_no_duplicates(tools)
  kept = without_pins(tools, Set.of(start.pinned))
  prove are_unpinned(kept, start.held(), start.pinned)
  proof pins.same_members(start.held(), kept + without_duplicates(start.pinned))
  kept
}

fn unpinned_jobs(jobs: [Job], pinned: [Text]) -> List<Job> {
  claim result.size == jobs.size
  claim every index, job in jobs { are_unpinned(result[index].tools, job.tools, pinned) }
  claim result.sum(job => job.tools.size) <= jobs.sum(job => job.tools.size)
  claim never panics

  pin_set = Set.of(pinned)
  jobs.map(job => Job { name: job.name, tools: without_pins(job.tools, pin_set) })
}

fn without_pins(tools: [Text], pinned: Set<Text>) -> List<Text> {
  tools.filter(tool => not pinned.has(tool))
}

pub spec fn Unpinned.as_rest(self) -> pins.Rest {
  pins.Rest { start: @start, jobs: @jobs(), places: @places }
}

pub spec fn Unpinned.can_be_planned(self) -> Bool {
  has_no_duplicates(@start)
    and @start.size <= @places
    and every job in @jobs() { job.places_needed() <= @places }
}
