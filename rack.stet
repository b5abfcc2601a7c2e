// Orders jobs that each need a set of tools in a rack of limited size, and plans which tools to
// swap so that changes are few.

pub module

must only panic explicitly

import ./src/checking
import ./src/pinning
import ./src/placing
import ./src/proofs/pins
import ./src/proofs/runs
import ./src/rules
import ./src/search
import ./src/workshop

// What the calls take, and what a plan is made of.
pub type Job = rules.Job
pub type Step = rules.Step
pub type Placed = rules.Placed
pub type Rack = rules.Rack

// Why a call is refused.
pub type TooManyTools = checking.TooManyTools
pub type Oversized = checking.Oversized
pub type ImpossibleRack = checking.ImpossibleRack
pub type RackFault = checking.RackFault
pub type NoRoom = checking.NoRoom
pub type Misfit = checking.Misfit

pub data Options {
  // How much work to spend on looking for a better order. With 0, the jobs stay as they're listed.
  effort: Size = search.default_effort,
  // The same jobs and options always give the same plan. Another seed may find a better one.
  seed: Int = 0,
}

pub data Plan {
  // There is a step for each job, in the order to do them.
  steps: List<Step>,
  // How many times a tool is taken out to make room for another.
  swaps: Int,
  // No order has fewer swaps than this. If `swaps` is the same, the order is the best there is.
  lower_bound: Int,
  // The rack as the last step leaves it, with its tools in the order of their places.
  final_rack: Rack = Rack {},
}

// Returns the jobs' positions in the caller's list, in the order to do them.
pub fn Plan.order(self) -> List<Size> {
  claim rules.follows(@steps, result)

  @steps.map(step => step.job)
}

// Orders the jobs, and plans their swaps, for a rack that has this many places and starts empty.
// Tools that aren't `wanted` are taken out first, and within each kind, the one that's needed last.
// If that would cost a swap, or leave fewer wanted tools, the list only breaks ties.
pub fn plan(jobs: [Job], places: Size, options: Options = Options {}, wanted: [Text] = []) -> Plan
    fails TooManyTools {
  // The jobs are refused just when one of them needs more tools than fit, and those are named.
  claim fails == jobs.any(job => job.places_needed() > places)
  claim if fails TooManyTools(problem) {
    problem.places == places and checking.names_oversized(problem.jobs, jobs, places)
  }

  // Jobs that somebody could do in this rack are never refused.
  claim every rival: List<Step> {
    if rules.is_workable(rival, [], jobs, places) { succeeds }
  }

  // Every job is done once and finds all its tools, and the rack is never too full.
  claim if succeeds { rules.is_workable(result.steps, [], jobs, places) }

  // A tool is only loaded just before a job that needs it, and only unloaded to make room.
  claim if succeeds { rules.changes_only_as_needed(result.steps, [], jobs, places) }

  // No other way to do the jobs in this order has fewer swaps.
  claim if succeeds { result.swaps == rules.swaps_in(result.steps) }
  claim every rival: List<Step> {
    if succeeds
        and rules.is_workable(rival, [], jobs, places)
        and rules.follows(rival, rules.order_of(result.steps)) {
      result.swaps <= rules.swaps_in(rival)
    }
  }

  // The plan is never worse than any way to do the jobs as they're listed, and it only leaves the
  // listed order if it's better than them all.
  claim every rival: List<Step> {
    if succeeds and rules.is_workable(rival, [], jobs, places) and rules.is_as_listed(rival) {
      result.swaps <= rules.swaps_in(rival)
        and (rules.is_as_listed(result.steps) or result.swaps < rules.swaps_in(rival))
    }
  }

  // With any effort, it's no worse than the listed order would be without its repeats.
  claim every rival: List<Step> {
    if succeeds and options.effort > 0 and rules.skips_only_repeats(rival, [], jobs, places) {
      result.swaps <= rules.swaps_in(rival)
    }
  }

  // No way to do the jobs, in any order, has fewer swaps than the lower bound.
  claim every rival: List<Step> {
    if succeeds and rules.is_workable(rival, [], jobs, places) {
      result.lower_bound <= rules.swaps_in(rival)
    }
  }

  claim if succeeds { 0 <= result.lower_bound <= result.swaps }

  // A wanted tool only goes if each unwanted one that stays is needed before it.
  claim if succeeds {
    rules.all_spare_wanted(result.steps, [], wanted, [], jobs, rules.order_of(result.steps))
  }

  // No way to do the jobs in this order, with as few swaps, ends with more of the wanted tools.
  claim every rival: List<Step> {
    if succeeds
        and rules.is_workable(rival, [], jobs, places)
        and rules.follows(rival, rules.order_of(result.steps)) {
      rules.leaves_as_many(result.steps, rival, [], wanted)
    }
  }

  // With no effort, the jobs stay as they're listed. With any effort, the search comes to an end.
  claim if succeeds and options.effort == 0 { rules.is_as_listed(result.steps) }

  // The places, and the final rack, are those of a rack that starts empty.
  claim if succeeds { rules.all_placed(result.steps, Rack {}, jobs, places) }
  claim if succeeds {
    rules.are_left_by(result.final_rack.tools, Rack {}, result.steps)
  }

  claim if succeeds {
    result.final_rack.pinned == [] and result.final_rack.is_possible(places)
  }

  claim terminates

  // It can only panic for want of memory, and only does so on purpose if no memory would do.
  claim never panics except [workshop.too_large_for_memory]
  claim before workshop.too_large_for_memory() {
    jobs.size * jobs.sum(job => job.tools.size) > 1 << 60
  }

  plan_from(Rack {}, jobs, places, options, wanted) catch e {
    NoRoom(problem) = e else never
    fail checking.as_too_many_tools(problem)
  }
}

// The same, for a rack that starts as given, such as an earlier plan's `final_rack`.
pub fn plan_from(
  start: Rack,
  jobs: [Job],
  places: Size,
  options: Options = Options {},
  wanted: [Text] = [],
) -> Plan fails ImpossibleRack | NoRoom {
  // A rack is refused just when it can't be, whatever the jobs are, and the fault is a true one.
  claim (fails ImpossibleRack) == not start.is_possible(places)
  claim if fails ImpossibleRack(problem) { problem.is_true_of(start, places) }

  // Otherwise the jobs are refused just when one doesn't fit beside the pins, and those are named.
  claim succeeds == (start.is_possible(places) and jobs.all(job => job.fits(start.pinned, places)))
  claim if fails NoRoom(problem) {
    problem.places == places and checking.names_misfits(problem.jobs, start.pinned, jobs, places)
  }

  // Jobs that somebody could do from this rack are never refused.
  claim every rival: List<Step> {
    if start.is_possible(places) and rules.is_allowed(rival, start, jobs, places) { succeeds }
  }

  // Every job is done once and finds all its tools, the rack is never too full, and no pinned tool
  // is taken out. A tool is only loaded for a job that needs it, and only unloaded to make room.
  claim if succeeds { rules.is_allowed(result.steps, start, jobs, places) }
  claim if succeeds {
    rules.changes_only_as_needed(result.steps, start.held(), jobs, places)
  }

  // Every tool is where the steps say, and each new one goes in the lowest empty place.
  claim if succeeds { rules.all_placed(result.steps, start, jobs, places) }

  // A pinned tool never leaves its place.
  claim every place: Size {
    if succeeds and start.tools.get(place) is some(tool) and start.pinned.has(tool) {
      every done in 0..=result.steps.size {
        rules.tool_at(place, start, result.steps[..done]) == tool
      }
    }
  }

  // The final rack is the one that the steps leave, with the same pins, and the next call takes it.
  claim if succeeds {
    rules.are_left_by(result.final_rack.tools, start, result.steps)
  }

  claim if succeeds {
    result.final_rack.pinned == start.pinned and result.final_rack.is_possible(places)
  }

  // Nobody who starts from this rack, and leaves its pins in, has fewer swaps in this order.
  claim if succeeds { result.swaps == rules.swaps_in(result.steps) }
  claim every rival: List<Step> {
    if succeeds
        and rules.is_allowed(rival, start, jobs, places)
        and rules.follows(rival, rules.order_of(result.steps)) {
      result.swaps <= rules.swaps_in(rival)
    }
  }

  // Nor in the listed order, which the plan only leaves if it's better than them all.
  claim every rival: List<Step> {
    if succeeds and rules.is_allowed(rival, start, jobs, places) and rules.is_as_listed(rival) {
      result.swaps <= rules.swaps_in(rival)
        and (rules.is_as_listed(result.steps) or result.swaps < rules.swaps_in(rival))
    }
  }

  // In no order do they have fewer swaps than the lower bound.
  claim if succeeds { 0 <= result.lower_bound <= result.swaps }
  claim every rival: List<Step> {
    if succeeds and rules.is_allowed(rival, start, jobs, places) {
      result.lower_bound <= rules.swaps_in(rival)
    }
  }

  // With any effort, the plan is no worse than the listed order would be without its repeats.
  claim every rival: List<Step> {
    if succeeds
        and options.effort > 0
        and rules.skips_only_repeats(rival, start.held(), jobs, places)
        and rules.keeps_pins(rival, start.pinned) {
      result.swaps <= rules.swaps_in(rival)
    }
  }

  // A wanted tool only goes if each unwanted one that stays is pinned, or is needed before it.
  claim if succeeds {
    rules.all_spare_wanted(
      result.steps,
      start.held(),
      wanted,
      start.pinned,
      jobs,
      rules.order_of(result.steps),
    )
  }

  // No way to do the jobs in this order, with as few swaps, ends with more of the wanted tools.
  claim every rival: List<Step> {
    if succeeds
        and rules.is_allowed(rival, start, jobs, places)
        and rules.follows(rival, rules.order_of(result.steps)) {
      rules.leaves_as_many(result.steps, rival, start.held(), wanted)
    }
  }

  // The order and the counts are worked out without the wanted tools.
  claim if succeeds {
    result.order_and_counts()
      == pinning.Unpinned.new(start, jobs, places)
        .plan_swaps(options.effort, options.seed)
        .order_and_counts()
  }

  claim if succeeds and options.effort == 0 { rules.is_as_listed(result.steps) }
  claim terminates
  claim never panics except [workshop.too_large_for_memory]
  claim before workshop.too_large_for_memory() {
    jobs.size * (start.tools.size + jobs.sum(job => job.tools.size)) > 1 << 60
  }

  checking.check_rack(start, places)
  misfits = checking.misfits(start, jobs, places)
  if not misfits.is_empty() {
    prove every rival: List<Step> { not rules.is_allowed(rival, start, jobs, places) } by {
      if rules.is_allowed(rival, start, jobs, places) {
        pins.every_job_fits(rival, misfits[0].job, start, jobs, places)
      }
    }

    fail NoRoom { places, jobs: misfits }
  }

  draft = pinning.plan_around_pins(start, jobs, places, options.effort, options.seed, wanted)
  spec planned = draft
  (steps, final_rack) = placing.assign_places(take draft.steps, start, jobs, places)
  proof runs.places_change_nothing(steps, planned.steps, start.held(), jobs, places)
  proof runs.places_change_no_rack(steps, planned.steps, start.held())
  proof pins.all_stay_in_place(steps, final_rack, start, jobs, places)
  Plan { steps, swaps: draft.swaps, lower_bound: draft.lower_bound, final_rack }
}

// A list of wanted tools changes neither the order of the jobs, nor the swaps, nor the lower bound.
pub proof fn wanted_changes_no_order(
  start: Rack,
  jobs: [Job],
  places: Size,
  options: Options,
  wanted: [Text],
) {
  claim if plan_from(start, jobs, places, options, wanted) returns sparing {
    if plan_from(start, jobs, places, options) returns plain {
      sparing.order_and_counts() == plain.order_and_counts()
    }
  }

  claim if plan(jobs, places, options, wanted) returns sparing {
    if plan(jobs, places, options) returns plain {
      sparing.order_and_counts() == plain.order_and_counts()
    }
  }
}

spec fn Plan.order_and_counts(self) -> ([Size], Int, Int) {
  (rules.order_of(@steps), @swaps, @lower_bound)
}
