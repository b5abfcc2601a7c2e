// Facts about a rival, which is any workable list of steps, in any order. A lower bound is proved
// by showing that every rival makes that many swaps.

import ../rules { Step, has_no_duplicates, is_workable, swaps_in }
import ../tool_set { ToolSet }
import ../workshop { Workshop }
import ./forced
import ./runs

pub spec fn works(rival: [Step], shop: Workshop) -> Bool {
  is_workable(rival, shop.start, shop.jobs, shop.places)
}

pub spec fn is_lower_bound(bound: Int, shop: Workshop) -> Bool {
  every rival: List<Step> {
    if works(rival, shop) { bound <= swaps_in(rival) }
  }
}

pub spec fn turn_of(job: Size, rival: [Step]) -> Int {
  opaque

  claim result >= 0

  rival.find_where(step => step.job == job) else 0
}

// The swaps that the rival has made by the time that it does this job.
pub spec fn swaps_by(job: Size, rival: [Step]) -> Int { swaps_through(turn_of(job, rival), rival) }

pub spec fn swaps_through(turn: Int, rival: [Step]) -> Int {
  claim 0 <= result <= swaps_in(rival)

  if -1 <= turn < rival.size { swaps_in(rival[..turn + 1]) } else { swaps_in(rival) }
}

// The position of the job that the rival does first, out of these.
pub spec fn earliest(jobs: [Size], rival: [Step]) -> Int {
  claim jobs.size == 0 or 0 <= result < jobs.size
  claim every job in jobs { turn_of(jobs[result], rival) <= turn_of(job, rival) }

  if jobs.size <= 1 { return 0 }
  last = jobs.size - 1
  before = earliest(jobs[..last], rival)
  if turn_of(jobs[before], rival) <= turn_of(jobs[last], rival) { before } else { last }
}

// How many tools it takes to do some jobs, and then to use the tools in `next`. A run that goes
// back to the start has the starting tools too.
pub spec fn run_size(from_start: Bool, run: [Size], next: ToolSet, shop: Workshop) -> Int {
  range_list(0, next.capacity()).count(tool => is_in_run(tool, from_start, run, next, shop))
}

pub spec fn is_in_run(
  tool: Int,
  from_start: Bool,
  run: [Size],
  next: ToolSet,
  shop: Workshop,
) -> Bool {
  next.has(tool) or is_needed_by(tool, run, shop) or from_start and shop.held.has(tool)
}

pub spec fn is_needed_by(tool: Int, jobs: [Size], shop: Workshop) -> Bool {
  any job in jobs { job < shop.needs.size and shop.needs[job].has(tool) }
}

pub proof fn does_every_job(rival: [Step], job: Size, shop: Workshop) {
  require works(rival, shop), job < shop.needs.size
  claim turn_of(job, rival) < rival.size and rival[turn_of(job, rival)].job == job

  pigeonhole_in_range(rival, step => step.job, 0, rival.size)
}

pub proof fn swaps_only_grow(rival: [Step], first: Int, last: Int) {
  require -1 <= first <= last
  claim swaps_through(first, rival) <= swaps_through(last, rival)
}

// The rival does the jobs in `run`, and those in `later`, between two turns. The tools in `next`
// are some of the later jobs'.
pub proof fn run_size_forces_swaps(
  rival: [Step],
  run: [Size],
  later: [Size],
  next: ToolSet,
  first: Int,
  last: Int,
  shop: Workshop,
) {
  require works(rival, shop),
    shop.has_jobs(run),
    shop.has_jobs(later),
    -1 <= first <= last < rival.size
  require every job in run { first <= turn_of(job, rival) <= last }
  require every job in later { first <= turn_of(job, rival) <= last }
  require every tool: Int {
    if next.has(tool) { is_needed_by(tool, later, shop) }
  }

  claim swaps_through(last, rival)
    >= swaps_through(first, rival) + run_size(first < 0, run, next, shop) - shop.places

  spec order = rival.map(step => step.job)
  spec numbers =
    range_list(0, next.capacity()).filter(tool => is_in_run(tool, first < 0, run, next, shop))
  prove every tool in numbers {
    0 <= tool < shop.tools.size
      and forced.is_present_in(shop.tools[tool], first, last + 1, shop.start, shop.jobs, order)
  } by {
    if (run + later).first_where(job => shop.needs[job].has(tool)) is some(job) {
      does_every_job(rival, job, shop)
    }
  }

  prove has_no_duplicates(numbers)
  runs.run_forces_swaps(
    rival,
    numbers.map(tool => shop.tools[tool]),
    first,
    last,
    shop.start,
    shop.jobs,
    order,
    shop.places,
  )
}
