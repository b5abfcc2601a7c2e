// Facts about a rival that keeps the listed order, but may leave out the repeats.

import ../rules { Job, Step, is_repeat, skips_only_repeats, swaps_in }
import ./forced { forced_swaps }

// No such rival has fewer swaps than this.
pub spec fn cost_nothing(swaps: Int, start: [Text], jobs: [Job], places: Int) -> Bool {
  every rival: List<Step> {
    if skips_only_repeats(rival, start, jobs, places) { swaps <= swaps_in(rival) }
  }
}

// The rival does all of these jobs, in this order, so it makes at least their swaps.
pub proof fn rival_pays_for(order: [Size], start: [Text], jobs: [Job], places: Int) {
  require every job in order { job < jobs.size and not is_repeat(job, jobs) }
  require every later in 0..order.size {
    every at in 0..later { order[at] <= order[later] }
  }

  require every job in jobs { job.places_needed() <= places }
  claim cost_nothing(forced_swaps(order.size, start, jobs, order, places), start, jobs, places)

  prove every rival: List<Step> {
    if skips_only_repeats(rival, start, jobs, places) {
      forced_swaps(order.size, start, jobs, order, places) <= swaps_in(rival)
    }
  } by {
    spec longer = rival.map(step => step.job)
    spec turns = order.map(job => rival.find_where(step => step.job == job) else -1)
    forced.covered_costs_no_more(order.size, turns, start, jobs, order, longer, places)
    forced.only_grow((turns.last() else -1) + 1, longer.size, start, jobs, longer, places)
    forced.rival_pays(rival, longer.size, start, jobs, longer, places)
  }
}
