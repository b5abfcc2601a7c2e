// The fewest swaps for an order, as a formula. Planning the swaps and scoring the order are each
// proved to give this number, which is how the search's scores come to say something about a plan.

import ../rules {
  Job, Step, all_work, follows, has_no_repeats, is_needed, is_needed_in, swaps_in, without_repeats,
}
import ./runs

// Cuts the first `done` turns into runs, each of which begins with the last job of the one before,
// and charges each run for the tools that don't fit. This is the costliest way to cut them.
pub spec fn forced_swaps(done: Int, jobs: [Job], order: [Size], places: Int) -> Int {
  opaque

  claim result >= 0

  costliest_cut(done, done - 1, jobs, order, places)
}

// The same, of the cuts whose last run either costs nothing or begins before turn `limit`.
spec fn costliest_cut(done: Int, limit: Int, jobs: [Job], order: [Size], places: Int) -> Int {
  opaque

  decreases (max(done, 0), max(limit, 0))
  claim result >= 0

  if done <= 1 or limit >= done { return 0 }
  if limit <= 0 {
    return costliest_cut(done - 1, done - 2, jobs, order, places)
  }

  before = costliest_cut(limit, limit - 1, jobs, order, places)
  cost = before + tools_in(limit - 1, done, jobs, order).size - places
  max(cost, costliest_cut(done, limit - 1, jobs, order, places))
}

// What the first `done` turns cost if their last run begins at turn `first`.
pub spec fn cost_from(first: Int, done: Int, jobs: [Job], order: [Size], places: Int) -> Int {
  forced_swaps(first + 1, jobs, order, places) + tools_in(first, done, jobs, order).size - places
}

// The tools that are needed at the turns in `from..to`.
pub spec fn tools_in(from: Int, to: Int, jobs: [Job], order: [Size]) -> [Text] {
  opaque

  claim has_no_repeats(result)
  claim every tool in result { is_needed_in(tool, from, to, jobs, order) }

  all_tools(jobs).filter(tool => is_needed_in(tool, from, to, jobs, order))
}

spec fn all_tools(jobs: [Job]) -> [Text] {
  opaque

  claim has_no_repeats(result)
  claim every job in jobs {
    every tool in job.tools { result.has(tool) }
  }

  without_repeats(jobs.flat_map(job => job.tools))
}

pub proof fn are_among_tools_in(tools: [Text], from: Int, to: Int, jobs: [Job], order: [Size]) {
  require has_no_repeats(tools), every tool in tools { is_needed_in(tool, from, to, jobs, order) }
  claim tools.size <= tools_in(from, to, jobs, order).size

  pigeonhole(tools, tool => tool, tools_in(from, to, jobs, order))
}

// Any tool that the job at this turn adds to a run is new to a shorter run too.
pub proof fn longer_run_gains_less(first: Int, later: Int, turn: Int, jobs: [Job], order: [Size]) {
  require first <= later <= turn
  claim tools_in(first, turn + 1, jobs, order).size - tools_in(first, turn, jobs, order).size
    <= tools_in(later, turn + 1, jobs, order).size - tools_in(later, turn, jobs, order).size

  counts_compare(
    all_tools(jobs),
    tool => is_needed_in(tool, first, turn + 1, jobs, order),
    tool => is_needed_in(tool, first, turn, jobs, order),
    tool => is_needed_in(tool, later, turn + 1, jobs, order),
    tool => is_needed_in(tool, later, turn, jobs, order),
  )
}

proof fn counts_compare(
  tools: [Text],
  a: fn(Text) -> Bool,
  b: fn(Text) -> Bool,
  c: fn(Text) -> Bool,
  d: fn(Text) -> Bool,
) {
  require every tool in tools { Int(a(tool)) - Int(b(tool)) <= Int(c(tool)) - Int(d(tool)) }
  decreases tools.size
  claim tools.count(a) - tools.count(b) <= tools.count(c) - tools.count(d)

  if tools.size > 0 { counts_compare(tools[..tools.size - 1], a, b, c, d) }
}

// The formula for one more turn, in a form that's easier to use.
pub proof fn last_run_is_costliest(done: Int, jobs: [Job], order: [Size], places: Int) {
  require done >= 2
  claim forced_swaps(done, jobs, order, places) >= forced_swaps(done - 1, jobs, order, places)
  claim every first in 0..done - 1 {
    forced_swaps(done, jobs, order, places) >= cost_from(first, done, jobs, order, places)
  }

  claim forced_swaps(done, jobs, order, places) == forced_swaps(done - 1, jobs, order, places)
    or any first in 0..done - 1 {
      forced_swaps(done, jobs, order, places) == cost_from(first, done, jobs, order, places)
    }

  cut_is_costliest(done, done - 1, jobs, order, places)
}

proof fn cut_is_costliest(done: Int, limit: Int, jobs: [Job], order: [Size], places: Int) {
  require done >= 2, 0 <= limit < done
  decreases limit

  spec most = costliest_cut(done, limit, jobs, order, places)

  claim most >= forced_swaps(done - 1, jobs, order, places)
  claim every first in 0..limit { most >= cost_from(first, done, jobs, order, places) }
  claim most == forced_swaps(done - 1, jobs, order, places)
    or any first in 0..limit { most == cost_from(first, done, jobs, order, places) }

  if limit > 0 { cut_is_costliest(done, limit - 1, jobs, order, places) }
}

// Nobody can do the jobs in this order with fewer swaps.
pub proof fn rival_pays(rival: [Step], done: Int, jobs: [Job], order: [Size], places: Int) {
  require follows(rival, order), all_work(rival, jobs, places), 0 <= done <= order.size
  decreases done
  claim forced_swaps(done, jobs, order, places) <= swaps_in(rival[..done])

  if done >= 2 {
    last_run_is_costliest(done, jobs, order, places)
    rival_pays(rival, done - 1, jobs, order, places)
    prove every first in 0..done - 1 {
      cost_from(first, done, jobs, order, places) <= swaps_in(rival[..done])
    } by {
      rival_pays(rival, first + 1, jobs, order, places)
      spec tools = tools_in(first, done, jobs, order)
      runs.run_forces_swaps(rival, tools, first, done - 1, jobs, order, places)
    }
  }
}

pub proof fn only_grow(done: Int, later: Int, jobs: [Job], order: [Size], places: Int) {
  require done <= later
  decreases later - done
  claim forced_swaps(done, jobs, order, places) <= forced_swaps(later, jobs, order, places)

  if done < later and done >= 1 {
    only_grow(done, later - 1, jobs, order, places)
    last_run_is_costliest(later, jobs, order, places)
  }
}

// Each job in `order` could be done, with no other tools, at its turn in `leaders`.
pub spec fn is_covered(turns: [Int], jobs: [Job], order: [Size], leaders: [Size]) -> Bool {
  turns.size == order.size
    and (every later in 0..turns.size {
      every at in 0..later { turns[at] <= turns[later] }
    })
    and every at, turn in turns {
      0 <= turn < leaders.size
        and order[at] < jobs.size
        and leaders[turn] < jobs.size
        and every tool in jobs[order[at]].tools { jobs[leaders[turn]].tools.has(tool) }
    }
}

// Each run of the covered jobs lies within a run of the leaders, which costs at least as much.
pub proof fn covered_costs_no_more(
  done: Int,
  turns: [Int],
  jobs: [Job],
  order: [Size],
  leaders: [Size],
  places: Int,
) {
  require is_covered(turns, jobs, order, leaders), 1 <= done <= order.size
  require every job in jobs { job.places_needed() <= places }
  decreases done
  claim forced_swaps(done, jobs, order, places)
    <= forced_swaps(turns[done - 1] + 1, jobs, leaders, places)

  if done >= 2 {
    spec end = turns[done - 1] + 1
    last_run_is_costliest(done, jobs, order, places)
    covered_costs_no_more(done - 1, turns, jobs, order, leaders, places)
    only_grow(turns[done - 2] + 1, end, jobs, leaders, places)
    prove every first in 0..done - 1 {
      cost_from(first, done, jobs, order, places) <= forced_swaps(end, jobs, leaders, places)
    } by {
      covered_costs_no_more(first + 1, turns, jobs, order, leaders, places)
      spec tools = tools_in(first, done, jobs, order)
      prove every tool in tools { is_needed_in(tool, turns[first], end, jobs, leaders) }

      if turns[first] < end - 1 {
        are_among_tools_in(tools, turns[first], end, jobs, leaders)
        last_run_is_costliest(end, jobs, leaders, places)
      } else {
        pigeonhole(tools, tool => tool, without_repeats(jobs[leaders[end - 1]].tools))
      }
    }
  }
}
