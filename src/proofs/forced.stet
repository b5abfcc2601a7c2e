// The fewest swaps for an order, as a formula. Planning the swaps and scoring the order are each
// proved to give this number, which is how the search's scores come to say something about a plan.

import ../rules {
  Job, Step, all_work, follows, has_no_duplicates, is_needed, is_needed_in, swaps_in,
  without_duplicates,
}
import ./runs

// Cuts the first `done` turns into runs, each of which begins with the last job of the one before,
// and charges each run for the tools that don't fit. This is the costliest way to cut them. The
// starting tools count as a job at turn -1.
pub spec fn forced_swaps(done: Int, start: [Text], jobs: [Job], order: [Size], places: Int) -> Int {
  opaque

  claim result >= 0

  costliest_cut(done, done - 1, start, jobs, order, places)
}

// The same, of the cuts whose last run either costs nothing or begins before turn `limit`.
spec fn costliest_cut(
  done: Int,
  limit: Int,
  start: [Text],
  jobs: [Job],
  order: [Size],
  places: Int,
) -> Int {
  opaque

  decreases (max(done, 0), max(limit + 1, 0))
  claim result >= 0

  if done <= 0 or limit >= done { return 0 }
  if limit < 0 {
    return costliest_cut(done - 1, done - 2, start, jobs, order, places)
  }

  before = costliest_cut(limit, limit - 1, start, jobs, order, places)
  cost = before + tools_in(limit - 1, done, start, jobs, order).size - places
  max(cost, costliest_cut(done, limit - 1, start, jobs, order, places))
}

// What the first `done` turns cost if their last run begins at turn `first`.
pub spec fn cost_from(
  first: Int,
  done: Int,
  start: [Text],
  jobs: [Job],
  order: [Size],
  places: Int,
) -> Int {
  forced_swaps(first + 1, start, jobs, order, places)
    + tools_in(first, done, start, jobs, order).size
    - places
}

// Whether the tool has to be in the rack at one of the turns in `from..to`.
pub spec fn is_present_in(
  tool: Text,
  from: Int,
  to: Int,
  start: [Text],
  jobs: [Job],
  order: [Size],
) -> Bool {
  from < 0 <= to and start.has(tool) or is_needed_in(tool, from, to, jobs, order)
}

// The tools that have to be in the rack at the turns in `from..to`.
pub spec fn tools_in(from: Int, to: Int, start: [Text], jobs: [Job], order: [Size]) -> [Text] {
  opaque

  claim has_no_duplicates(result)
  claim every tool in result { is_present_in(tool, from, to, start, jobs, order) }

  all_tools(start, jobs).filter(tool => is_present_in(tool, from, to, start, jobs, order))
}

spec fn all_tools(start: [Text], jobs: [Job]) -> [Text] {
  opaque

  claim has_no_duplicates(result)
  claim every job in jobs {
    every tool in job.tools { result.has(tool) }
  }

  claim every tool in start { result.has(tool) }

  without_duplicates(jobs.flat_map(job => job.tools) + start)
}

pub proof fn are_among_tools_in(
  tools: [Text],
  from: Int,
  to: Int,
  start: [Text],
  jobs: [Job],
  order: [Size],
) {
  require has_no_duplicates(tools),
    every tool in tools { is_present_in(tool, from, to, start, jobs, order) }
  claim tools.size <= tools_in(from, to, start, jobs, order).size

  pigeonhole(tools, tool => tool, tools_in(from, to, start, jobs, order))
}

// Any tool that the job at this turn adds to a run is new to a shorter run too.
pub proof fn longer_run_gains_less(
  first: Int,
  later: Int,
  turn: Int,
  start: [Text],
  jobs: [Job],
  order: [Size],
) {
  require first <= later <= turn
  claim tools_in(first, turn + 1, start, jobs, order).size
      - tools_in(first, turn, start, jobs, order).size
    <= tools_in(later, turn + 1, start, jobs, order).size
      - tools_in(later, turn, start, jobs, order).size

  counts_compare(
    all_tools(start, jobs),
    tool => is_present_in(tool, first, turn + 1, start, jobs, order),
    tool => is_present_in(tool, first, turn, start, jobs, order),
    tool => is_present_in(tool, later, turn + 1, start, jobs, order),
    tool => is_present_in(tool, later, turn, start, jobs, order),
  )
}

proof fn counts_compare(
  tools: [Text],
  a: fn(Text) -> Bool,
  b: fn(Text) -> Bool,
  c: fn(Text) -> Bool,
  d: fn(Text) -> Bool,
) {
  require every tool in tools { Int(a(tool)) - Int(b(tool)) <= Int(c(tool)) - Int(d(tool)) }
  decreases tools.size
  claim tools.count(a) - tools.count(b) <= tools.count(c) - tools.count(d)

  if tools.size > 0 { counts_compare(tools[..tools.size - 1], a, b, c, d) }
}

// The formula for one more turn, in a form that's easier to use.
pub proof fn last_run_is_costliest(
  done: Int,
  start: [Text],
  jobs: [Job],
  order: [Size],
  places: Int,
) {
  require done >= 1
  claim forced_swaps(done, start, jobs, order, places)
    >= forced_swaps(done - 1, start, jobs, order, places)
  claim every first in -1..done - 1 {
    forced_swaps(done, start, jobs, order, places)
      >= cost_from(first, done, start, jobs, order, places)
  }

  claim forced_swaps(done, start, jobs, order, places)
      == forced_swaps(done - 1, start, jobs, order, places)
    or any first in -1..done - 1 {
      forced_swaps(done, start, jobs, order, places)
        == cost_from(first, done, start, jobs, order, places)
    }

  cut_is_costliest(done, done - 1, start, jobs, order, places)
}

proof fn cut_is_costliest(
  done: Int,
  limit: Int,
  start: [Text],
  jobs: [Job],
  order: [Size],
  places: Int,
) {
  require done >= 1, -1 <= limit < done
  decreases limit + 1

  spec most = costliest_cut(done, limit, start, jobs, order, places)

  claim most >= forced_swaps(done - 1, start, jobs, order, places)
  claim every first in -1..limit { most >= cost_from(first, done, start, jobs, order, places) }
  claim most == forced_swaps(done - 1, start, jobs, order, places)
    or any first in -1..limit { most == cost_from(first, done, start, jobs, order, places) }

  if limit >= 0 {
    cut_is_costliest(done, limit - 1, start, jobs, order, places)
  }
}

// Nobody can do the jobs in this order with fewer swaps.
pub proof fn rival_pays(
  rival: [Step],
  done: Int,
  start: [Text],
  jobs: [Job],
  order: [Size],
  places: Int,
) {
  require follows(rival, order), all_work(rival, start, jobs, places), 0 <= done <= order.size
  decreases done
  claim forced_swaps(done, start, jobs, order, places) <= swaps_in(rival[..done])

  if done >= 1 {
    last_run_is_costliest(done, start, jobs, order, places)
    rival_pays(rival, done - 1, start, jobs, order, places)
    prove every first in -1..done - 1 {
      cost_from(first, done, start, jobs, order, places) <= swaps_in(rival[..done])
    } by {
      rival_pays(rival, first + 1, start, jobs, order, places)
      spec tools = tools_in(first, done, start, jobs, order)
      runs.run_forces_swaps(rival, tools, first, done - 1, start, jobs, order, places)
    }
  }
}

pub proof fn only_grow(
  done: Int,
  later: Int,
  start: [Text],
  jobs: [Job],
  order: [Size],
  places: Int,
) {
  require done <= later
  decreases later - done
  claim forced_swaps(done, start, jobs, order, places)
    <= forced_swaps(later, start, jobs, order, places)

  if done < later and done >= 0 {
    only_grow(done, later - 1, start, jobs, order, places)
    last_run_is_costliest(later, start, jobs, order, places)
  }
}

// Each job in `order` could be done, with no other tools, at its turn in `leaders`.
pub spec fn is_covered(turns: [Int], jobs: [Job], order: [Size], leaders: [Size]) -> Bool {
  turns.size == order.size
    and (every later in 0..turns.size {
      every at in 0..later { turns[at] <= turns[later] }
    })
    and every at, turn in turns {
      0 <= turn < leaders.size
        and order[at] < jobs.size
        and leaders[turn] < jobs.size
        and every tool in jobs[order[at]].tools { jobs[leaders[turn]].tools.has(tool) }
    }
}

// The leaders' turn that this turn is done at. The start is at turn -1 for both.
spec fn leader_turn(turn: Int, turns: [Int]) -> Int { turns.get(turn) else -1 }

// Each run of the covered jobs lies within a run of the leaders, which costs at least as much.
pub proof fn covered_costs_no_more(
  done: Int,
  turns: [Int],
  start: [Text],
  jobs: [Job],
  order: [Size],
  leaders: [Size],
  places: Int,
) {
  require is_covered(turns, jobs, order, leaders), 0 <= done <= order.size
  require every job in jobs { job.places_needed() <= places }
  decreases done
  claim forced_swaps(done, start, jobs, order, places)
    <= forced_swaps(leader_turn(done - 1, turns) + 1, start, jobs, leaders, places)

  if done >= 1 {
    spec end = turns[done - 1] + 1
    last_run_is_costliest(done, start, jobs, order, places)
    covered_costs_no_more(done - 1, turns, start, jobs, order, leaders, places)
    only_grow(leader_turn(done - 2, turns) + 1, end, start, jobs, leaders, places)
    prove every first in -1..done - 1 {
      cost_from(first, done, start, jobs, order, places)
        <= forced_swaps(end, start, jobs, leaders, places)
    } by {
      covered_costs_no_more(first + 1, turns, start, jobs, order, leaders, places)
      spec tools = tools_in(first, done, start, jobs, order)
      spec from = leader_turn(first, turns)

      // The leaders' run has all the tools of this one.
      prove every tool in tools { is_present_in(tool, from, end, start, jobs, leaders) }

      if from < end - 1 {
        are_among_tools_in(tools, from, end, start, jobs, leaders)
        last_run_is_costliest(end, start, jobs, leaders, places)
      } else {
        pigeonhole(tools, tool => tool, without_duplicates(jobs[leaders[end - 1]].tools))
      }
    }
  }
}
