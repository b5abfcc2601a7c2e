// A job whose tools are all needed by another job costs nothing if it's done beside that one. So
// the jobs are put in groups, each led by a job that needs all the group's tools, and only the
// leaders have to be ordered.

import ./proofs/forced { forced_swaps }
import ./proofs/repeats
import ./rules { is_repeat }
import ./tool_set
import ./workshop { Workshop }

pub type Groups {
  // Those that need the most tools come first.
  pub readonly leaders: List<Size>,
  leader_of: List<Size>,
}

pub fn Groups.new(shop: Workshop) -> Groups {
  claim result.are_for(shop)
  claim never panics

  var leaders = List<Size>(), leader_of = shop.listed_order()
  largest_first = shop.listed_order().sorted_by(job => -shop.needs[job].count())

  // This order is why no leader is a repeat. Stating it also saves the prover a long search.
  prove is_largest_first(largest_first, shop)
  for at, job in largest_first {
    invariant leader_of.size == shop.needs.size and shop.has_jobs(leaders) and leaders.size <= at
    invariant every other, leader in leader_of {
      leaders.has(leader) or leader == other and largest_first[at..].has(other)
    }

    match leaders.first_where(leader => shop.needs[leader].has_all(shop.needs[job])) {
      some(leader) => leader_of[job] = leader
      none => {
        proof new_leader_is_no_repeat(at, largest_first, leaders, leader_of, shop)
        leaders.push(job)
      }
    }
  }

  Groups { leaders, leader_of }
}

// No leader is a repeat, so this order is no worse than the listed one without its repeats.
pub fn Groups.leaders_as_listed(self, shop: Workshop) -> List<Size> {
  proved require @are_for(shop) and shop.all_fit()
  claim is_permutation(result, @leaders)
  claim repeats.cost_nothing(
    forced_swaps(result.size, shop.start, shop.jobs, result, shop.places),
    shop.start,
    shop.jobs,
    shop.places,
  )
  claim never panics

  order = @leaders.sorted()
  proof repeats.rival_pays_for(order, shop.start, shop.jobs, shop.places)
  order
}

// Turns an order of the leaders into an order of all the jobs.
pub fn Groups.expand(self, shop: Workshop, leader_order: [Size]) -> List<Size> {
  proved require @are_for(shop) and is_permutation(leader_order, @leaders) and shop.all_fit()
  claim is_permutation(result, shop.listed_order())
  claim forced_swaps(result.size, shop.start, shop.jobs, result, shop.places)
    <= forced_swaps(leader_order.size, shop.start, shop.jobs, leader_order, shop.places)
  claim never panics

  var turn_of = List.filled(@leader_of.size, 0)
  for turn, leader in leader_order {
    invariant every other in leader_order[..turn] { leader_order.get(turn_of[other]) == other }

    turn_of[leader] = turn
  }

  order = shop.listed_order().sorted_by(job => turn_of[@leader_of[job]])

  // Each job is at its leader's turn, where it needs no tool that isn't needed already.
  proof {
    spec turns = order.map(job => turn_of[@leader_of[job]])
    prove every at, turn in turns { leader_order.get(turn) == @leader_of[order[at]] }
    prove every at, turn in turns {
      every tool in shop.jobs[order[at]].tools { shop.jobs[leader_order[turn]].tools.has(tool) }
    }

    if order.size > 0 {
      forced.covered_costs_no_more(
        order.size, turns, shop.start, shop.jobs, order, leader_order, shop.places,
      )
      forced.only_grow(
        turns[order.size - 1] + 1,
        leader_order.size,
        shop.start,
        shop.jobs,
        leader_order,
        shop.places,
      )
    }
  }

  order
}

// Each of the workshop's jobs has a leader that needs all its tools, and no leader is a repeat.
pub spec fn Groups.are_for(self, shop: Workshop) -> Bool {
  shop.can_order(@leaders)
    and @leader_of.size == shop.needs.size
    and (every leader in @leaders { not is_repeat(leader, shop.jobs) })
    and every job, leader in @leader_of {
      @leaders.has(leader) and covers_by_number(leader, job, shop)
    }
}

// Says what `rules.covers` does, but of the workshop's numbered tools, which the code compares.
spec fn covers_by_number(cover: Int, job: Int, shop: Workshop) -> Bool {
  0 <= cover < shop.needs.size and 0 <= job < shop.needs.size and every tool: Int {
    if shop.needs[job].has(tool) { shop.needs[cover].has(tool) }
  }
}

// Jobs with more tools come first, and those with as many keep their listed order.
spec fn is_largest_first(order: [Size], shop: Workshop) -> Bool {
  shop.has_jobs(order) and every later in 0..order.size {
    every at in 0..later {
      shop.needs[order[at]].count() > shop.needs[order[later]].count()
        or shop.needs[order[at]].count() == shop.needs[order[later]].count()
          and order[at] <= order[later]
    }
  }
}

// An earlier job with all this one's tools would have been sorted before it, and so would have a
// leader that needs them all too.
proof fn new_leader_is_no_repeat(
  at: Int,
  order: [Size],
  leaders: [Size],
  leader_of: [Size],
  shop: Workshop,
) {
  require 0 <= at < order.size, is_largest_first(order, shop), leader_of.size == shop.needs.size
  require every job, leader in leader_of { covers_by_number(leader, job, shop) }
  require every job, leader in leader_of { leaders.has(leader) or order[at..].has(job) }
  require every leader in leaders { not covers_by_number(leader, order[at], shop) }
  claim not is_repeat(order[at], shop.jobs)

  spec job = order[at]
  prove every earlier in 0..job { not rules.covers(earlier, job, shop.jobs) } by {
    if rules.covers(earlier, job, shop.jobs) {
      numbering_keeps_cover(earlier, job, shop)
      tool_set.subset_is_no_larger(shop.needs[job], shop.needs[earlier])
    }
  }
}

proof fn numbering_keeps_cover(cover: Int, job: Int, shop: Workshop) {
  require rules.covers(cover, job, shop.jobs)
  claim covers_by_number(cover, job, shop)
}
