// Counts the swaps that the best swapping makes for an order, without planning them.
//
// If a run of consecutive jobs needs more tools than fit, each extra tool costs a swap. Cut the
// order into runs, so that each begins with the last job of the one before, and those costs add up.
// The costliest way to cut it gives exactly the swaps of keeping the tools needed soonest. The
// tools that the rack starts with count as a job at turn -1, which no order can move.

part proofs/scoring

import ./proofs/forced { cost_from, forced_swaps, is_present_in }
import ./proofs/rivals { is_in_run, run_size }
import ./rules { has_no_duplicates, is_needed }
import ./tool_set { ToolSet }
import ./workshop { Workshop, has_numbers_of }

pub type Turn = Int where it >= -1

// The score of an order up to and including one of its turns.
pub data Score {
  swaps: Int = 0,
  // Where the costliest last run begins. A run that begins earlier can never overtake it, since any
  // tool that's new to the longer run is new to this one too.
  run_start: Turn = -1,
}

pub type Scorer {
  run: ToolSet,
  // The work done so far, in the units of the caller's effort.
  pub readonly work: Int = 0,
}
  claim @work >= 0

pub fn Scorer.new(shop: Workshop) -> Scorer { Scorer { run: shop.no_tools() } }

// A unit of work is reading one job's set of tools, or 256 tools' worth of a larger set. The count
// stops at the largest Int, where any effort has long been spent.
pub fn Scorer.count_work(edit self, shop: Workshop, sets: Size) {
  claim @work >= min(old @work + sets, Int.max_value()) and @run == old @run

  @work = @work.saturating_add(sets.saturating_mul(1 + shop.tools.size / 256))
}

// Scores doing the jobs in `done`, which has these scores, and then using the tools in `next`.
pub inline fn Scorer.score_next(
  edit self,
  shop: Workshop,
  done: [Size],
  scores: [Score],
  next: ToolSet,
) -> Score {
  require scores.size == done.size
  proved require @is_for(shop) and next.is_for(shop.tools.size)
  proved require shop.can_order(done) and are_in_range(scores, shop)
  claim @is_for(shop) and are_in_range(scores + [result], shop)
  claim is_forced(result, done, scores, next, shop)
  claim is_next(result, done, scores, next, shop)
  claim @work >= old @work
  claim never panics

  previous = scores.last() else Score {}
  earliest = max(previous.run_start, 0)
  if not done.is_empty() { @count_work(shop, done.size - earliest + 1) }
  @run.copy_from(next)
  var most = -1, run_start = previous.run_start
  for first in reverse earliest..done.size {
    invariant every tool: Int {
      @run.has(tool) == is_in_run(tool, false, done[first..], next, shop)
    }

    invariant most == -1
      or 0 <= run_start < done.size
        and most == scores[run_start].swaps + run_size(false, done[run_start..], next, shop)
    invariant previous.run_start <= run_start
    invariant every later in first..done.size { run_cost(later, done, scores, next, shop) <= most }

    total = scores[first].swaps + @run.add_all(shop.needs[done[first]])
    proof count_same(
      range_list(0, next.capacity()),
      tool => @run.has(tool),
      tool => is_in_run(tool, false, done[first..], next, shop),
    )
    if total > most { (most, run_start) = (total, first) }
  }

  if previous.run_start == -1 {
    total = @run.add_all(shop.held)
    proof count_same(
      range_list(0, next.capacity()),
      tool => @run.has(tool),
      tool => is_in_run(tool, true, done, next, shop),
    )
    if total > most { (most, run_start) = (total, -1) }
  }

  Score { swaps: max(previous.swaps, most - shop.places), run_start }
}

// Returns the score at each turn.
pub fn scores_of(shop: Workshop, order: [Size]) -> List<Score> {
  proved require shop.can_order(order)
  claim result.size == order.size and are_in_range(result, shop)
  claim every turn, score in result { is_exact(score, turn, order, shop) }
  claim never panics

  var scorer = Scorer.new(shop), scores = List<Score>()
  for turn, job in order {
    score = scorer.score_next(shop, order[..turn], scores, shop.needs[job])
    proof next_is_exact(score, scores, order, shop)
    scores.push(score)
  }

  scores
}

pub fn swaps_of(shop: Workshop, order: [Size]) -> Int {
  proved require shop.can_order(order)
  claim result == forced_swaps(order.size, shop.start, shop.jobs, order, shop.places)
  claim result <= shop.most_swaps(order.size)

  scores_of(shop, order).last()?.swaps else 0
}

// The score adds no swaps, or else it's the cost of a run on top of the score where that begins.
pub spec fn is_forced(
  score: Score,
  done: [Size],
  scores: [Score],
  next: ToolSet,
  shop: Workshop,
) -> Bool {
  first = score.run_start
  score.swaps <= 0
    or (scores.last() is some(previous) and score.swaps == previous.swaps)
    or (first < done.size == scores.size
      and score.swaps == run_cost(first, done, scores, next, shop) - shop.places)
}

pub spec fn Scorer.is_for(self, shop: Workshop) -> Bool { @run.is_for(shop.tools.size) }

// The swaps are never below 0, and neither fall nor leap. Each run begins before its own turn.
pub spec fn are_in_range(scores: [Score], shop: Workshop) -> Bool {
  every turn, score in scores {
    0 <= score.swaps <= shop.most_swaps(turn + 1)
      and score.run_start < turn
      and every earlier in 0..turn {
        0 <= score.swaps - scores[earlier].swaps <= shop.most_swaps(turn) - shop.most_swaps(earlier)
      }
  }
}

// The score comes from the costliest of the runs that begin no earlier than the last score's.
pub spec fn is_next(
  score: Score,
  done: [Size],
  scores: [Score],
  next: ToolSet,
  shop: Workshop,
) -> Bool {
  previous = scores.last() else Score {}
  most = run_cost(score.run_start, done, scores, next, shop)
  previous.run_start <= score.run_start < done.size
    and score.swaps == max(previous.swaps, most - shop.places)
    and every first in previous.run_start..done.size {
      run_cost(first, done, scores, next, shop) <= most
    }
}

// The score where a run begins, plus the run's tools.
pub spec fn run_cost(
  first: Int,
  done: [Size],
  scores: [Score],
  next: ToolSet,
  shop: Workshop,
) -> Int {
  if 0 <= first < done.size == scores.size {
    scores[first].swaps + run_size(false, done[first..], next, shop)
  } else {
    run_size(true, done, next, shop)
  }
}
