// Raises the lower bound by trying every order, and giving up on each as soon as it's too costly.
//
// It begins with the largest job and adds the others one at a time. Leaving jobs out never
// adds swaps, so whatever it has reached when its effort runs out is a bound for them all. If it
// gets through every job, it has found a best order.

part proofs/exhaustive

import ./proofs/rivals {
  earliest, is_lower_bound, is_needed_by, swaps_by, swaps_through, turn_of, works,
}
import ./rules { Step, swaps_in }
import ./scoring { Score, Scorer }
import ./tool_set { ToolSet }
import ./workshop { Workshop }

// Each call of `finish` takes about as long as this many units of work, besides the sets it reads.
const call_overhead = 10

pub data Outcome { lower_bound: Int, best: List<Size>? }

type Verdict = within_target | impossible | out_of_effort

// The beginning of an order, and its scores.
type Attempt { done: List<Size>, scores: List<Score>, scorer: Scorer, effort: Size }

pub fn raise_bound(shop: Workshop, largest_first: [Size], known: Int, effort: Size) -> Outcome {
  proved require shop.can_order(largest_first) and is_lower_bound(known, shop)
  proved require known <= shop.most_swaps(shop.needs.size)
  claim result.lower_bound >= known and is_lower_bound(result.lower_bound, shop)
  claim if result.best is some(best) { is_permutation(best, largest_first) }
  claim never panics

  var attempt = Attempt { done: [], scores: [], scorer: Scorer.new(shop), effort }
  var lower_bound = known
  for count in 1..=largest_first.size {
    invariant lower_bound <= known + min(attempt.scorer.work, effort)

    loop {
      decreases max(attempt.effort - attempt.scorer.work, 0)

      attempt.done.clear()
      attempt.scores.clear()
      match attempt.finish(shop, largest_first[..count], lower_bound) {
        :within_target => break
        :impossible => lower_bound += 1
        :out_of_effort => return Outcome { lower_bound, best: none }
      }
    }
  }

  Outcome { lower_bound, best: attempt.done }
}

// Tries to do the jobs that are left with at most `target` swaps in all. If it can, `done` ends up
// as that order.
simd fn Attempt.finish(edit self, shop: Workshop, left: [Size], target: Int) -> Verdict {
  proved require shop.has_jobs(@done) and shop.has_jobs(left) and @scores.size == @done.size
  proved require @done.size + left.size <= shop.needs.size
  proved require @scorer.is_for(shop) and scoring.are_in_range(@scores, shop)
  decreases left.size
  claim @effort == old @effort and @scorer.is_for(shop)
  claim never panics
  claim result is :out_of_effort or old @scorer.work < min(@scorer.work, @effort)
  claim if result is :within_target { is_permutation(@done, old @done + left) }
  claim if result is :impossible {
    @done == old @done and @scores == old @scores and rules_out(@done, @scores, left, target, shop)
  }

  if @scorer.work >= @effort { return :out_of_effort }
  @scorer.count_work(shop, left.size + call_overhead)

  // In any order, the jobs that are left cost at least as much as one job with all their tools.
  tools = tools_of(shop, left)
  least = @scorer.score_next(shop, @done, @scores, tools)
  proof every_finish_costs(least, @done, @scores, left, tools, shop)
  if least.swaps > target { return :impossible }
  if left.is_empty() { return :within_target }

  for at, job in left {
    invariant @scorer.is_for(shop) and @done == old @done and @scores == old @scores
    invariant @effort == old @effort and @scorer.work > old @scorer.work
    invariant rules_out_first(at, @done, @scores, left, target, shop)

    score = @scorer.score_next(shop, @done, @scores, shop.needs[job])
    @scores.push(score)
    @done.push(job)

    // allow(deep-input): getting n jobs deep takes over n^3 / 6 work, so the effort keeps it shallow.
    verdict = @finish(shop, left[..at] + left[at + 1..], target)
    if verdict is not :impossible { return verdict }
    @scores.truncate(@scores.size - 1)
    @done.truncate(@done.size - 1)
    proof one_more_is_ruled_out(at, score, @done, @scores, left, target, shop)
  }

  :impossible
}

inline fn tools_of(shop: Workshop, jobs: [Size]) -> ToolSet {
  proved require shop.has_jobs(jobs)
  claim result.is_for(shop.tools.size)
  claim every tool: Int {
    if result.has(tool) { is_needed_by(tool, jobs, shop) }
  }

  var tools = shop.no_tools()
  for job in jobs { tools.add_all(shop.needs[job]) }

  tools
}
