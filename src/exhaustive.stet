// Raises the lower bound by trying every order, and giving up on each as soon as it's too costly.
//
// It begins with the largest job and adds the others one at a time. Leaving jobs out never
// adds swaps, so whatever it has reached when its effort runs out is a bound for them all. If it
// gets through every job, it has found a best order.

part proofs/exhaustive

import ./proofs/rivals {
  earliest, is_lower_bound, is_needed_by, swaps_by, swaps_through, turn_of, works,
}
import ./rules { Step, swaps_in }
import ./scoring { Score, Scorer }
import ./tool_set { ToolSet }
import ./workshop { Workshop }

// Visiting a beginning takes about as long as this many units of work, besides the sets it reads.
const visit_overhead = 10

pub data Outcome { lower_bound: Int, best: List<Size>? }

type Verdict = within_target(List<Size>) | impossible | out_of_effort

// The beginning of an order, its scores, and the jobs that are left. The search backs up through
// this and doesn't recurse, since it can get deeper than a small stack allows.
type Attempt {
  done: List<Size> = [],
  scores: List<Score> = [],
  // The position that each job in `done` had in `left`.
  taken_from: List<Size> = [],
  left: List<Size>,
}

pub fn raise_bound(shop: Workshop, largest_first: [Size], known: Int, effort: Size) -> Outcome {
  proved require shop.can_order(largest_first) and is_lower_bound(known, shop)
  proved require known <= shop.most_swaps(shop.needs.size + 1)
  claim result.lower_bound >= known and is_lower_bound(result.lower_bound, shop)
  claim if result.best is some(best) { is_permutation(best, largest_first) }
  claim never panics

  var scorer = Scorer.new(shop), lower_bound = known, best = List<Size>()
  for count in 1..=largest_first.size {
    invariant lower_bound <= known + min(scorer.work, effort)

    loop {
      decreases max(effort - scorer.work, 0)

      match try_orders(shop, largest_first[..count], lower_bound, edit scorer, effort) {
        :within_target(order) => {
          best = order
          break
        }
        :impossible => lower_bound += 1
        :out_of_effort => return Outcome { lower_bound, best: none }
      }
    }
  }

  Outcome { lower_bound, best }
}

// Looks for an order of the jobs that has at most `target` swaps.
simd fn try_orders(
  shop: Workshop,
  jobs: [Size],
  target: Int,
  edit scorer: Scorer,
  effort: Size,
) -> Verdict {
  proved require shop.can_order(jobs) and scorer.is_for(shop)
  claim scorer.is_for(shop)
  claim never panics
  claim result is :out_of_effort or old scorer.work < min(scorer.work, effort)
  claim if result is :within_target(order) { is_permutation(order, jobs) }
  claim if result is :impossible { is_lower_bound(target + 1, shop) }

  var attempt = Attempt { left: jobs }
  while scorer.work < effort {
    decreases effort - scorer.work
    invariant attempt.is_for(jobs, target, shop)
    invariant scorer.is_for(shop) and scorer.work >= old scorer.work

    scorer.count_work(shop, attempt.left.size + visit_overhead)

    // In any order, the jobs that are left cost at least as much as one job with all their tools.
    tools = tools_of(shop, attempt.left)
    least = scorer.score_next(shop, attempt.done, attempt.scores, tools)
    proof every_finish_costs(least, attempt.done, attempt.scores, attempt.left, tools, shop)
    is_hopeless = least.swaps > target
    if not is_hopeless and attempt.left.is_empty() { return :within_target(attempt.done) }

    // The jobs before this position in `left` are ruled out as the next one.
    var next: Size = if is_hopeless { attempt.left.size } else { 0 }
    while next == attempt.left.size {
      decreases attempt.done.size
      invariant attempt.is_for(jobs, target, shop) and attempt.has_ruled_out(next, target, shop)

      if attempt.done.is_empty() { return :impossible }
      spec score = attempt.scores[attempt.done.size - 1]
      at = attempt.back_up()
      proof one_more_is_ruled_out(
        at, score, attempt.done, attempt.scores, attempt.left, target, shop,
      )
      next = at + 1
    }

    job = attempt.left[next]
    attempt.go_on(next, scorer.score_next(shop, attempt.done, attempt.scores, shop.needs[job]))
  }

  :out_of_effort
}

// Does the job at this position in `left`.
inline fn Attempt.go_on(edit self, at: Size, score: Score) {
  @done.push(@left.remove(at))
  @scores.push(score)
  @taken_from.push(at)
}

// Puts the last job back in `left`, and returns its position there.
inline fn Attempt.back_up(edit self) -> Size {
  last = @done.size - 1
  at = @taken_from.remove(last)
  @left.insert(at, @done.remove(last))
  @scores.truncate(last)
  at
}

inline fn tools_of(shop: Workshop, jobs: [Size]) -> ToolSet {
  proved require shop.has_jobs(jobs)
  claim result.is_for(shop.tools.size)
  claim every tool: Int {
    if result.has(tool) { is_needed_by(tool, jobs, shop) }
  }

  var tools = shop.no_tools()
  for job in jobs { tools.add_all(shop.needs[job]) }

  tools
}
