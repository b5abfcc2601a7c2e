part of exhaustive

// The rival does the jobs in `done` in that order, and before those in `left`, though it may do
// other jobs in between. By each of them, it has made at least the swaps that were scored.
spec fn begins_with(rival: [Step], done: [Size], scores: [Score], left: [Size]) -> Bool {
  scores.size == done.size and every at, job in done {
    scores[at].swaps <= swaps_by(job, rival)
      and (every earlier in 0..at { turn_of(done[earlier], rival) <= turn_of(job, rival) })
      and every later in left { turn_of(job, rival) <= turn_of(later, rival) }
  }
}

// Every rival that begins this way misses the target.
spec fn rules_out(
  done: [Size],
  scores: [Score],
  left: [Size],
  target: Int,
  shop: Workshop,
) -> Bool {
  every rival: List<Step> {
    if works(rival, shop) and begins_with(rival, done, scores, left) { swaps_in(rival) > target }
  }
}

// The same, for the rivals that go on with one of the first `count` jobs that are left.
spec fn rules_out_first(
  count: Int,
  done: [Size],
  scores: [Score],
  left: [Size],
  target: Int,
  shop: Workshop,
) -> Bool {
  every rival: List<Step> {
    if works(rival, shop)
        and begins_with(rival, done, scores, left)
        and 0 <= earliest(left, rival) < count {
      swaps_in(rival) > target
    }
  }
}

// What holds between the steps of a search for an order of these jobs.
spec fn Attempt.is_for(self, jobs: [Size], target: Int, shop: Workshop) -> Bool {
  is_permutation(@done + @left, jobs)
    and @done.size + @left.size <= shop.needs.size
    and shop.has_jobs(@done)
    and shop.has_jobs(@left)
    and @scores.size == @done.size == @taken_from.size
    and scoring.are_in_range(@scores, shop)
    and skips_nothing(@done, @scores, @taken_from, @left, target, shop)
}

// No rival meets the target by going on with one of the first `count` jobs that are left. If those
// are all of them, no rival that begins this way does.
spec fn Attempt.has_ruled_out(self, count: Int, target: Int, shop: Workshop) -> Bool {
  0 <= count <= @left.size
    and rules_out_first(count, @done, @scores, @left, target, shop)
    and if count == @left.size { rules_out(@done, @scores, @left, target, shop) }
}

// Each job in `done` was only taken once those before it in `left` had been ruled out.
spec fn skips_nothing(
  done: [Size],
  scores: [Score],
  taken_from: [Size],
  left: [Size],
  target: Int,
  shop: Workshop,
) -> Bool {
  decreases done.size

  if done.is_empty() { return true }
  last = done.size - 1
  if scores.size != done.size or taken_from.size != done.size { return false }
  (job, at) = (done[last], taken_from[last])
  if at > left.size or job >= shop.needs.size { return false }
  left_before = left[..at] + [job] + left[at..]
  scoring.is_forced(scores[last], done[..last], scores[..last], shop.needs[job], shop)
    and rules_out_first(at, done[..last], scores[..last], left_before, target, shop)
    and skips_nothing(done[..last], scores[..last], taken_from[..last], left_before, target, shop)
}

// By the turn when the rival has done the later jobs, it has made the swaps that were scored for
// their tools.
proof fn rival_pays(
  rival: [Step],
  score: Score,
  done: [Size],
  scores: [Score],
  later: [Size],
  next: ToolSet,
  last: Int,
  shop: Workshop,
) {
  require works(rival, shop), shop.has_jobs(done), shop.has_jobs(later), -1 <= last < rival.size
  require begins_with(rival, done, scores, later),
    scoring.is_forced(score, done, scores, next, shop)
  require every job in done + later { turn_of(job, rival) <= last }
  require every tool: Int {
    if next.has(tool) { is_needed_by(tool, later, shop) }
  }

  claim score.swaps <= swaps_through(last, rival)

  spec first = score.run_start

  if first < 0 {
    rivals.run_size_forces_swaps(rival, done, later, next, -1, last, shop)
  } else if first < done.size {
    rivals.run_size_forces_swaps(
      rival,
      done[first..],
      later,
      next,
      turn_of(done[first], rival),
      last,
      shop,
    )
  }
}

proof fn every_finish_costs(
  score: Score,
  done: [Size],
  scores: [Score],
  left: [Size],
  tools: ToolSet,
  shop: Workshop,
) {
  require shop.has_jobs(done),
    shop.has_jobs(left),
    scoring.is_forced(score, done, scores, tools, shop)
  require every tool: Int {
    if tools.has(tool) { is_needed_by(tool, left, shop) }
  }

  claim rules_out(done, scores, left, score.swaps - 1, shop)

  prove every rival: List<Step> {
    if works(rival, shop) and begins_with(rival, done, scores, left) {
      swaps_in(rival) >= score.swaps
    }
  } by {
    rival_pays(rival, score, done, scores, left, tools, rival.size - 1, shop)
  }
}

proof fn one_more_is_ruled_out(
  at: Int,
  score: Score,
  done: [Size],
  scores: [Score],
  left: [Size],
  target: Int,
  shop: Workshop,
) {
  require shop.has_jobs(done), shop.has_jobs(left), 0 <= at < left.size
  require scoring.is_forced(score, done, scores, shop.needs[left[at]], shop)
  require rules_out(done + [left[at]], scores + [score], left[..at] + left[at + 1..], target, shop)
  require rules_out_first(at, done, scores, left, target, shop)
  claim rules_out_first(at + 1, done, scores, left, target, shop)

  spec job = left[at]
  prove every rival: List<Step> {
    if works(rival, shop)
        and begins_with(rival, done, scores, left)
        and earliest(left, rival) == at {
      swaps_in(rival) > target
    }
  } by {
    rival_pays(rival, score, done, scores, [job], shop.needs[job], turn_of(job, rival), shop)

    // So it's one of the rivals that were ruled out after that job.
    prove begins_with(rival, done + [job], scores + [score], left[..at] + left[at + 1..])
  }
}
