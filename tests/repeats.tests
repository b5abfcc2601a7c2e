// A job is a repeat if some one job that's listed before it needs all its tools.

import rack { Job, Options, Rack }
import random
import ./inputs { as_listed, job_of }
import ./model

// Each hundred designs use 15 threads, and the next hundred use five new ones.
fn design(n: Int) -> Job {
  Job { name: "design {n}", tools: [15, 11, 7].map(cycle => "thread {n / 100 * 5 + n % cycle}") }
}

test "reorders at the end of a well ordered list cost no swaps" {
  designs = List.filled_by(1000, n => design(n))
  first = rack.plan(designs, 15)
  expect first.swaps == 45 and first.lower_bound == 45

  jobs = designs + designs[..100]
  for options in [Options { effort: 1 }, Options {}] {
    plan = rack.plan(jobs, 15, options)
    expect plan.swaps == 45 and plan.lower_bound == 45
    expect model.follow(jobs, 15, plan.steps) == 45
  }
}

test "a long list that's repeated after an odd job costs only the odd job's swap" {
  tool_count = each(50, 85)
  var pairs = List<Job>()
  for a in 0..tool_count {
    for b in 0..a { pairs.push(job_of("pair", "{a} {b}")) }
  }

  plan = rack.plan(pairs + [job_of("odd one", "other")] + pairs, Size(tool_count))
  expect plan.swaps == 1 and plan.lower_bound == 1
}

test "a repeat costs no swap, unless the effort is 0" {
  jobs = [
    job_of("A", "red green blue"),
    job_of("B", "red white"),
    job_of("C", "green white gold"),
    job_of("D", "red green blue"),
  ]

  plan = rack.plan(jobs, 3, Options { effort: 1 })
  expect plan.swaps == 2 and plan.lower_bound == 2
  expect model.follow(jobs, 3, plan.steps) == 2

  listed = rack.plan(jobs, 3, as_listed)
  expect listed.order() == [0, 1, 2, 3] and listed.swaps == 4
}

// Lists some jobs again, each with all or some of its tools, anywhere after its first place.
fn with_repeats(jobs: [Job], count: Size, seed: Int) -> List<Job> {
  var rng = random.new(seed), longer = copy jobs
  for _ in 0..count {
    twin = rng.below(longer.size)
    tools = longer[twin].tools
    kept = if rng.below(2) == 0 { tools.size } else { rng.below(tools.size + 1) }
    repeat = Job { name: "repeat", tools: rng.sample(tools, kept) }
    longer.insert(rng.between(twin + 1, longer.size), repeat)
  }

  longer
}

test "from any rack, a plan is no worse than the listed order without its repeats" (seed: Int) {
  // The tools fit in one word of a set, or else fill several.
  for (tool_count, most, places) in [(8, 3, 5), (20, 6, 9), (150, 20, 30)] {
    held = inputs.random_jobs(~seed, 1, tool_count, 0, places)[0].tools
    start = Rack { ..inputs.scattered(held, places, seed), pinned: held.first_items(each(0, 2)) }

    // The list is in a better order than a small effort would find.
    drawn = inputs.random_jobs(seed, 14, tool_count, 0, most)
    ordered = rack.plan_from(start, drawn, places, Options { effort: 20_000 }).order()
    jobs = with_repeats(ordered.map(job => drawn[job]), 6, seed)

    listed = rack.plan_from(start, model.without_repeats(jobs), places, as_listed)
    for effort in [1, 2, 1000] {
      plan = rack.plan_from(start, jobs, places, Options { effort, seed })
      expect model.follow(jobs, places, plan.steps, held) == plan.swaps
      expect plan.swaps <= listed.swaps
    }
  }
}
