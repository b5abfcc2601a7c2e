import rack { Job, Options }
import ./inputs { job_of, jobs_of }

const largest_effort = 1 << 56

test "a huge effort is quick if an effort of 1 meets the bound" {
  var pairs = List<Job>()
  for a in 0..8 {
    for b in a + 1..8 { pairs.push(job_of("pair", "{a} {b}")) }
  }

  plan = rack.plan(pairs, 2, Options { effort: each(1, 100_000_000_000, largest_effort) })
  expect plan.swaps == 27 and plan.lower_bound == 27
}

test "a huge effort is quick if a first order meets the bound" {
  plan = rack.plan(jobs_of("ab cd bc ef de"), 2, Options { effort: largest_effort })
  expect plan.swaps == 4 and plan.lower_bound == 4
}

test "a huge effort is quick if the default meets the bound" {
  set_time_limit(120s)
  jobs = List.filled_by(30, n => job_of("job {n}", "jig{n % 5} bit{n % 6}"))
  plan =
    rack.plan(jobs, 2, Options { effort: each(Options {}.effort, 100_000_000_000, largest_effort) })
  expect plan.swaps == 29 and plan.lower_bound == 29
}

test "an effort beyond the default is used if the default leaves a gap" {
  set_time_limit(120s)
  jobs = inputs.random_jobs(0, 17, 30, 3, 9)
  plan = rack.plan(jobs, 12)
  expect plan.swaps == 20 and plan.lower_bound == 19

  longer = rack.plan(jobs, 12, Options { effort: largest_effort })
  expect longer.swaps == 20 and longer.lower_bound == 20
}
