import rack { Job, Options }
import ./model { job_of }

const largest_effort = 1 << 56

test "a huge effort is quick if an effort of 1 meets the bound" {
  var pairs = List<Job>()
  for a in 0..8 {
    for b in a + 1..8 { pairs.push(job_of("pair", "{a} {b}")) }
  }

  plan = rack.plan(pairs, 2, Options { effort: each(1, 100_000_000_000, largest_effort) })
  expect plan.swaps == 27 and plan.lower_bound == 27
}

test "a huge effort is quick if the default meets the bound" {
  jobs = List.filled_by(30, n => job_of("job {n}", "jig{n % 5} bit{n % 6}"))
  plan =
    rack.plan(jobs, 2, Options { effort: each(Options {}.effort, 100_000_000_000, largest_effort) })
  expect plan.swaps == 29 and plan.lower_bound == 29
}
