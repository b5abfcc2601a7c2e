// A job is a repeat if some one job that's listed before it needs all its tools.

import rack { Job, Options }
import ./model { job_of }

// Each hundred designs use 15 threads, and the next hundred use five new ones.
fn design(n: Int) -> Job {
  Job { name: "design {n}", tools: [15, 11, 7].map(cycle => "thread {n / 100 * 5 + n % cycle}") }
}

test "reorders at the end of a well ordered list cost no swaps" {
  designs = List.filled_by(1000, n => design(n))
  first = rack.plan(designs, 15)
  expect first.swaps == 45 and first.lower_bound == 45

  jobs = designs + designs[..100]
  for options in [Options { effort: 1 }, Options {}] {
    plan = rack.plan(jobs, 15, options)
    expect plan.swaps == 45 and plan.lower_bound == 45
    expect model.follow(jobs, 15, plan.steps) == 45
  }
}

test "a repeat costs no swap, unless the effort is 0" {
  jobs = [
    job_of("A", "red green blue"),
    job_of("B", "red white"),
    job_of("C", "green white gold"),
    job_of("D", "red green blue"),
  ]

  plan = rack.plan(jobs, 3, Options { effort: 1 })
  expect plan.swaps == 2 and plan.lower_bound == 2
  expect model.follow(jobs, 3, plan.steps) == 2

  listed = rack.plan(jobs, 3, Options { effort: 0 })
  expect listed.order() == [0, 1, 2, 3] and listed.swaps == 4
}
