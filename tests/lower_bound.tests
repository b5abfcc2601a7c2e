import rack { Options }
import ./inputs { FewJobs, as_listed, jobs_of }
import ./model

test "no order has fewer swaps than the lower bound" (needs: FewJobs, has_spare_place: Bool) {
  places = inputs.smallest_rack(needs) + Int(has_spare_place)
  fewest = model.fewest_swaps_in_any_order(needs, places)
  for effort in [0, 1, 100, 10_000] {
    plan = rack.plan(inputs.jobs_needing(needs), places, Options { effort })
    expect 0 <= plan.lower_bound <= fewest <= plan.swaps
  }
}

test "a short list gets a best order, and a bound that says so" (
  needs: FewJobs,
  has_spare_place: Bool,
) {
  places = inputs.smallest_rack(needs) + Int(has_spare_place)
  plan = rack.plan(inputs.jobs_needing(needs), places)
  expect plan.swaps == model.fewest_swaps_in_any_order(needs, places)
  expect plan.lower_bound == plan.swaps
}

test "trying every order closes the gap that the quick bounds leave" {
  jobs = inputs.random_jobs(each(0..4), 10, 16, 3, 6)
  quick = rack.plan(jobs, 7, Options { effort: 1 })
  plan = rack.plan(jobs, 7)
  expect quick.lower_bound < plan.lower_bound and plan.lower_bound == plan.swaps
  expect model.follow(jobs, 7, plan.steps) == plan.swaps
}

test "each tool beyond the rack's size costs a swap" {
  expect rack.plan(jobs_of("ab cd ef ab"), 3, as_listed).lower_bound == 3
}

test "jobs that fill the rack cost a swap each, even with smaller jobs among them" {
  expect rack.plan(jobs_of("ab ac ad bc bd cd a"), 2, Options { effort: 1 }).lower_bound == 5
  expect rack.plan(jobs_of("abc abd abe acd ace bcd bce de"), 3, Options { effort: 1 }).lower_bound
    == 7
}

test "a small job that's a cheap neighbor for all the rest doesn't hide what they cost" {
  // Any of the large jobs takes two swaps after another, but only one after "z".
  jobs = jobs_of("abcd abef abgh cdef cdgh efgh z")
  expect rack.plan(jobs, 4, Options { effort: 1 }).lower_bound == 8
}

test "the search stops once it meets the lower bound" {
  set_time_limit(120s)

  // The first orders miss the bound, and there are far too many orders to try them all.
  jobs = inputs.random_jobs(0, 40, 9, 2, 2)
  unsearched = rack.plan(jobs, 2, Options { effort: 1 })
  expect unsearched.swaps == 26 and unsearched.lower_bound == 24

  plan = rack.plan(jobs, 2, Options { effort: 1 << 56 })
  expect plan.swaps == 24 and plan.lower_bound == 24
}
