import ../tests/model { Tools }
import ./swapping

type ManyJobs = List<Tools> where it.size <= 20

test "an order's score is its fewest swaps" (needs: ManyJobs) {
  for places in model.smallest_rack(needs)..=6 {
    shop = Workshop.new(model.jobs_needing(needs), places)
    expect swaps_of(shop, shop.listed_order()) == model.fewest_swaps_in_order(needs, places)
  }
}

test "the score agrees with the planned swaps when the tools fill several words" (seed: Int) {
  jobs = model.random_jobs(seed, 30, 150, 0, 20)
  for places in [20, 45, 100] {
    shop = Workshop.new(jobs, places)
    steps = swapping.steps_for(jobs, shop.listed_order(), places)
    expect swaps_of(shop, shop.listed_order()) == model.follow(jobs, places, steps)
  }
}
