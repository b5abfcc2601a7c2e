import ../tests/inputs { ManyJobs, names_of }
import ../tests/model { Tools }
import ./swapping

test "an order's score is its fewest swaps" (needs: ManyJobs) {
  for places in inputs.smallest_rack(needs)..=6 {
    shop = Workshop.new([], inputs.jobs_needing(needs), places)
    expect swaps_of(shop, shop.listed_order()) == model.fewest_swaps_in_order(needs, places)
  }
}

test "the score agrees with the planned swaps when the tools fill several words" (seed: Int) {
  jobs = inputs.random_jobs(seed, 30, 150, 0, 20)
  for places in [20, 45, 100] {
    shop = Workshop.new([], jobs, places)
    steps = swapping.steps_for([], jobs, shop.listed_order(), places)
    expect swaps_of(shop, shop.listed_order()) == model.follow(jobs, places, steps)
  }
}

test "from any starting tools, the score and the planned swaps are the fewest" (
  needs: ManyJobs,
  start: Tools,
) {
  (held, jobs) = (names_of(start), inputs.jobs_needing(needs))
  for places in inputs.smallest_rack(needs + [start])..=6 {
    shop = Workshop.new(held, jobs, places)
    fewest = model.fewest_swaps_in_order(needs, places, start)
    expect swaps_of(shop, shop.listed_order()) == fewest
    steps = swapping.steps_for(held, jobs, shop.listed_order(), places)
    expect model.follow(jobs, places, steps, held) == fewest
  }
}
