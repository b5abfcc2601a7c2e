import ../tests/inputs
import ../tests/model

test "it finds the least score of all the orders, and stays below that if it's cut short" (
  seed: Int,
) {
  shop = Workshop.new([], inputs.random_jobs(seed, 6, 12, 2, 5), 5)
  jobs = shop.listed_order()
  least =
    model.orders_of(jobs).map(order => scoring.swaps_of(shop, order)).min() else panic("no order")
  outcome = raise_bound(shop, jobs, 0, 1_000_000)
  best = outcome.best else panic("there was effort enough")
  expect best.sorted() == jobs
  expect outcome.lower_bound == least and scoring.swaps_of(shop, best) == least

  cut_short = raise_bound(shop, jobs, 0, 300)
  expect cut_short.best is none and cut_short.lower_bound <= least
}
