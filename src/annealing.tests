import ../tests/inputs { jobs_of }
import ./exhaustive

test "the scores that a walk keeps up are those of its order" (seed: Int) {
  for (tool_count, places) in [(8, 4), (20, 9), (100, 30)] {
    start = inputs.random_jobs(~seed, 1, tool_count, 0, places * each(0, 1))[0].tools
    shop = Workshop.new(start, inputs.random_jobs(seed, 20, tool_count, 0, places / 2 + 1), places)
    var walk = Walk.new(shop, shop.listed_order()), rng = random.new(seed)
    for _ in 0..30 {
      before = walk.swaps()
      walk.try_move(shop, random_move(edit rng, 20), 1.5)
      expect walk.swaps() <= before + 1
      expect walk.current.scores == scoring.scores_of(shop, walk.current.order)
      expect walk.trial == walk.current
    }

    expect walk.current.order.sorted() == shop.listed_order()
  }
}

test "a move that adds a swap is sometimes kept at first, and almost never by the end" {
  var rng = random.new(1)
  at_first = List.filled_by(10_000, _ => random_tolerance(edit rng, 0.0))
  at_last = List.filled_by(10_000, _ => random_tolerance(edit rng, 1.0))
  expect 400 <= at_first.count(tolerance => tolerance >= 1.0) <= 800
  expect at_last.count(tolerance => tolerance >= 1.0) <= 2
}

fn best_order(shop: Workshop) -> List<Size> {
  exhaustive.raise_bound(shop, shop.listed_order(), 0, 1 << 56).best
    else panic("there was effort enough")
}

test "it returns the best order that it meets, and not the last" {
  shop = Workshop.new([], inputs.random_jobs(1, 9, 16, 3, 6), 6)
  best = best_order(shop)

  // With so little effort, a walk that leaves the best order often ends before it's back.
  for seed in 0..300 {
    expect scoring.swaps_of(shop, improve(shop, best, 0, 500, seed)) == scoring.swaps_of(shop, best)
  }
}

test "it finds a best order of a short list, and stops there if that's its target" {
  shop = Workshop.new([], inputs.random_jobs(each(0..4), 9, 16, 3, 6), 6)
  fewest = scoring.swaps_of(shop, best_order(shop))
  expect scoring.swaps_of(shop, shop.listed_order()) > fewest
  expect scoring.swaps_of(shop, improve(shop, shop.listed_order(), fewest, 1 << 56, 0)) == fewest
}

test "the order of even two jobs matters, if the rack starts with one's tools" {
  shop = Workshop.new(["c", "d"], jobs_of("ab cd"), 2)
  expect improve(shop, shop.listed_order(), 2, 1000, 0) == [1, 0]
}
