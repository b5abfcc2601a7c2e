import ../tests/model

test "the scores that a walk keeps up are those of its order" (seed: Int) {
  for (tool_count, places) in [(8, 4), (20, 9), (100, 30)] {
    shop = Workshop.new(model.random_jobs(seed, 20, tool_count, 0, places / 2 + 1), places)
    var walk = Walk.new(shop, shop.listed_order()), rng = random.new(seed)
    for _ in 0..30 {
      before = walk.swaps()
      walk.try_move(shop, random_move(edit rng, 20), 1.5)
      expect walk.swaps() <= before + 1
      expect walk.current.scores == scoring.scores_of(shop, walk.current.order)
      expect walk.trial == walk.current
    }

    expect walk.current.order.sorted() == shop.listed_order()
  }
}
