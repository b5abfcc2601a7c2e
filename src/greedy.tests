import ../tests/inputs { jobs_of }

test "the next job is the one that needs the fewest tools besides those just used" {
  // After "ab" and "bc", a rack of three still holds "a", so "ad" needs one tool and "de" two.
  shop = Workshop.new([], jobs_of("ab de bc ad"), 3)
  expect order(shop, shop.listed_order()) == [0, 2, 3, 1]
}

test "the first job is the one that best suits the starting tools" {
  shop = Workshop.new(["d", "e"], jobs_of("ab bc cd de"), 2)
  expect order(shop, shop.listed_order()) == [3, 2, 1, 0]
}
