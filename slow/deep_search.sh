#!/bin/sh
# Gives the search enough effort to get over 3,000 jobs deep, in Wasm, where the stack is small.
# Run it from the project's top. It takes about a minute.
set -eu

mkdir -p tmp/deep_search
trap 'rm -rf tmp/deep_search' EXIT

cat > tmp/deep_search/deep.tests <<'END'
import rack { Job, Options }
import /src/exhaustive
import /src/workshop { Workshop }

// Every pair of 85 tools is a job, and they all fit in the rack together. So trying every order
// never has to turn back.
test "a large effort doesn't run out of stack" {
  set_time_limit(600s)
  var pairs = List<Job>()
  for a in 0..85 {
    for b in 0..a { pairs.push(Job { name: "pair", tools: ["tool {a}", "tool {b}"] }) }
  }

  jobs = pairs + [Job { name: "odd one", tools: ["other"] }] + pairs
  plan = rack.plan(jobs, 85, Options { effort: 20_000_000_000 })
  expect plan.swaps == 1 and plan.lower_bound == 1

  // That plan meets the bound before any search, so run the search by itself too.
  shop = Workshop.new([], pairs, 85)
  expect exhaustive.raise_bound(shop, shop.listed_order(), 0, 10_000_000_000).lower_bound == 0
}
END

stet test tmp/deep_search/deep.tests --wasm
