// Once an effort of 1, or the default, gives swaps that equal the bound, every larger effort has
// to give the same counts about as soon.

import rack { Job, Options, Rack }
import random

const default_effort = Options {}.effort

data Day { start: Rack, jobs: List<Job>, places: Size, seed: Int }
data Counts { swaps: Int, lower_bound: Int }

// The jobs nearly fill the rack, or else the rack holds nearly all the tools. Either way the bound
// is often met, though there are too many orders to try.
fn random_day(seed: Int) -> Day {
  var rng = random.new(seed)
  (tool_count, per_job, places) = match seed % 4 {
    0 => (9, 2, 2)
    1 => (12, 2, 3)
    2 => (7, 3, 4)
    else => (16, 5, 15)
  }

  tools = List.filled_by(Size(tool_count), tool => "tool {tool}")
  held = rng.sample(tools, rng.below(places + 1))
  start = Rack {
    tools: Map.of_pairs(List.filled_by(held.size, place => (place, held[place]))),
    pinned: held.first_items(rng.below(min(places - per_job, 1) + 1)),
  }

  count = Size(rng.between(20, 40))
  jobs = List.filled_by(count, _ => Job { name: "job", tools: rng.sample(tools, Size(per_job)) })
  Day { start, jobs, places: Size(places), seed }
}

fn Day.counts(self, effort: Size) -> Counts {
  plan = rack.plan_from(@start, @jobs, @places, Options { effort, seed: @seed })
  Counts { swaps: plan.swaps, lower_bound: plan.lower_bound }
}

fn Day.is_solved_by(self, effort: Size) -> Bool {
  counts = @counts(effort)
  counts.swaps == counts.lower_bound
}

fn plan_all(days: [Day], effort: Size) -> (List<Counts>, Duration) {
  began = Clock.monotonic()
  counts = days.map(day => day.counts(effort))
  (counts, Clock.monotonic() - began)
}

fn check(days: [Day], enough: Size, larger_efforts: [Size]) {
  Console.print("{days.size} days are solved with an effort of {enough}")
  if days.size < 5 { panic("too few days are solved for this to show anything") }

  // The limit follows the machine's speed, and leaves room for whatever else it's doing.
  (expected, needed) = plan_all(days, enough)
  limit = needed * 4 + 1s
  for effort in larger_efforts {
    (counts, took) = plan_all(days, effort)
    if counts != expected { panic("a larger effort gave other counts") }
    if took > limit {
      Log.line("took {took} with an effort of {effort}, and {needed} with {enough}")
      panic("that was too slow")
    }
  }
}

fn main() {
  days = List.filled_by(200, seed => random_day(seed))
  easy = days.filter(day => day.is_solved_by(1))
  check(easy, 1, [2, default_effort / 2, default_effort, default_effort * 10, 1 << 56])

  others = days.filter(day => not day.is_solved_by(1))
  harder = others[..16].filter(day => day.is_solved_by(default_effort))
  check(harder, default_effort, [default_effort + 1, default_effort * 10, 1 << 56])
}
