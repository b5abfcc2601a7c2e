// Plans long lists with the default options, and follows each plan to see that it works.

import rack { Job, Rack }
import random
import /src/exhaustive
import /src/workshop { Workshop }

fn random_jobs(count: Size, tool_count: Size) -> List<Job> {
  var rng = random.new(1)
  tools = List.filled_by(tool_count, tool => "tool {tool}")
  List.filled_by(count, index => {
    size = Size(rng.between(5, 15))
    Job { name: "job {index}", tools: rng.sample(tools, size) }
  })
}

fn check(jobs: [Job], places: Size) {
  plan = rack.plan(jobs, places)
  var held = Set<Text>()
  for step in plan.steps {
    for tool in step.unload { _ = held.swap_remove(tool) }
    held.extend(step.load)
    if held.size > places { panic("the rack is too full") }
    if not jobs[step.job].tools.all(tool => held.has(tool)) { panic("a job lacks a tool") }
  }

  listed = rack.plan(jobs, places, rack.Options { effort: 0 })
  if plan.order().sorted() != listed.order() { panic("a job isn't done exactly once") }
  if plan.swaps > listed.swaps * 85 / 100 { panic("the search saved under 15% of the swaps") }
  Console.print("{jobs.size} jobs: {plan.swaps} swaps, down from {listed.swaps}")
}

// Starts from a full rack whose first places are pinned, and follows the plan place by place.
fn check_from_rack(jobs: [Job], places: Size, pin_count: Size, wanted: [Text] = []) {
  var row = List.filled_by(places, place => "tool {place}")
  start = Rack {
    tools: Map.of_pairs(List.filled_by(places, place => (place, row[place]))),
    pinned: row[..pin_count],
  }

  plan = rack.plan_from(start, jobs, places, wanted: wanted)
  for step in plan.steps {
    if step.load_places != step.unload_places.sorted() { panic("the emptied places aren't filled") }
    for at, place in step.unload_places {
      if place < pin_count { panic("a pinned tool is taken out") }
      if row[place] != step.unload[at] { panic("a tool isn't where it's taken from") }
    }

    for at, place in step.load_places { row[place] = step.load[at] }
    if step.job_tools.map(placed => row[placed.place]) != jobs[step.job].tools {
      panic("a job's tools aren't where the step says")
    }
  }

  if plan.final_rack.tools.values() != row { panic("the plan ends with another rack") }
  Console.print("{jobs.size} jobs from a rack of {places}: {plan.swaps} swaps")
}

// Every pair of 50 tools is a job, and they all fit in the rack together. So trying every order
// never has to turn back, and goes as deep as the effort allows.
fn check_deepest_search() {
  var pairs = List<Job>()
  for a in 0..50 {
    for b in 0..a {
      pairs.push(Job { name: "pair", tools: ["tool {a}", "tool {b}"] })
    }
  }

  plan = rack.plan(pairs + [Job { name: "odd one", tools: ["other"] }] + pairs, 50)
  if plan.swaps != 1 or plan.lower_bound != 1 { panic("the odd job should cost one swap") }

  // That plan meets the bound before any search, so run the search by itself too.
  shop = Workshop.new([], pairs, 50)
  searched = exhaustive.raise_bound(shop, shop.listed_order(), 0, 100_000_000)
  if searched.lower_bound != 0 { panic("the pairs alone should cost no swap") }
}

fn main() {
  check_deepest_search()
  check(random_jobs(100, 60), 20)
  check(random_jobs(10_000, 1000), 20)
  check_from_rack(random_jobs(10_000, 1000), 20, 3)
  check_from_rack(random_jobs(100, 200_000), 100_000, 99_900)

  every_other = List.filled_by(500_000, half => "tool {half * 2}")
  check_from_rack(random_jobs(10_000, 1000), 20, 3, every_other)
  check_from_rack(random_jobs(100, 200_000), 100_000, 99_900, every_other)
}
