// Plans long lists, and follows each plan to see that it works. One list is made for a deep search.

import rack { Job, Rack }
import random

fn random_jobs(count: Size, tool_count: Size) -> List<Job> {
  var rng = random.new(1)
  tools = List.filled_by(tool_count, tool => "tool {tool}")
  List.filled_by(count, index => {
    size = Size(rng.between(5, 15))
    Job { name: "job {index}", tools: rng.sample(tools, size) }
  })
}

fn check(jobs: [Job], places: Size) {
  plan = rack.plan(jobs, places)
  var held = Set<Text>()
  for step in plan.steps {
    for tool in step.unload { _ = held.swap_remove(tool) }
    held.extend(step.load)
    if held.size > places { panic("the rack is too full") }
    if not jobs[step.job].tools.all(tool => held.has(tool)) { panic("a job lacks a tool") }
  }

  listed = rack.plan(jobs, places, rack.Options { effort: 0 })
  if plan.order().sorted() != listed.order() { panic("a job isn't done exactly once") }
  if plan.swaps > listed.swaps * 85 / 100 { panic("the search saved under 15% of the swaps") }
  Console.print("{jobs.size} jobs: {plan.swaps} swaps, down from {listed.swaps}")
}

// Starts from a full rack whose first places are pinned, and follows the plan place by place.
fn check_from_rack(jobs: [Job], places: Size, pin_count: Size, wanted: [Text] = []) {
  var row = List.filled_by(places, place => "tool {place}")
  start = Rack {
    tools: Map.of_pairs(List.filled_by(places, place => (place, row[place]))),
    pinned: row[..pin_count],
  }

  plan = rack.plan_from(start, jobs, places, wanted: wanted)
  for step in plan.steps {
    if step.load_places != step.unload_places.sorted() { panic("the emptied places aren't filled") }
    for at, place in step.unload_places {
      if place < pin_count { panic("a pinned tool is taken out") }
      if row[place] != step.unload[at] { panic("a tool isn't where it's taken from") }
    }

    for at, place in step.load_places { row[place] = step.load[at] }
    if step.job_tools.map(placed => row[placed.place]) != jobs[step.job].tools {
      panic("a job's tools aren't where the step says")
    }
  }

  if plan.final_rack.tools.values() != row { panic("the plan ends with another rack") }
  Console.print("{jobs.size} jobs from a rack of {places}: {plan.swaps} swaps")
}

// Has the search that tries every order go as deep as the list is long, which is a job for each
// pair of these tools, and two more. slow/deep_search.sh calls this with a longer list.
pub fn check_deepest_search(tool_count: Size) {
  var pairs = List<Job>()
  for a in 0..tool_count {
    for b in 0..a {
      pairs.push(Job { name: "pair", tools: ["hoop", "tool {a}", "tool {b}"] })
    }
  }

  // The pairs just fill the rack. Two jobs need one tool more, and cost a swap each if they're done
  // apart, as they are in the listed order and in the greedy one.
  small = Job { name: "small", tools: ["other", "tool 0"] }
  late = Job { name: "late", tools: ["other", "tool {tool_count - 2}", "tool {tool_count - 1}"] }
  (jobs, places) = ([small] + pairs + [late], tool_count + 1)
  if rack.plan(jobs, places).swaps != 2 { panic("the default effort shouldn't solve this list") }

  // Trying every order takes the largest jobs first, so it never has to turn back, and it ends with
  // the small job. Any other order would mean that something else had solved the list.
  plan = rack.plan(jobs, places, rack.Options { effort: 100_000_000_000 })
  if plan.swaps != 1 or plan.lower_bound != 1 { panic("the extra tool should cost one swap") }
  if plan.order() != List.filled_by(jobs.size, turn => Size((turn + 1) % jobs.size)) {
    panic("the order isn't the one that the deep search finds")
  }
}

fn main() {
  check_deepest_search(50)
  check(random_jobs(100, 60), 20)
  check(random_jobs(10_000, 1000), 20)
  check_from_rack(random_jobs(10_000, 1000), 20, 3)
  check_from_rack(random_jobs(100, 200_000), 100_000, 99_900)

  every_other = List.filled_by(500_000, half => "tool {half * 2}")
  check_from_rack(random_jobs(10_000, 1000), 20, 3, every_other)
  check_from_rack(random_jobs(100, 200_000), 100_000, 99_900, every_other)
}
