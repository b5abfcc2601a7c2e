// Plans long lists with the default options, and follows each plan to see that it works.

import rack { Job }
import random

fn random_jobs(count: Size, tool_count: Size) -> List<Job> {
  var rng = random.new(1)
  tools = List.filled_by(tool_count, tool => "tool {tool}")
  List.filled_by(count, index => {
    size = Size(rng.between(5, 15))
    Job { name: "job {index}", tools: rng.sample(tools, size) }
  })
}

fn check(jobs: [Job], places: Size) {
  plan = rack.plan(jobs, places)
  var held = Set<Text>()
  for step in plan.steps {
    for tool in step.unload { _ = held.swap_remove(tool) }
    held.extend(step.load)
    if held.size > places { panic("the rack is too full") }
    if not jobs[step.job].tools.all(tool => held.has(tool)) { panic("a job lacks a tool") }
  }

  listed = rack.plan(jobs, places, rack.Options { effort: 0 })
  if plan.order().sorted() != listed.order() { panic("a job isn't done exactly once") }
  if plan.swaps > listed.swaps * 85 / 100 { panic("the search saved under 15% of the swaps") }
  Console.print("{jobs.size} jobs: {plan.swaps} swaps, down from {listed.swaps}")
}

// Every pair of 50 tools is a job, and they all fit in the rack together. So trying every order
// never has to turn back, and goes as deep as the effort allows.
fn check_deepest_search() {
  var pairs = List<Job>()
  for a in 0..50 {
    for b in 0..a {
      pairs.push(Job { name: "pair", tools: ["tool {a}", "tool {b}"] })
    }
  }

  plan = rack.plan(pairs + [Job { name: "odd one", tools: ["other"] }] + pairs, 50)
  if plan.swaps != 1 or plan.lower_bound != 1 { panic("the odd job should cost one swap") }
}

fn main() {
  check_deepest_search()
  check(random_jobs(100, 60), 20)
  check(random_jobs(10_000, 1000), 20)
}
