// What the tests use to look at a plan.

import rack { Job, Plan, Rack, Step }
import ./inputs
import ./model { Tools }

// Tells a step as in "-red@0 +white@0 Daisy: white@0 green@1".
pub fn told(jobs: [Job], steps: [Step]) -> List<Text> {
  steps.map(step => {
    var line = ""
    for at, tool in step.unload { line.add("-{tool}@{step.unload_places[at]} ") }
    for at, tool in step.load { line.add("+{tool}@{step.load_places[at]} ") }
    line.add("{jobs[step.job].name}:")
    for placed in step.job_tools { line.add(" {placed.tool}@{placed.place}") }
    line
  })
}

// Holds a plan for the jobs with these needs to the model. Its steps can be followed, no others
// have fewer swaps in its order, and that order only differs from the listed one if it's better.
pub fn expect_sound(plan: Plan, needs: [Tools], places: Size, start: Rack = Rack {}) {
  jobs = inputs.jobs_needing(needs)
  expect model.follow(jobs, places, plan.steps, start.tools.values()) == plan.swaps
  expect model.follow_places(jobs, places, plan.steps, start) == plan.final_rack
  expect plan.order() == plan.steps.map(step => step.job)

  (held, pinned) = (inputs.tools_named(start.tools.values()), inputs.tools_named(start.pinned))
  in_order = plan.order().map(job => needs[job])
  expect plan.swaps == model.fewest_swaps_in_order(in_order, places, held, pinned)

  listed_swaps = model.fewest_swaps_in_order(needs, places, held, pinned)
  expect plan.swaps <= listed_swaps
  expect plan.swaps < listed_swaps or plan.order().is_sorted()
}
