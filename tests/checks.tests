// What the tests use to look at a plan.

import rack { Job, Step }

// Tells a step as in "-red@0 +white@0 Daisy: white@0 green@1".
pub fn told(jobs: [Job], steps: [Step]) -> List<Text> {
  steps.map(step => {
    var line = ""
    for at, tool in step.unload { line.add("-{tool}@{step.unload_places[at]} ") }
    for at, tool in step.load { line.add("+{tool}@{step.load_places[at]} ") }
    line.add("{jobs[step.job].name}:")
    for placed in step.job_tools { line.add(" {placed.tool}@{placed.place}") }
    line
  })
}
