part of swapping

proof fn one_more_works(steps: [Step], step: Step, jobs: [Job], places: Int) {
  require all_work(steps, jobs, places), step.works_on(rack_after(steps), jobs, places)
  claim all_work(steps + [step], jobs, places)
  claim rack_after(steps + [step]) == step.applied_to(rack_after(steps))

  prove every turn in 0..=steps.size { (steps + [step])[..turn] == steps[..turn] }
}

// What a step does to the rack's size and contents.
proof fn applying(step: Step, rack: [Text]) {
  require has_no_repeats(rack), has_no_repeats(step.unload), has_no_repeats(step.load)
  require every tool in step.unload { rack.has(tool) }
  require every tool in step.load { not rack.has(tool) }
  claim has_no_repeats(step.applied_to(rack))
  claim step.applied_to(rack).size == rack.size - step.unload.size + step.load.size

  spec leaving = rack.filter(tool => step.unload.has(tool))
  pigeonhole(leaving, tool => tool, step.unload)
  pigeonhole(step.unload, tool => tool, leaving)
}
