// Plans the swaps for jobs whose order is settled. A tool is only loaded when a job needs it, and
// if the rack is then too full, it keeps the tools that are needed soonest.

import ./rules { Job, Step }

// For each tool, the turns at which it's needed, in order. A turn is a position in the order.
type Uses = Map<Text, List<Size>>

// Every job has to fit in the rack.
pub fn steps_for(jobs: [Job], order: [Size], places: Size) -> List<Step> {
  uses = list_uses(jobs, order)
  var steps = List<Step>(), rack = List<Text>()
  for turn, job in order {
    load = without(Set.of(jobs[job].tools).keys(), rack)
    unload = needed_last(rack, max(rack.size + load.size - places, 0), uses, turn, order.size)
    rack = without(rack, unload) + load
    steps.push(Step { job, unload, load })
  }

  steps
}

fn list_uses(jobs: [Job], order: [Size]) -> Uses {
  var uses = Uses()
  for turn, job in order {
    for tool in jobs[job].tools { uses.get_or_insert(tool, []).push(turn) }
  }

  uses
}

// Returns the first turn, from this one on, at which the tool is needed, or else `end`.
fn next_use(uses: Uses, tool: Text, turn: Size, end: Size) -> Size {
  turns = uses.get(tool) else return end
  turns.get(turns.partition_point(used => used < turn)) else end
}

// Chooses `count` tools to take out. Those that this turn's job needs sort first, so they stay.
fn needed_last(rack: [Text], count: Size, uses: Uses, turn: Size, end: Size) -> List<Text> {
  if count == 0 { return [] }
  soonest_first = rack.sorted_by(tool => next_use(uses, tool, turn, end))
  copy soonest_first[rack.size - count..]
}

fn without(tools: [Text], unwanted: [Text]) -> List<Text> {
  unwanted_set = Set.of(unwanted)
  tools.filter(tool => not unwanted_set.has(tool))
}
