// A pinned tool is always there, and its place is never free. So the swaps are planned as if the
// pinned tools and their places didn't exist.

import ./placing
import ./rules { Job, Rack }

pub data Unpinned { start: List<Text>, jobs: List<Job>, places: Size }

pub fn set_aside(start: Rack, jobs: [Job], places: Size) -> Unpinned {
  pins = Set.of(start.pinned)
  Unpinned {
    // Ties are broken by the tools' order, which mustn't depend on how the rack was written.
    start: without(placing.in_place_order(start.tools).values(), pins),
    jobs: jobs.map(job => Job { name: job.name, tools: without(job.tools, pins) }),
    places: places - pins.size,
  }
}

fn without(tools: [Text], pins: Set<Text>) -> List<Text> {
  tools.filter(tool => not pins.has(tool))
}
