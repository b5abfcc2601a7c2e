// A pinned tool is always there, and its place is never free. So the swaps are planned as if the
// pinned tools and their places didn't exist.

import ./placing
import ./rules { Job, Rack }

// Ties are broken by the order of these tools, so it mustn't depend on how the rack was written.
pub fn unpinned_tools(start: Rack, pins: Set<Text>) -> List<Text> {
  without_pins(placing.in_place_order(start.tools).values(), pins)
}

pub fn unpinned_jobs(jobs: [Job], pins: Set<Text>) -> List<Job> {
  jobs.map(job => Job { name: job.name, tools: without_pins(job.tools, pins) })
}

fn without_pins(tools: [Text], pins: Set<Text>) -> List<Text> {
  tools.filter(tool => not pins.has(tool))
}
