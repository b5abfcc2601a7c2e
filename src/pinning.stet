// A pinned tool is always there, and its place is never free. So the swaps are planned as if the
// pinned tools and their places didn't exist.

import ./placing
import ./proofs/pins { are_unpinned }
import ./rules { Job, Rack, has_no_duplicates, without_duplicates }

// Ties are broken by the order of these tools, so it mustn't depend on how the rack was written.
pub fn unpinned_tools(start: Rack) -> List<Text> {
  proved require has_no_duplicates(start.held())
    and every tool in start.pinned { start.held().has(tool) }
  claim has_no_duplicates(result) and every tool in result { not start.pinned.has(tool) }
  claim is_permutation(start.held(), result + without_duplicates(start.pinned))
  claim result.size + without_duplicates(start.pinned).size == start.tools.size
  claim never panics

  ordered = placing.in_place_order(start.tools)
  tools = ordered.values()
  proof permutation_of_equal_maps(ordered, start.tools)
  prove is_permutation(tools, start.held())
  prove has_no_duplicates(tools)
  kept = without_pins(tools, Set.of(start.pinned))
  prove are_unpinned(kept, start.held(), start.pinned)
  proof pins.same_members(start.held(), kept + without_duplicates(start.pinned))
  kept
}

pub fn unpinned_jobs(jobs: [Job], pinned: [Text]) -> List<Job> {
  claim result.size == jobs.size
  claim every index, job in jobs { are_unpinned(result[index].tools, job.tools, pinned) }
  claim result.sum(job => job.tools.size) <= jobs.sum(job => job.tools.size)
  claim never panics

  pin_set = Set.of(pinned)
  jobs.map(job => Job { name: job.name, tools: without_pins(job.tools, pin_set) })
}

fn without_pins(tools: [Text], pinned: Set<Text>) -> List<Text> {
  tools.filter(tool => not pinned.has(tool))
}
