// What jobs, steps and racks are, and the terms that the package's claims are written in.

// Two tools are the same if their names are. A tool that's listed twice takes one place.
pub data Job { name: Text, tools: List<Text> }

pub fn Job.tool_count(self) -> Size {
  claim result == @places_needed()

  different_tools(@tools).size
}

// Each of the tools once, in the order that they're listed.
pub fn different_tools(tools: [Text]) -> List<Text> {
  claim result == without_duplicates(tools)

  var seen = Set<Text>()
  for at, tool in tools {
    invariant seen.keys() == without_duplicates(tools[..at])

    seen.add(tool)
  }

  seen.into_list()
}

// The claims count a job's tools this way, so that they don't take `tool_count` on trust.
pub spec fn Job.places_needed(self) -> Int { without_duplicates(@tools).size }

pub spec fn Job.unused_pins(self, pinned: [Text]) -> Int {
  without_duplicates(pinned).count(pin => not @tools.has(pin))
}

pub spec fn Job.fits(self, pinned: [Text], places: Int) -> Bool {
  @places_needed() + @unused_pins(pinned) <= places
}

pub spec fn without_duplicates(tools: [Text]) -> [Text] {
  claim has_no_duplicates(result) and result.size <= tools.size
  claim every tool in result { tools.has(tool) }
  claim every tool in tools { result.has(tool) }

  last = tools.last() else return []
  before = without_duplicates(tools[..tools.size - 1])
  if before.has(last) { before } else { before + [last] }
}

// Take out the tools in `unload`, put in those in `load`, and then do the job, which is given by
// its position in the caller's list.
pub data Step {
  job: Size,
  unload: List<Text>,
  load: List<Text>,
  // The place of each tool in `unload`, and of each in `load`.
  unload_places: List<Size> = [],
  load_places: List<Size> = [],
  // Where the job finds its tools. Each is here once, in the order that the job lists them.
  job_tools: List<Placed> = [],
}

pub data Placed { tool: Text, place: Size }

pub data Rack {
  // The tool in each place, counting from 0. A place that isn't here is empty.
  tools: Map<Int, Text> = Map(),
  // Tools in the rack that are never taken out.
  pinned: List<Text> = [],
}

pub spec fn has_no_duplicates<T: Exact>(items: [T]) -> Bool { items.all_distinct(item => item) }

pub spec fn Step.applied_to(self, rack: [Text]) -> [Text] {
  rack.filter(tool => not @unload.has(tool)) + @load
}

// What's in the rack after these steps, if it started with these tools.
pub spec fn rack_after(start: [Text], steps: [Step]) -> [Text] {
  last = steps.last() else return start
  last.applied_to(rack_after(start, steps[..steps.size - 1]))
}

// The step takes out only tools that are there, and puts in only tools that aren't. Its job then
// finds all its tools. The unloading comes first, so the rack is never fuller than at the end.
pub spec fn Step.works_on(self, rack: [Text], jobs: [Job], places: Int) -> Bool {
  @job < jobs.size
    and has_no_duplicates(@unload)
    and has_no_duplicates(@load)
    and (every tool in @unload { rack.has(tool) })
    and (every tool in @load { not rack.has(tool) })
    and (every tool in jobs[@job].tools { @applied_to(rack).has(tool) })
    and @applied_to(rack).size <= places
}

pub spec fn all_work(steps: [Step], start: [Text], jobs: [Job], places: Int) -> Bool {
  every turn, step in steps {
    step.works_on(rack_after(start, steps[..turn]), jobs, places)
  }
}

// Every job is done exactly once, with all its tools, in a rack that's never too full.
pub spec fn is_workable(steps: [Step], start: [Text], jobs: [Job], places: Int) -> Bool {
  steps.size == jobs.size
    and steps.all_distinct(step => step.job)
    and all_work(steps, start, jobs, places)
}

// Each step puts in only tools that its own job needs. If it takes any out, it leaves the rack
// full, so there wouldn't have been room to keep even one of them.
pub spec fn changes_only_as_needed(steps: [Step], start: [Text], jobs: [Job], places: Int) -> Bool {
  every turn, step in steps {
    step.job < jobs.size
      and (every tool in step.load { jobs[step.job].tools.has(tool) })
      and (step.unload.size == 0
        or step.applied_to(rack_after(start, steps[..turn])).size == places)
  }
}

// Whether the job at this turn, which is a position in the order, needs the tool.
pub spec fn is_needed(tool: Text, turn: Int, jobs: [Job], order: [Size]) -> Bool {
  0 <= turn < order.size and order[turn] < jobs.size and jobs[order[turn]].tools.has(tool)
}

pub spec fn is_needed_in(tool: Text, from: Int, to: Int, jobs: [Job], order: [Size]) -> Bool {
  any turn in from..to { is_needed(tool, turn, jobs, order) }
}

// From this turn on, some job needs the tool before any needs the other.
pub spec fn is_needed_before(
  tool: Text,
  other: Text,
  from: Int,
  jobs: [Job],
  order: [Size],
) -> Bool {
  opaque

  any turn in from..order.size {
    is_needed(tool, turn, jobs, order) and not is_needed_in(other, from, turn + 1, jobs, order)
  }
}

pub spec fn follows(steps: [Step], order: [Size]) -> Bool {
  steps.size == order.size and every turn, step in steps { step.job == order[turn] }
}

pub spec fn order_of(steps: [Step]) -> [Size] { steps.map(step => step.job) }

pub spec fn is_as_listed(steps: [Step]) -> Bool {
  every turn, step in steps { step.job == turn }
}

// The job at position `cover` needs all the tools of the one at position `job`.
pub spec fn covers(cover: Int, job: Int, jobs: [Job]) -> Bool {
  0 <= cover < jobs.size
    and 0 <= job < jobs.size
    and every tool in jobs[job].tools { jobs[cover].tools.has(tool) }
}

// Some one job that's listed before this one needs all its tools.
pub spec fn is_repeat(job: Int, jobs: [Job]) -> Bool {
  any earlier in 0..job { covers(earlier, job, jobs) }
}

// The steps work, and keep to the listed order, but they may leave out any of the repeats.
pub spec fn skips_only_repeats(steps: [Step], start: [Text], jobs: [Job], places: Int) -> Bool {
  all_work(steps, start, jobs, places)
    and (every later in 0..steps.size {
      every turn in 0..later { steps[turn].job < steps[later].job }
    })
    and every job in 0..jobs.size {
      is_repeat(job, jobs) or any step in steps { step.job == job }
    }
}

pub spec fn swaps_in(steps: [Step]) -> Int { steps.sum(step => step.unload.size) }

pub spec fn Rack.held(self) -> [Text] { @tools.entry_list().map(entry => entry.value) }

pub spec fn Rack.is_possible(self, places: Int) -> Bool {
  (every place, _ in @tools { 0 <= place < places })
    and has_no_duplicates(@held())
    and every tool in @pinned { @held().has(tool) }
}

pub spec fn keeps_pins(steps: [Step], pinned: [Text]) -> Bool {
  every step in steps {
    every tool in step.unload { not pinned.has(tool) }
  }
}

// The steps are workable from this rack, and take out no pinned tool. Their places don't matter.
pub spec fn is_allowed(steps: [Step], start: Rack, jobs: [Job], places: Int) -> Bool {
  is_workable(steps, start.held(), jobs, places) and keeps_pins(steps, start.pinned)
}

// If the step takes out a wanted tool, each tool that it leaves in is wanted too, or is pinned, or
// is needed before the one that's taken out.
pub spec fn Step.spares_wanted(
  self,
  rack: [Text],
  turn: Int,
  wanted: [Text],
  pinned: [Text],
  jobs: [Job],
  order: [Size],
) -> Bool {
  every out in @unload {
    not wanted.has(out) or every tool in @applied_to(rack) {
      wanted.has(tool) or pinned.has(tool) or is_needed_before(tool, out, turn, jobs, order)
    }
  }
}

pub spec fn all_spare_wanted(
  steps: [Step],
  start: [Text],
  wanted: [Text],
  pinned: [Text],
  jobs: [Job],
  order: [Size],
) -> Bool {
  every turn, step in steps {
    step.spares_wanted(rack_after(start, steps[..turn]), turn, wanted, pinned, jobs, order)
  }
}

pub spec fn wanted_left(steps: [Step], start: [Text], wanted: [Text]) -> Int {
  rack_after(start, steps).count(tool => wanted.has(tool))
}

// If the steps take anything out, the rival has more swaps, or else leaves no more wanted tools.
// Otherwise there could be empty places, which a rival might fill with tools that no job needs.
pub spec fn leaves_as_many(steps: [Step], rival: [Step], start: [Text], wanted: [Text]) -> Bool {
  swaps_in(steps) == 0
    or swaps_in(rival) > swaps_in(steps)
    or wanted_left(rival, start, wanted) <= wanted_left(steps, start, wanted)
}

// What a place holds after these steps, for someone who goes by the places that they give.
pub spec fn tool_at(place: Size, start: Rack, steps: [Step]) -> Text? {
  last = steps.last() else return start.tools.get(place)
  if last.load_places.find(place) is some(at) { return last.load.get(at) }
  if last.unload_places.has(place) { return none }
  tool_at(place, start, steps[..steps.size - 1])
}

// The step takes each tool from the place where it is, and then puts each new one in the lowest
// empty place, which exists.
pub spec fn Step.moves_rightly(self, start: Rack, earlier: [Step], places: Int) -> Bool {
  @unload_places.size == @unload.size
    and @load_places.size == @load.size
    and (every at, place in @unload_places { tool_at(place, start, earlier) == @unload[at] })
    and every at, place in @load_places {
      place < places
        and @finds_empty(place, at, start, earlier)
        and every lower in 0..place { not @finds_empty(lower, at, start, earlier) }
    }
}

// Whether the place is empty once the step has taken its tools out, and put this many in.
pub spec fn Step.finds_empty(self, place: Size, loaded: Int, start: Rack, earlier: [Step]) -> Bool {
  (tool_at(place, start, earlier) is none or @unload_places.has(place))
    and not any at, filled in @load_places { at < loaded and filled == place }
}

// The step gives each of its job's tools once, with the place where it is after the steps so far.
pub spec fn Step.locates_tools(self, start: Rack, so_far: [Step], jobs: [Job]) -> Bool {
  @job < jobs.size
    and @job_tools.map(placed => placed.tool) == without_duplicates(jobs[@job].tools)
    and every placed in @job_tools { tool_at(placed.place, start, so_far) == placed.tool }
}

pub spec fn all_placed(steps: [Step], start: Rack, jobs: [Job], places: Int) -> Bool {
  every turn, step in steps {
    step.moves_rightly(start, steps[..turn], places)
      and step.locates_tools(start, steps[..turn + 1], jobs)
  }
}

// The places hold just what the steps leave in them.
pub spec fn are_left_by(tools: Map<Int, Text>, start: Rack, steps: [Step]) -> Bool {
  every place: Size { tools.get(place) == tool_at(place, start, steps) }
}

// The two lists differ at most in their places.
pub spec fn have_same_changes(steps: [Step], others: [Step]) -> Bool {
  steps.size == others.size and every turn, step in steps {
    step.job == others[turn].job
      and step.unload == others[turn].unload
      and step.load == others[turn].load
  }
}

pub proof fn set_counts_each_once(set: Set<Text>, tools: [Text]) {
  require (every tool in set { tools.has(tool) }), every tool in tools { set.has(tool) }
  claim set.size == without_duplicates(tools).size

  pigeonhole(set.keys(), tool => tool, without_duplicates(tools))
  pigeonhole(without_duplicates(tools), tool => tool, set.keys())
}
