// Gives each tool its place, once it's settled which tools each step takes out and puts in.

import ./proofs/runs
import ./rules { Job, Placed, Rack, Step, all_placed, are_left_by, has_no_duplicates, rack_after }

// What each place holds, and where each tool is. Empty places take no memory, however many there
// are.
type Layout { tools: Map<Int, Text>, place_of: Map<Text, Size> }
  claim @tools.size == @place_of.size
  claim every place, tool in @tools { @place_of.get(tool) is some(found) and found == place }
  claim every tool, place in @place_of { @tools.get(place) == tool }

// Returns the steps with their places filled in, and the rack as the last one leaves it.
pub fn assign_places(
  take steps: List<Step>,
  start: Rack,
  jobs: [Job],
  places: Size,
) -> (List<Step>, Rack) {
  proved require start.is_possible(places) and rules.all_work(steps, start.held(), jobs, places)
  claim rules.have_same_changes(result.0, old steps)
  claim all_placed(result.0, start, jobs, places) and are_left_by(result.1.tools, start, result.0)
  claim result.1.pinned == start.pinned
  claim every place, _ in result.1.tools { 0 <= place < places }
  claim has_no_duplicates(result.1.held())
  claim never panics

  spec planned = steps
  var layout = Layout.new(start, places), placed = List<Step>()
  for turn, step in take steps {
    invariant rules.have_same_changes(placed, planned[..turn])
    invariant layout.holds(rack_after(start.held(), planned[..turn]), places)
    invariant all_placed(placed, start, jobs, places) and are_left_by(layout.tools, start, placed)

    proof runs.one_turn(start.held(), planned, turn)
    spec rack = rack_after(start.held(), planned[..turn])
    prove step.works_on(rack, jobs, places)
    next = layout.follow(step, jobs, proof_only(Before { start, steps: placed, rack, places }))
    placed.push(next)
  }

  (placed, Rack { tools: in_place_order(layout.tools), pinned: start.pinned })
}

// What the claims need to know of the steps so far. `rack` has the tools that they leave in.
spec data Before { start: Rack, steps: List<Step>, rack: List<Text>, places: Size }

// Makes the step's changes, and returns it with its places filled in.
fn Layout.follow(edit self, take step: Step, jobs: [Job], before: ProofOnly<Before>) -> Step {
  proved require @holds(before.rack, before.places)
    and step.works_on(before.rack, jobs, before.places)
  proved require are_left_by(@tools, before.start, before.steps)
  claim result.job == (old step).job
    and result.unload == (old step).unload
    and result.load == (old step).load
  claim @holds(result.applied_to(before.rack), before.places)
  claim result.moves_rightly(before.start, before.steps, before.places)
  claim are_left_by(@tools, before.start, before.steps + [result])
  claim result.locates_tools(before.start, before.steps + [result], jobs)
  claim never panics

  unload_places = @take_out(step.unload)
  load_places = @put_in(step.load)
  proof pigeonhole(@place_of.keys(), tool => tool, step.applied_to(before.rack))
  job_tools =
    rules.different_tools(jobs[step.job].tools).map(tool => Placed { tool, place: @place_of[tool] })
  Step { ..step, unload_places, load_places, job_tools }
}

pub fn in_place_order(tools: Map<Int, Text>) -> Map<Int, Text> {
  claim result == tools
  claim never panics

  Map.of(tools.keys().sorted(), place => (place, tools[place]))
}

fn Layout.new(start: Rack, places: Size) -> Layout {
  proved require start.is_possible(places)
  claim identical(result.tools, start.tools) and result.holds(start.held(), places)
  claim never panics

  Layout {
    tools: start.tools,
    place_of: Map.of(start.tools.entry_list(), entry => (entry.value, Size(entry.key))),
  }
}

// Returns the places that the tools were in.
fn Layout.take_out(edit self, tools: [Text]) -> List<Size> {
  proved require has_no_duplicates(tools) and every tool in tools { @place_of.has(tool) }
  claim @has_emptied(old self, tools, result)
  claim never panics

  var emptied = List<Size>()
  for at, tool in tools {
    invariant @has_emptied(old self, tools[..at], emptied)

    place = @place_of[tool]
    emptied.push(place)
    @tools.swap_remove(place)
    @place_of.swap_remove(tool)
  }

  emptied
}

// Puts each tool in the lowest empty place, and returns those places.
fn Layout.put_in(edit self, tools: [Text]) -> List<Size> {
  proved require has_no_duplicates(tools) and every tool in tools { not @place_of.has(tool) }
  claim @has_filled(old self, tools, result)
  claim never panics

  var filled = List<Size>(), place: Size = 0
  for at, tool in tools {
    invariant @has_filled(old self, tools[..at], filled)
    invariant every lower in 0..place { @tools.has(lower) }

    place = lowest_empty(@tools, place)
    filled.push(place)
    @tools[place] = tool
    @place_of[tool] = place
  }

  filled
}

// The places below `from` are known to be full.
fn lowest_empty(tools: Map<Int, Text>, from: Size) -> Size {
  proved require every lower in 0..from { tools.has(lower) }
  claim result <= tools.size and not tools.has(result)
  claim every lower in 0..result { tools.has(lower) }
  claim never panics

  for place in from..tools.size {
    if not tools.has(place) { return place }
  }

  // Every tool is in one of the places before this one.
  proof {
    pigeonhole(range_list(0, from), lower => lower, tools.keys())
    if tools.has(tools.size) {
      pigeonhole(range_list(0, tools.size + 1), lower => lower, tools.keys())
    }
  }

  tools.size
}

// It has just these tools, in places that exist.
spec fn Layout.holds(self, rack: [Text], places: Int) -> Bool {
  (every tool in rack { @place_of.has(tool) })
    and every tool, place in @place_of { rack.has(tool) and place < places }
}

spec fn Layout.has_emptied(self, was: Layout, tools: [Text], emptied: [Size]) -> Bool {
  emptied.size == tools.size
    and (every at, place in emptied { was.tools.get(place) == tools[at] })
    and (every place: Size {
      @tools.get(place) == if emptied.has(place) { none } else { was.tools.get(place) }
    })
    and every tool: Text {
      @place_of.get(tool) == if tools.has(tool) { none } else { was.place_of.get(tool) }
    }
}

spec fn Layout.has_filled(self, was: Layout, tools: [Text], filled: [Size]) -> Bool {
  filled.size == tools.size
    and has_no_duplicates(filled)
    and (every at, place in filled {
      place < @tools.size
        and not was.tools.has(place)
        and @tools.get(place) == tools[at]
        and every lower in 0..place {
          was.tools.has(lower) or any earlier in 0..at { filled[earlier] == lower }
        }
    })
    and (every place: Size {
      filled.has(place) or @tools.get(place) == was.tools.get(place)
    })
    and every tool: Text {
      tools.has(tool) or @place_of.get(tool) == was.place_of.get(tool)
    }
}
