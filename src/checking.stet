// Refuses a starting rack that can't be, and jobs that don't fit in it.

import ./rules { Job, Rack }

pub type RackFault = no_such_place | in_two_places | pinned_but_absent

pub data ImpossibleRack { fault: RackFault, tool: Text }

pub ImpossibleRack is Shown {
  fn text(self) -> Text {
    match @fault {
      :no_such_place => "\"{@tool}\" is in a place that the rack doesn't have"
      :in_two_places => "\"{@tool}\" is in two places"
      :pinned_but_absent => "\"{@tool}\" is pinned, but isn't in the rack"
    }
  }
}

// A job whose different tools, plus the pinned tools that it doesn't use, are more than the places.
// `job` is its position in the caller's list.
pub data Misfit { job: Size, name: Text, tool_count: Size, unused_pins: Size }

pub data NoRoom { places: Size, jobs: List<Misfit> }

pub NoRoom is Shown {
  fn text(self) -> Text {
    needs = @jobs.map(job => {
      besides = if job.unused_pins > 0 { " besides {job.unused_pins} pinned" } else { "" }
      "\"{job.name}\" needs {job.tool_count}{besides}"
    })

    "the rack holds {@places.with_noun("tool", "tools")}, but {needs.join(", ")}"
  }
}

pub fn check_rack(start: Rack, places: Size) fails ImpossibleRack {
  var seen = Set<Text>()
  for place, tool in start.tools {
    if not (0 <= place < places) { fail ImpossibleRack { fault: :no_such_place, tool } }
    if not seen.add(tool) { fail ImpossibleRack { fault: :in_two_places, tool } }
  }

  for tool in start.pinned {
    if not seen.has(tool) { fail ImpossibleRack { fault: :pinned_but_absent, tool } }
  }
}

pub fn misfits(start: Rack, jobs: [Job], places: Size) -> List<Misfit> {
  pins = Set.of(start.pinned)
  var found = List<Misfit>()
  for index, job in jobs {
    // Most jobs would fit even if they listed no tool twice and used no pin.
    if job.tools.size + pins.size <= places { continue }

    tool_count = job.tool_count()
    unused_pins = pins.size - Set.of(job.tools.filter(tool => pins.has(tool))).size
    if tool_count + unused_pins > places {
      found.push(Misfit { job: index, name: job.name, tool_count, unused_pins })
    }
  }

  found
}
