// Refuses a starting rack that can't be, and jobs that don't fit in it.

import ./rules { Job, Rack, without_duplicates }

pub type RackFault = no_such_place | in_two_places | pinned_but_absent

pub data ImpossibleRack { fault: RackFault, tool: Text }

pub ImpossibleRack is Shown {
  fn text(self) -> Text {
    match @fault {
      :no_such_place => "\"{@tool}\" is in a place that the rack doesn't have"
      :in_two_places => "\"{@tool}\" is in two places"
      :pinned_but_absent => "\"{@tool}\" is pinned, but isn't in the rack"
    }
  }
}

// A job whose different tools, plus the pinned tools that it doesn't use, are more than the places.
// `job` is its position in the caller's list.
pub data Misfit { job: Size, name: Text, tool_count: Size, unused_pins: Size }

pub data NoRoom { places: Size, jobs: List<Misfit> }

pub NoRoom is Shown {
  fn text(self) -> Text {
    needs = @jobs.map(job => {
      besides = if job.unused_pins > 0 { " besides {job.unused_pins} pinned" } else { "" }
      "\"{job.name}\" needs {job.tool_count}{besides}"
    })

    "the rack holds {@places.with_noun("tool", "tools")}, but {needs.join(", ")}"
  }
}

// A job that needs more tools than the rack holds. `job` is its position in the caller's list.
pub data Oversized { job: Size, name: Text, tool_count: Size }

// This is how `plan` reports a `NoRoom`. It's a type of its own, with no count of pins, since a new
// field here or in `Oversized` would stop a caller's patterns from building.
pub data TooManyTools { places: Size, jobs: List<Oversized> }

pub TooManyTools is Shown {
  fn text(self) -> Text { as_no_room(self).text() }
}

pub fn as_too_many_tools(problem: NoRoom) -> TooManyTools {
  jobs = problem.jobs.map(misfit => {
    Oversized { job: misfit.job, name: misfit.name, tool_count: misfit.tool_count }
  })

  TooManyTools { places: problem.places, jobs }
}

fn as_no_room(problem: TooManyTools) -> NoRoom {
  jobs = problem.jobs.map(entry => {
    Misfit { job: entry.job, name: entry.name, tool_count: entry.tool_count, unused_pins: 0 }
  })

  NoRoom { places: problem.places, jobs }
}

pub fn check_rack(start: Rack, places: Size) fails ImpossibleRack {
  claim succeeds == start.is_possible(places)
  claim if fails ImpossibleRack(problem) { problem.is_true_of(start, places) }

  var seen = Set<Text>()
  for place, tool in start.tools {
    invariant every met in seen {
      any earlier, same in start.tools { same == met and not _rest.has(earlier) }
    }

    if not (0 <= place < places) { fail ImpossibleRack { fault: :no_such_place, tool } }
    if not seen.add(tool) { fail ImpossibleRack { fault: :in_two_places, tool } }
  }

  for tool in start.pinned {
    if not seen.has(tool) { fail ImpossibleRack { fault: :pinned_but_absent, tool } }
  }
}

pub fn misfits(start: Rack, jobs: [Job], places: Size) -> List<Misfit> {
  claim names_misfits(result, start.pinned, jobs, places)
  claim never panics

  pins = Set.of(start.pinned)
  proof rules.set_counts_each_once(pins, start.pinned)
  var found = List<Misfit>()
  for index, job in jobs {
    invariant names_misfits(found, start.pinned, jobs[..index], places)

    // Most jobs would fit even if they listed no tool twice and used no pin.
    if job.tools.size + pins.size <= places { continue }

    tool_count = job.tool_count()
    used = rules.different_tools(job.tools.filter(tool => pins.has(tool)))
    proof {
      spec also_used = without_duplicates(start.pinned).filter(pin => job.tools.has(pin))
      pigeonhole(used, tool => tool, also_used)
      pigeonhole(also_used, tool => tool, used)
    }

    unused_pins = pins.size - used.size
    if tool_count + unused_pins > places {
      found.push(Misfit { job: index, name: job.name, tool_count, unused_pins })
    }
  }

  found
}

pub spec fn ImpossibleRack.is_true_of(self, start: Rack, places: Int) -> Bool {
  match @fault {
    :no_such_place => any place, tool in start.tools { tool == @tool and not (0 <= place < places) }
    :in_two_places => any place, tool in start.tools {
      tool == @tool and any other, same in start.tools { same == tool and other != place }
    }
    :pinned_but_absent => start.pinned.has(@tool) and not start.held().has(@tool)
  }
}

// The list has each job that doesn't fit, with its name, its number of tools and the number of pins
// that it doesn't use, and no others. Each is there once, and they're in the caller's order.
pub spec fn names_misfits(named: [Misfit], pinned: [Text], jobs: [Job], places: Int) -> Bool {
  (every entry in named {
    jobs.get(entry.job) is some(job)
      and entry.name == job.name
      and entry.tool_count == job.places_needed()
      and entry.unused_pins == job.unused_pins(pinned)
      and not job.fits(pinned, places)
  })
    and (every at in 1..named.size { named[at - 1].job < named[at].job })
    and every index, job in jobs {
      job.fits(pinned, places) or any entry in named { entry.job == index }
    }
}

// The list has each job that doesn't fit, with its name and its number of tools, and no others.
// Each is there once, and they're in the caller's order.
pub spec fn names_oversized(named: [Oversized], jobs: [Job], places: Int) -> Bool {
  (every entry in named {
    jobs.get(entry.job) is some(job)
      and entry.name == job.name
      and entry.tool_count == job.places_needed()
      and entry.tool_count > places
  })
    and (every at in 1..named.size { named[at - 1].job < named[at].job })
    and every index, job in jobs {
      job.places_needed() <= places or any entry in named { entry.job == index }
    }
}
