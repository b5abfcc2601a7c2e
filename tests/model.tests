// A slow, plain model of the rack, written from the spec. It calls none of the package's code.

import rack { Job, Placed, Rack, Step }

// With so few tools, generated jobs often share them. Bit n stands for tool n.
pub type Tools = Int where 0 <= it < 64

pub fn size_of(tools: Int) -> Size { u64(tools).count_ones() }

// Follows the steps as an operator would, and counts the swaps. Returns none if a step can't be
// followed, the rack overflows, a job lacks a tool, or a job isn't done exactly once. It also
// returns none if a tool is put in before it's needed, or taken out when there was room for it.
pub fn follow(jobs: [Job], places: Size, steps: [Step], start: [Text] = []) -> Int? {
  var held = Set.of(start), done = Set<Size>(), swaps = 0
  for step in steps {
    for tool in step.unload {
      if not held.has(tool) { return none }
      _ = held.swap_remove(tool)
      swaps += 1
    }

    for tool in step.load {
      if not held.add(tool) or held.size > places { return none }
    }

    job = try jobs.get(step.job)
    if not done.add(step.job) or not job.tools.all(tool => held.has(tool)) { return none }
    if not step.load.all(tool => job.tools.has(tool)) { return none }
    if not step.unload.is_empty() and held.size < places { return none }
  }

  if done.size == jobs.size { swaps } else { none }
}

// Follows the steps place by place, and returns the rack that they leave. Returns none if a tool
// isn't where a step says, if a pinned one is taken out, or if the new tools don't go in as the job
// lists them, each into the lowest empty place.
pub fn follow_places(jobs: [Job], places: Size, steps: [Step], start: Rack = Rack {}) -> Rack? {
  var row = List<Text?>.filled(places, none)
  for place, tool in start.tools { row[place] = some(tool) }
  for step in steps {
    if step.unload_places.size != step.unload.size { return none }
    for at, place in step.unload_places {
      if row[place] != step.unload[at] or start.pinned.has(step.unload[at]) { return none }
      row[place] = none
    }

    var load = List<Text>(), load_places = List<Size>(), job_tools = List<Placed>()
    for tool in jobs[step.job].tools {
      if not row.any(held => held == tool) {
        empty = try row.find_where(held => held is none)
        row[empty] = some(tool)
        load.push(tool)
        load_places.push(empty)
      }

      job_tools.push_unique(Placed { tool, place: try row.find_where(held => held == tool) })
    }

    if step != (Step { ..step, load, load_places, job_tools }) { return none }
  }

  Rack { tools: by_place(row), pinned: start.pinned }
}

pub fn by_place(row: [Text?]) -> Map<Int, Text> {
  var tools = Map<Int, Text>()
  for place, held in row {
    if held is some(tool) { tools[place] = tool }
  }

  tools
}

// Tries every rack before every job, with no rule about which tools to keep.
pub fn fewest_swaps_in_order(
  needs: [Tools],
  places: Size,
  start: Tools = 0,
  pinned: Tools = 0,
) -> Int {
  var reached: List<(Int, Int)> = [(start, 0)]
  for needed in needs {
    var next = List<(Int, Int)>()
    for held in 0..64 {
      if held & needed != needed or held & pinned != pinned or size_of(held) > places { continue }
      swaps = reached.map(((before, so_far)) => so_far + size_of(before & ~held)).min()
      next.push((held, swaps else panic("every job fits")))
    }

    reached = next
  }

  reached.map(((_, swaps)) => swaps).min() else panic("every job fits")
}

// Leaves out each job whose tools are all needed by some one job that's listed before it.
pub fn without_repeats(jobs: [Job]) -> List<Job> {
  var kept = List<Job>()
  for at, job in jobs {
    is_repeat = jobs[..at].any(earlier => job.tools.all(tool => earlier.tools.has(tool)))
    if not is_repeat { kept.push(job) }
  }

  kept
}

pub data Outcome { swaps: Int, wanted_left: Int }

// Tries every choice of tools to take out, when there's no room for a job's own. Returns the fewest
// swaps, and the most wanted tools that those can leave.
pub fn best_outcome(
  needs: [Tools],
  places: Size,
  start: Tools,
  pinned: Tools,
  wanted: Tools,
) -> Outcome {
  var reached: List<(Int, Int)> = [(start, 0)]
  for needed in needs {
    var next = Set<(Int, Int)>()
    for (before, so_far) in reached {
      excess = max(size_of(before | needed) - places, 0)
      for out in 0..64 {
        if size_of(out) == excess and out & (~before | needed | pinned) == 0 {
          next.add(((before | needed) & ~out, so_far + excess))
        }
      }
    }

    reached = next.keys()
  }

  outcomes = reached.map(((held, swaps)) => Outcome { swaps, wanted_left: size_of(held & wanted) })
  outcomes.min_by(outcome => (outcome.swaps, -outcome.wanted_left)) else panic("every job fits")
}

// Takes out a wanted tool only when nothing else can go, whatever that costs. Of those that may go,
// it takes the one that's needed last.
pub fn outcome_of_unwanted_first(
  needs: [Tools],
  places: Size,
  start: Tools,
  pinned: Tools,
  wanted: Tools,
) -> Outcome {
  var held = Int(start), swaps = 0
  for turn, needed in needs {
    held |= needed
    while size_of(held) > places {
      loose = held & ~needed & ~pinned
      may_go = if loose & ~wanted == 0 { loose } else { loose & ~wanted }
      out = [1, 2, 4, 8, 16, 32].filter(tool => may_go & tool != 0).max_by(tool => {
        needs[turn..].find_where(later => later & tool != 0) else needs.size
      }) else panic("every job fits")

      held &= ~out
      swaps += 1
    }
  }

  Outcome { swaps, wanted_left: size_of(held & wanted) }
}

pub fn fewest_swaps_in_any_order(
  needs: [Tools],
  places: Size,
  start: Tools = 0,
  pinned: Tools = 0,
) -> Int {
  orders_of(needs).map(order => fewest_swaps_in_order(order, places, start, pinned)).min()
    else panic("no order")
}

pub fn orders_of<T: Copy + Owned>(items: [T]) -> List<List<T>> {
  if items.is_empty() { return [[]] }
  var orders = List<List<T>>()
  for shorter in orders_of(items[1..]) {
    for at in 0..=shorter.size { orders.push(shorter[..at] + items[..1] + shorter[at..]) }
  }

  orders
}
