// A slow, plain model of the rack, written from the spec. It calls none of the package's code.

import rack { Job, Step }
import random

// With so few tools, generated jobs often share them. Bit n stands for tool n.
pub type Tools = Int where 0 <= it < 64

// Each word is a job, and each of its letters is a tool.
pub fn jobs_of(words: Str) -> List<Job> {
  words.words().map(word => Job { name: word, tools: word.char_list().map(letter => "{letter}") })
}

pub fn jobs_needing(needs: [Tools]) -> List<Job> {
  List.filled_by(needs.size, index => {
    var tools = List<Text>()
    for tool in 0..6 {
      if (needs[index] >> tool) & 1 == 1 { tools.push("tool {tool}") }
    }

    Job { name: "job {index}", tools }
  })
}

pub fn size_of(tools: Int) -> Size { u64(tools).count_ones() }

pub fn smallest_rack(needs: [Tools]) -> Size { needs.map(tools => size_of(tools)).max() else 0 }

// Follows the steps as an operator would, and counts the swaps. Returns none if a step can't be
// followed, the rack overflows, a job lacks a tool, or a job isn't done exactly once. It also
// returns none if a tool is put in before it's needed, or taken out when there was room for it.
pub fn follow(jobs: [Job], places: Size, steps: [Step]) -> Int? {
  var held = Set<Text>(), done = Set<Size>(), swaps = 0
  for step in steps {
    for tool in step.unload {
      if not held.has(tool) { return none }
      _ = held.swap_remove(tool)
      swaps += 1
    }

    for tool in step.load {
      if not held.add(tool) or held.size > places { return none }
    }

    job = try jobs.get(step.job)
    if not done.add(step.job) or not job.tools.all(tool => held.has(tool)) { return none }
    if not step.load.all(tool => job.tools.has(tool)) { return none }
    if not step.unload.is_empty() and held.size < places { return none }
  }

  if done.size == jobs.size { swaps } else { none }
}

// Tries every rack before every job, with no rule about which tools to keep.
pub fn fewest_swaps_in_order(needs: [Tools], places: Size) -> Int {
  var reached: List<(Int, Int)> = [(0, 0)]
  for needed in needs {
    var next = List<(Int, Int)>()
    for held in 0..64 {
      if held & needed != needed or size_of(held) > places { continue }
      swaps = reached.map(((before, so_far)) => so_far + size_of(before & ~held)).min()
      next.push((held, swaps else panic("every job fits")))
    }

    reached = next
  }

  reached.map(((_, swaps)) => swaps).min() else panic("every job fits")
}

pub fn fewest_swaps_in_any_order(needs: [Tools], places: Size) -> Int {
  orders_of(needs).map(order => fewest_swaps_in_order(order, places)).min() else panic("no order")
}

pub fn orders_of<T: Copy + Owned>(items: [T]) -> List<List<T>> {
  if items.is_empty() { return [[]] }
  var orders = List<List<T>>()
  for shorter in orders_of(items[1..]) {
    for at in 0..=shorter.size { orders.push(shorter[..at] + items[..1] + shorter[at..]) }
  }

  orders
}

// Makes jobs that each need from `fewest` to `most` of the tools.
pub fn random_jobs(
  seed: Int,
  count: Size,
  tool_count: Size,
  fewest: Size,
  most: Size,
) -> List<Job> {
  var rng = random.new(seed)
  tools = List.filled_by(tool_count, tool => "tool {tool}")
  List.filled_by(count, index => {
    size = Size(rng.between(fewest, most))
    Job { name: "job {index}", tools: rng.sample(tools, size) }
  })
}
