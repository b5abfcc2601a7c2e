// The jobs and the rack in the form that the searches use, with a number for each tool.

import ./rules { Job, has_no_duplicates }
import ./tool_set { ToolSet }

// The sets have a bit for each job and tool, and this many would fill 128 pebibytes. So the limit
// stops nothing that could have run, and it keeps every count of swaps within an Int.
const max_bits = 1 << 60

pub type Workshop {
  pub readonly places: Size,
  // A tool's number is its position here.
  pub readonly tools: List<Text>,
  // The tools that each job needs.
  pub readonly needs: List<ToolSet>,
  // The tools that are in the rack before the first job.
  pub readonly held: ToolSet,
  pub readonly start: ProofOnly<List<Text>>,
  pub readonly jobs: ProofOnly<List<Job>>,
}
  // No tool has two numbers, and no need is made up. That's all that a lower bound relies on.
  claim @needs.size == @jobs.size and has_no_duplicates(@tools)
  claim every tool in @tools { @start.has(tool) or @jobs.any(job => job.tools.has(tool)) }
  claim @start.size <= @places
  claim every number: Int {
    if @held.has(number) { number < @tools.size and @start.has(@tools[number]) }
  }
  claim every job, set in @needs {
    every number: Int {
      if set.has(number) {
        number < @tools.size and @jobs[job].tools.has(@tools[number])
      }
    }
  }
  // No need is left out either, so a score is never too low.
  claim every set in @needs { set.is_for(@tools.size) }
  claim every job, set in @needs { has_numbers_of(set, @jobs[job].tools, @tools) }
  claim @held.is_for(@tools.size) and has_numbers_of(@held, @start, @tools)
  claim @needs.size * @tools.size <= max_bits

pub fn Workshop.new(start: [Text], jobs: [Job], places: Size) -> Workshop {
  proved require start.size <= places
  claim result.places == places and result.start == start and result.jobs == jobs
  claim result.tools == all_tools(start, jobs)
  claim never panics except [too_large_for_memory]
  claim before too_large_for_memory() {
    jobs.size * (start.size + jobs.sum(job => job.tools.size)) > max_bits
  }

  tools = all_tools(start, jobs)
  if i128(jobs.size) * i128(tools.size) > max_bits { too_large_for_memory() }
  numbers = numbers_of(tools)
  Workshop {
    places,
    tools,
    needs: jobs.map(job => numbered(job.tools, numbers)),
    held: numbered(start, numbers),
    start: proof_only(start),
    jobs: proof_only(jobs),
  }
}

pub fn all_tools(start: [Text], jobs: [Job]) -> List<Text> {
  claim result.size <= start.size + jobs.sum(job => job.tools.size) and has_no_duplicates(result)
  claim every tool: Text {
    result.has(tool) == (start.has(tool) or jobs.any(job => job.tools.has(tool)))
  }

  var tools = Set<Text>()
  for at, job in jobs {
    invariant tools.size <= jobs[..at].sum(done => done.tools.size)
    invariant every tool: Text {
      tools.has(tool) == jobs[..at].any(done => done.tools.has(tool))
    }

    tools.extend(job.tools)
  }

  tools.extend(start)
  tools.keys()
}

pub fn too_large_for_memory() -> never { panic("there are too many jobs and tools for any memory") }

pub fn Workshop.listed_order(self) -> List<Size> { List.filled_by(@needs.size, job => Size(job)) }

pub fn Workshop.no_tools(self) -> ToolSet { ToolSet.empty(@tools.size) }

fn numbers_of(tools: [Text]) -> Map<Text, Size> {
  proved require has_no_duplicates(tools)
  claim result.size == tools.size
  claim every tool, number in result { tools.get(number) == tool }
  claim every tool in tools { result.has(tool) }

  var numbers = Map<Text, Size>()
  for number, tool in tools { numbers[tool] = number }
  numbers
}

fn numbered(tools: [Text], numbers: Map<Text, Size>) -> ToolSet {
  proved require every tool in tools { numbers.get(tool) is some(number) and number < numbers.size }
  claim result.is_for(numbers.size)
  claim every tool in tools { numbers.get(tool) is some(number) and result.has(number) }
  claim every number: Int {
    if result.has(number) {
      tools.any(tool => numbers.get(tool) is some(found) and found == number)
    }
  }

  var set = ToolSet.empty(numbers.size)
  for tool in tools { set.add(numbers[tool]) }
  set
}

// Whether these are positions in the list of jobs.
pub spec fn Workshop.has_jobs(self, jobs: [Size]) -> Bool {
  every job in jobs { job < @needs.size }
}

// Whether the set has the position in `tools` of each tool that's needed.
pub spec fn has_numbers_of(set: ToolSet, needed: [Text], tools: [Text]) -> Bool {
  every tool in needed {
    any number, name in tools { name == tool and set.has(number) }
  }
}

// The same, and there are no more of them than there are jobs.
pub spec fn Workshop.can_order(self, jobs: [Size]) -> Bool {
  @has_jobs(jobs) and jobs.size <= @needs.size
}

// A bound on the swaps of this many turns, which is only meant to rule out overflow.
pub spec fn Workshop.most_swaps(self, turns: Int) -> Int {
  claim if 0 <= turns <= @needs.size + 1 { 0 <= result <= 2 * max_bits }

  turns * (@tools.size + 64)
}

pub spec fn Workshop.all_fit(self) -> Bool {
  every job in @jobs { job.places_needed() <= @places }
}
