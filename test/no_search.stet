// A list isn't searched if the effort is 0, or if it's plainly in a best order already. Then its
// time has to depend on its length, and not on how its jobs share their tools.

import rack { Job, Options }
import random

const job_count = 20_000
const places = 20

// Each job needs five tools from a window, which moves on by `stride` after each batch of jobs.
fn sliding_jobs(window: Size, batch: Size, stride: Size) -> List<Job> {
  var rng = random.new(1)
  offsets = List.filled_by(window, offset => offset)
  List.filled_by(job_count, job => {
    tools = rng.sample(offsets, 5).map(offset => "tool {job / batch * stride + offset}")
    Job { name: "job {job}", tools }
  })
}

fn time_to_plan(jobs: [Job], options: Options) -> Duration {
  began = Clock.monotonic()
  plan = rack.plan(jobs, places, options)
  if not plan.order().is_sorted() { panic("the jobs should stay as they're listed") }
  Clock.monotonic() - began
}

fn check_time(shape: Str, jobs: [Job], options: Options, limit: Duration) {
  took = time_to_plan(jobs, options)
  if took > limit {
    Log.line("{shape}: took {took} with an effort of {options.effort}, and the limit is {limit}")
    panic("that was too slow")
  }
}

fn check_jobs_with_their_own_tools() {
  jobs = List.filled_by(8000, job => {
    Job { name: "job {job}", tools: List.filled_by(5, tool => "tool {job}.{tool}") }
  })

  if rack.plan(jobs, places, Options { effort: 0 }).swaps != 39_980 {
    panic("each tool after the first 20 should cost one swap")
  }

  check_time("their own tools", jobs, Options { effort: 0 }, 5s)
}

fn main() {
  // The limit follows the machine's speed, and leaves room for whatever else it's doing.
  limit = time_to_plan(sliding_jobs(1000, job_count, 0), Options { effort: 0 }) * 10 + 1s

  for window in [5, places, 100] {
    for batch in [2000, 10, 1] {
      for stride in [1, 5] {
        shape = "window {window}, batch {batch}, stride {stride}"
        jobs = sliding_jobs(window, batch, stride)
        check_time(shape, jobs, Options { effort: 0 }, limit)

        // If the whole window fits, no tool is loaded twice, so no order is better.
        if window <= places { check_time(shape, jobs, Options {}, limit) }
      }
    }
  }

  check_jobs_with_their_own_tools()
}
