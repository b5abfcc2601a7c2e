// A list that isn't searched has to be planned quickly, however long it is.

import rack { Job, Options }

fn check_jobs_with_their_own_tools() {
  jobs = List.filled_by(8000, job => {
    Job { name: "job {job}", tools: List.filled_by(5, tool => "tool {job}.{tool}") }
  })

  start = Clock.monotonic()
  plan = rack.plan(jobs, 20, Options { effort: 0 })
  took = Clock.monotonic() - start
  if plan.swaps != 39_980 { panic("each tool after the first 20 should cost one swap") }
  Console.print("{jobs.size} jobs took {took}")
  if took > 5s { panic("that was too slow") }
}

fn main() { check_jobs_with_their_own_tools() }
