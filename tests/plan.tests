import rack { Job, Misfit, NoRoom, Options, Oversized, Rack, TooManyTools }
import random
import ./checks { expect_sound, told }
import ./inputs { ManyJobs, as_listed, job_of, jobs_of }
import ./model

const brief = Options { effort: 5000 }

test "the tool that's needed last is the one that's taken out" {
  jobs = jobs_of("ab c a b")
  plan = rack.plan(jobs, 2, as_listed)
  expect plan.swaps == 2
  expect told(jobs, plan.steps)
    == ["+a@0 +b@1 ab: a@0 b@1", "-b@1 +c@1 c: c@1", "a: a@0", "-c@1 +b@1 b: b@1"]
}

test "the steps can be followed, and no others have fewer swaps" (needs: ManyJobs) {
  jobs = inputs.jobs_needing(needs)
  for places in inputs.smallest_rack(needs)..=6 {
    for options in [as_listed, brief] {
      expect_sound(rack.plan(jobs, places, options), needs, places)
    }
  }
}

test "a good listed order is only given up for a better one, when there are many tools" (
  seed: Int,
) {
  // Small jobs are often covered by larger ones, and 150 tools fill several words of a set.
  mixed = inputs.random_jobs(seed, 15, 150, 10, 30) + inputs.random_jobs(seed, 10, 150, 0, 2)
  first = rack.plan(mixed, 40, brief)
  jobs = first.order().map(job => mixed[job])
  for effort in [1, 1000, 10_000] {
    plan = rack.plan(jobs, 40, Options { effort, seed })
    expect model.follow(jobs, 40, plan.steps) == plan.swaps
    expect plan.swaps <= first.swaps
    expect plan.swaps < first.swaps or plan.order().is_sorted()
  }
}

test "jobs that share tools are brought together" {
  jobs = jobs_of("ab de bc a ef cd f")
  expect rack.plan(jobs, 2, as_listed).swaps == 10
  expect rack.plan(jobs, 2, brief).swaps == 4
}

test "the first order follows the shared tools, even with no effort left to improve it" {
  expect rack.plan(jobs_of("ab ef cd gh bc fg de ha"), 2, Options { effort: 1 }).swaps == 7
}

test "an order that can't be improved is left as it is" {
  expect rack.plan(jobs_of("a ef de cd bc ab"), 6, brief).order() == [0, 1, 2, 3, 4, 5]
}

// Each job needs some of six neighboring tools, further along than the last job's. So before the
// jobs are shuffled, no tool has to be loaded twice.
fn shuffled_chain(seed: Int) -> List<Job> {
  var rng = random.new(seed)
  tools = List.filled_by(35, tool => "tool {tool}")
  var jobs =
    List.filled_by(30, at => Job { name: "job {at}", tools: rng.sample(tools[at..at + 6], 4) })
  rng.shuffle(edit jobs)
  jobs
}

test "the search finds an order that was hidden by a shuffle" {
  jobs = shuffled_chain(each(0..3))
  tools = Set.of(jobs.flat_map(job => job.tools))
  expect rack.plan(jobs, 6, Options { effort: 3_000_000 }).swaps == tools.size - 6
}

test "the same seed gives the same plan, and another gives another" {
  jobs = inputs.random_jobs(1, 25, 30, 3, 8)
  plan = rack.plan(jobs, 10, Options { effort: 100_000, seed: 1 })
  expect rack.plan(jobs, 10, Options { effort: 100_000, seed: 1 }) == plan
  expect rack.plan(jobs, 10, Options { effort: 100_000, seed: 2 }) != plan
}

test "every job that's too large is named" {
  problem = TooManyTools {
    places: 2,
    jobs: [
      Oversized { job: 1, name: "abc", tool_count: 3 },
      Oversized { job: 3, name: "abcdd", tool_count: 4 },
    ],
  }

  expect rack.plan(jobs_of("ab abc c abcdd"), 2) fails found and found == problem
  expect "{problem}" == `the rack holds 2 tools, but "abc" needs 3, "abcdd" needs 4`
}

test "the refusal names each job that's too large once, in the listed order" (needs: ManyJobs) {
  // The jobs all have one name, and list each tool twice.
  jobs = inputs.jobs_needing(needs).map(job => Job { name: "twin", tools: job.tools + job.tools })
  for places in 0..inputs.smallest_rack(needs) {
    var named = List<Oversized>()
    for job, tools in needs {
      tool_count = model.size_of(tools)
      if tool_count > places { named.push(Oversized { job, name: "twin", tool_count }) }
    }

    expect rack.plan(jobs, places) fails found and found == TooManyTools { places, jobs: named }
  }

  expect rack.plan(jobs, inputs.smallest_rack(needs), brief) succeeds
}

test "a tool that's listed twice takes one place" {
  jobs = jobs_of("abab")
  expect told(jobs, rack.plan(jobs, 2).steps) == ["+a@0 +b@1 abab: a@0 b@1"]
}

test "names that differ only in case are two tools" {
  plan = rack.plan([job_of("A", "red"), job_of("B", "Red"), job_of("C", "red")], 1)
  expect plan.order() == [0, 2, 1] and plan.swaps == 1 and plan.lower_bound == 1
}

test "there may be no jobs, no tools or no places" {
  expect rack.plan([], each(0, 3)).steps == []
  expect rack.plan([Job { name: "rest", tools: [] }], 0).steps.size == 1
  expect rack.plan(jobs_of("a"), 0) fails TooManyTools { .. }
}

test "with no places, both calls name the job that needs a tool, in the same words" {
  jobs = [job_of("A", "red"), job_of("B", "")]
  message = `the rack holds 0 tools, but "A" needs 1`
  expect rack.plan(jobs, 0) fails TooManyTools(found)
    and found.jobs == [Oversized { job: 0, name: "A", tool_count: 1 }]
    and "{found}" == message
  expect rack.plan_from(Rack {}, jobs, 0) fails NoRoom(found)
    and found.jobs == [Misfit { job: 0, name: "A", tool_count: 1, unused_pins: 0 }]
    and "{found}" == message
}

test "a huge rack needs no swaps" { expect rack.plan(jobs_of("ab cd ef"), 1 << 56).swaps == 0 }

test "a caller can catch the refusal without naming it, and take it apart" {
  var seen = ""
  _ = rack.plan(jobs_of("a abc"), 2) catch e {
    TooManyTools { places, jobs } = e
    Oversized { job, name, tool_count } = jobs[0]
    seen = "{places} {job} {name} {tool_count}"
  }

  expect seen == "2 1 abc 3"
}
