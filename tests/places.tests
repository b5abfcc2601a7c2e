import rack { Job, Options }
import ./checks { told }
import ./inputs { as_listed, job_of, jobs_of, rack_of }
import ./model

test "each step gives its tools' places, and the plan gives the rack that's left" {
  jobs = [
    Job { name: "Rose", tools: ["red", "green"] },
    Job { name: "Whale", tools: ["blue", "white"] },
    Job { name: "Daisy", tools: ["white", "green"] },
  ]

  plan = rack.plan(jobs, 2)
  expect told(jobs, plan.steps) == [
    "+red@0 +green@1 Rose: red@0 green@1",
    "-red@0 +white@0 Daisy: white@0 green@1",
    "-green@1 +blue@1 Whale: blue@1 white@0",
  ]

  expect plan.swaps == 2 and plan.lower_bound == 2
  expect plan.final_rack == rack_of("white blue")
}

test "tools come out first, so an emptied place is filled before a higher one that was never used" {
  jobs = jobs_of("ab dcbd")
  plan = rack.plan(jobs, 3)
  expect told(jobs, plan.steps) == ["+a@0 +b@1 ab: a@0 b@1", "-a@0 +d@0 +c@2 dcbd: d@0 c@2 b@1"]
}

test "in a tie, the tool that went in last is the one that's taken out" {
  jobs = [job_of("A", "blue white"), job_of("B", "red"), job_of("C", "gold")]
  plan = rack.plan_from(rack_of("green red white"), jobs, 3, as_listed)
  expect told(jobs, plan.steps)
    == ["-green@0 +blue@0 A: blue@0 white@2", "B: red@1", "-blue@0 +gold@0 C: gold@0"]
  expect plan.swaps == 2 and plan.lower_bound == 2
  expect plan.final_rack == rack_of("gold red white")
}

test "of the tools that a step takes out, the one that's needed last is listed last" {
  jobs = [job_of("A", "blue gold"), job_of("B", "red"), job_of("C", "white")]
  plan = rack.plan_from(rack_of("white red green"), jobs, 3, as_listed)
  expect told(jobs, plan.steps) == [
    "-white@0 -green@2 +blue@0 +gold@2 A: blue@0 gold@2",
    "B: red@1",
    "-gold@2 +white@2 C: white@2",
  ]

  expect plan.swaps == 3 and plan.lower_bound == 2
  expect plan.final_rack == rack_of("blue red white")
}

test "a job that needs no tools gets a step that changes nothing" {
  jobs = [job_of("A", "red"), job_of("B", "blue white"), job_of("C", "red green"), job_of("D", "")]
  plan = rack.plan(jobs, 2)
  expect told(jobs, plan.steps) == [
    "+blue@0 +white@1 B: blue@0 white@1",
    "D:",
    "-white@1 +red@1 A: red@1",
    "-blue@0 +green@0 C: red@1 green@0",
  ]

  expect plan.swaps == 2 and plan.lower_bound == 2
}

test "the steps can be followed place by place" (seed: Int) {
  jobs =
    inputs.random_jobs(seed, 12, 10, 0, 4).map(job => Job { ..job, tools: job.tools + job.tools })
  for places in [4, 5, 7, 12] {
    for effort in [0, 5000] {
      plan = rack.plan(jobs, places, Options { effort })
      expect model.follow_places(jobs, places, plan.steps) == plan.final_rack
      expect plan.final_rack.tools.keys().is_sorted()
    }
  }
}
