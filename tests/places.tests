import rack { Job, Options }
import ./model { jobs_of, rack_of, told }

test "each step gives its tools' places, and the plan gives the rack that's left" {
  jobs = [
    Job { name: "Rose", tools: ["red", "green"] },
    Job { name: "Whale", tools: ["blue", "white"] },
    Job { name: "Daisy", tools: ["white", "green"] },
  ]

  plan = rack.plan(jobs, 2)
  expect told(jobs, plan.steps) == [
    "+red@0 +green@1 Rose: red@0 green@1",
    "-red@0 +white@0 Daisy: white@0 green@1",
    "-green@1 +blue@1 Whale: blue@1 white@0",
  ]

  expect plan.swaps == 2 and plan.lower_bound == 2
  expect plan.final_rack == rack_of("white blue")
}

test "tools come out first, so an emptied place is filled before a higher one that was never used" {
  jobs = jobs_of("ab dcbd")
  plan = rack.plan(jobs, 3)
  expect told(jobs, plan.steps) == ["+a@0 +b@1 ab: a@0 b@1", "-a@0 +d@0 +c@2 dcbd: d@0 c@2 b@1"]
}

test "the steps can be followed place by place" (seed: Int) {
  jobs =
    model.random_jobs(seed, 12, 10, 0, 4).map(job => Job { ..job, tools: job.tools + job.tools })
  for places in [4, 5, 7, 12] {
    for effort in [0, 5000] {
      plan = rack.plan(jobs, places, Options { effort })
      expect model.follow_places(jobs, places, plan.steps) == plan.final_rack
      expect plan.final_rack.tools.keys().is_sorted()
    }
  }
}
