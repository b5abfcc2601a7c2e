import rack { Job, Misfit, NoRoom, Options, Rack }
import ./checks { expect_sound, told }
import ./inputs { FewJobs, as_listed, job_of, jobs_of, names_of, rack_of }
import ./model { Tools, size_of }

test "a pinned tool stays, even if that costs a swap" {
  jobs = [job_of("A", "blue green"), job_of("B", "red green")]
  start = rack_of("white red green", ["white"])
  listed = rack.plan_from(start, jobs, 3, as_listed)
  expect told(jobs, listed.steps)
    == ["-red@1 +blue@1 A: blue@1 green@2", "-blue@1 +red@1 B: red@1 green@2"]
  expect listed.swaps == 2

  unpinned = rack.plan_from(rack_of("white red green"), jobs, 3, as_listed)
  expect told(jobs, unpinned.steps) == ["-white@0 +blue@0 A: blue@0 green@2", "B: red@1 green@2"]
  expect unpinned.swaps == 1

  plan = rack.plan_from(start, jobs, 3)
  expect plan.order() == [1, 0] and plan.swaps == 1 and plan.lower_bound == 1
  expect plan.final_rack == rack_of("white blue green", ["white"])
}

test "a job is refused if it doesn't fit beside the pinned tools that it doesn't use" {
  jobs = [job_of("Robin", "red brown black"), job_of("Bee", "yellow black white")]
  start = rack_of("white", ["white"])
  problem = NoRoom {
    places: 3,
    jobs: [Misfit { job: 0, name: "Robin", tool_count: 3, unused_pins: 1 }],
  }

  expect rack.plan_from(start, jobs, 3) fails NoRoom(found) and found == problem
  expect "{problem}" == `the rack holds 3 tools, but "Robin" needs 3 besides 1 pinned`

  plan = rack.plan_from(start, jobs[1..], 3)
  expect told(jobs[1..], plan.steps) == ["+yellow@1 +black@2 Bee: yellow@1 black@2 white@0"]
  expect plan.swaps == 0
}

test "the message only counts pins for a job that leaves some unused" {
  expect rack.plan_from(rack_of("a", ["a"]), jobs_of("ab a c"), 1) fails NoRoom(found)
    and "{found}" == `the rack holds 1 tool, but "ab" needs 2, "c" needs 1 besides 1 pinned`
}

test "a rack may be all pins" {
  start = rack_of("a b", ["b", "a"])
  plan = rack.plan_from(start, jobs_of("ab b a"), 2)
  expect plan.swaps == 0 and plan.final_rack == start
  expect rack.plan_from(start, [], 2).final_rack == start
}

// Each pin is listed twice, and has to count once.
fn start_of(held: Tools, pinned: Tools, places: Size, seed: Int) -> Rack {
  Rack {
    ..inputs.scattered(names_of(held), places, seed),
    pinned: names_of(pinned) + names_of(pinned),
  }
}

test "the refusal names just the jobs that don't fit beside the pins" (
  needs: FewJobs,
  loose: Tools,
  pinned: Tools,
) {
  jobs = inputs.jobs_needing(needs).map(job => Job { name: "twin", tools: job.tools + job.tools })
  for places in size_of(loose | pinned)..=6 {
    var named = List<Misfit>()
    for job, tools in needs {
      (tool_count, unused_pins) = (size_of(tools), size_of(pinned & ~tools))
      if tool_count + unused_pins > places {
        named.push(Misfit { job, name: "twin", tool_count, unused_pins })
      }
    }

    start = start_of(loose | pinned, pinned, places, 0)
    if named.is_empty() {
      expect rack.plan_from(start, jobs, places) succeeds
    } else {
      expect rack.plan_from(start, jobs, places) fails NoRoom(found)
        and found == NoRoom { places, jobs: named }
    }
  }
}

test "with pins, the plan and the bound match a model that never takes them out" (
  needs: FewJobs,
  held: Tools,
  chosen: Tools,
  seed: Int,
) {
  (jobs, pinned) = (inputs.jobs_needing(needs), held & chosen)
  places = inputs.smallest_rack(needs.map(tools => Tools(tools | pinned)) + [held])
  start = start_of(held, pinned, places, seed)
  fewest = model.fewest_swaps_in_any_order(needs, places, held, pinned)
  for effort in [0, 1, 100, 1_000_000] {
    plan = rack.plan_from(start, jobs, places, Options { effort })
    expect_sound(plan, needs, places, start)
    expect 0 <= plan.lower_bound <= fewest
    expect effort < 1_000_000 or plan.swaps == plan.lower_bound
  }
}
