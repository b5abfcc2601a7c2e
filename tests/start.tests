import rack { ImpossibleRack, Options, Rack }
import ./checks { expect_sound, told }
import ./inputs { FewJobs, ManyJobs, as_listed, job_of, jobs_of, names_of, rack_of }
import ./model { Tools }

test "the next day starts from the rack that the last one left" {
  jobs = [
    job_of("Rose", "red green"),
    job_of("Whale", "blue white"),
    job_of("Daisy", "white green"),
  ]
  start = rack.plan(jobs, 2).final_rack
  plan = rack.plan_from(start, jobs, 2)
  expect told(jobs, plan.steps) == [
    "Whale: blue@1 white@0",
    "-blue@1 +green@1 Daisy: white@0 green@1",
    "-white@0 +red@0 Rose: red@0 green@1",
  ]

  expect plan.swaps == 2 and plan.lower_bound == 2
  expect plan.final_rack == rack_of("red green")

  listed = rack.plan_from(start, jobs, 2, as_listed)
  expect listed.order() == [0, 1, 2] and listed.swaps == 5
}

test "a starting tool that no job needs stays until its place is wanted" {
  jobs = [job_of("A", "blue"), job_of("B", "green"), job_of("C", "grey blue")]
  plan = rack.plan_from(rack_of("grey - red"), jobs, 3, as_listed)
  expect told(jobs, plan.steps)
    == ["+blue@1 A: blue@1", "-red@2 +green@2 B: green@2", "C: grey@0 blue@1"]
  expect plan.swaps == 1 and plan.final_rack == rack_of("grey blue green")
}

test "a billion places cost nothing while they're empty" {
  start = rack_of("- red")
  idle = rack.plan_from(start, [], 1_000_000_000)
  expect idle.steps == [] and idle.swaps == 0 and idle.lower_bound == 0
  expect idle.final_rack == start

  jobs = [job_of("A", "blue red green blue")]
  plan = rack.plan_from(start, jobs, 1_000_000_000)
  expect told(jobs, plan.steps) == ["+blue@0 +green@2 A: blue@0 red@1 green@2"]
  expect plan.swaps == 0

  far = rack.plan_from(Rack { tools: Map.of_pairs([(999_999_999, "red")]) }, jobs, 1_000_000_000)
  expect told(jobs, far.steps) == ["+blue@0 +green@1 A: blue@0 red@999999999 green@1"]
}

test "a rack that can't be is refused, whatever the jobs are" {
  jobs = jobs_of(each("", "a", "abc"))
  expect rack.plan_from(rack_of("red green blue"), jobs, 2) fails ImpossibleRack {
    fault: :no_such_place,
    tool: "blue",
  }

  expect rack.plan_from(rack_of("red red"), jobs, 2) fails ImpossibleRack {
    fault: :in_two_places,
    tool: "red",
  }

  expect rack.plan_from(rack_of("red green", ["gold"]), jobs, 2) fails ImpossibleRack {
    fault: :pinned_but_absent,
    tool: "gold",
  }

  start = Rack { tools: Map.of_pairs([(each(-1, Int.min_value(), Int.max_value()), "red")]) }
  expect rack.plan_from(start, jobs, 2) fails ImpossibleRack { fault: :no_such_place, tool: "red" }
}

test "a rack with several faults is refused for the first that's written" {
  jobs = [job_of("A", "red")]
  blue_last = Rack { tools: Map.of_pairs([(0, "red"), (1, "red"), (5, "blue")]), pinned: ["gold"] }
  expect rack.plan_from(blue_last, jobs, 2) fails ImpossibleRack {
    fault: :in_two_places,
    tool: "red",
  }

  blue_first = Rack { tools: Map.of_pairs([(5, "blue"), (0, "red"), (1, "red")]), pinned: ["gold"] }
  expect rack.plan_from(blue_first, jobs, 2) fails ImpossibleRack {
    fault: :no_such_place,
    tool: "blue",
  }
}

test "the message gives the fault and the tool" {
  expect "{ImpossibleRack { fault: :no_such_place, tool: "blue" }}"
    == `"blue" is in a place that the rack doesn't have`
  expect "{ImpossibleRack { fault: :in_two_places, tool: "red" }}" == `"red" is in two places`
  expect "{ImpossibleRack { fault: :pinned_but_absent, tool: "gold" }}"
    == `"gold" is pinned, but isn't in the rack`
}

test "equal racks give the same plan, however they were written" {
  forward = Rack { tools: Map.of_pairs([(0, "a"), (1, "b")]) }
  backward = Rack { tools: Map.of_pairs([(1, "b"), (0, "a")]) }
  expect rack.plan_from(forward, jobs_of("c"), 2) == rack.plan_from(backward, jobs_of("c"), 2)
}

test "from any rack, the steps can be followed, and no others have fewer swaps" (
  needs: ManyJobs,
  held: Tools,
  seed: Int,
) {
  jobs = inputs.jobs_needing(needs)
  for places in inputs.smallest_rack(needs + [held])..=6 {
    start = inputs.scattered(names_of(held), places, seed)
    for effort in [0, 5000] {
      expect_sound(rack.plan_from(start, jobs, places, Options { effort }), needs, places, start)
    }
  }
}

test "from any rack, the bound holds, and a short list meets it" (
  needs: FewJobs,
  held: Tools,
  has_spare_place: Bool,
) {
  jobs = inputs.jobs_needing(needs)
  places = inputs.smallest_rack(needs + [held]) + Int(has_spare_place)
  start = inputs.scattered(names_of(held), places, 0)
  fewest = model.fewest_swaps_in_any_order(needs, places, held)
  for effort in [0, 1, 100] {
    expect 0 <= rack.plan_from(start, jobs, places, Options { effort }).lower_bound <= fewest
  }

  plan = rack.plan_from(start, jobs, places)
  expect plan.swaps == fewest and plan.lower_bound == fewest
}

test "the quick bounds count from the starting rack" {
  expect rack.plan_from(rack_of("x y"), jobs_of("ab cd ab"), 2, as_listed).lower_bound == 4

  // The first job costs two swaps, and each of the others costs one.
  jobs = jobs_of("ab ac ad bc bd cd")
  expect rack.plan_from(rack_of("x y"), jobs, 2, Options { effort: 1 }).lower_bound == 7
}

test "a dozen jobs get a best order from yesterday's rack, and a bound that says so" {
  day = each(0..4)
  yesterday = rack.plan(inputs.random_jobs(day, 12, 30, 3, 9), 15, as_listed).final_rack
  start = Rack { ..yesterday, pinned: [yesterday.tools[0]] }
  plan = rack.plan_from(start, inputs.random_jobs(day + 1, 12, 30, 3, 9), 15)
  expect plan.swaps > 0 and plan.lower_bound == plan.swaps
}
