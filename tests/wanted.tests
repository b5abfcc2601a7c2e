import rack { NoRoom, Options, Rack, TooManyTools }
import random
import ./model { Outcome, Tools, job_of, jobs_of, names_of, rack_of, told }

type SomeJobs = List<Tools> where it.size <= 8

const as_listed = Options { effort: 0 }

test "the tool that isn't wanted is the one that's taken out" {
  (start, jobs) = (rack_of("white red green"), [job_of("A", "blue")])
  cases: List<(List<Text>, Text)> = [
    (["red", "green"], "-white@0 +blue@0 A: blue@0"),
    (["white", "green"], "-red@1 +blue@1 A: blue@1"),
    (["white", "red"], "-green@2 +blue@2 A: blue@2"),
  ]

  for (wanted, step) in cases {
    plan = rack.plan_from(start, jobs, 3, wanted: wanted)
    expect told(jobs, plan.steps) == [step]
    expect plan.swaps == 1 and plan.lower_bound == 1
  }
}

test "a wanted tool that a job brings in stays to the end" {
  jobs = [job_of("A", "red"), job_of("B", "green"), job_of("C", "blue"), job_of("D", "gold")]
  plan = rack.plan(jobs, 2, as_listed, wanted: ["green"])
  expect told(jobs, plan.steps) == [
    "+red@0 A: red@0",
    "+green@1 B: green@1",
    "-red@0 +blue@0 C: blue@0",
    "-blue@0 +gold@0 D: gold@0",
  ]

  expect plan.swaps == 2 and plan.final_rack == rack_of("gold green")
}

test "a wanted tool goes if nothing else can, and wanting a pinned one changes nothing" {
  start = rack_of("white red green", ["white"])
  pins: List<Text> = if each(false, true) { ["white"] } else { [] }

  blue = [job_of("A", "blue")]
  spared = rack.plan_from(start, blue, 3, wanted: pins + ["green"])
  expect told(blue, spared.steps) == ["-red@1 +blue@1 A: blue@1"] and spared.swaps == 1

  both = [job_of("A", "blue red")]
  lost = rack.plan_from(start, both, 3, wanted: pins + ["green", "red"])
  expect told(both, lost.steps) == ["-green@2 +blue@2 A: blue@2 red@1"] and lost.swaps == 1
}

test "the list may be long, repeat itself and name tools that never turn up" {
  jobs = [job_of("A", "blue")]
  plan = rack.plan_from(rack_of("red"), jobs, 3, wanted: ["gold", "gold", "silver", "pink", "red"])
  expect told(jobs, plan.steps) == ["+blue@1 A: blue@1"]
  expect plan.swaps == 0 and plan.final_rack == rack_of("red blue -")
}

test "a wanted tool gets no job refused, and doesn't change the order" {
  jobs = [
    job_of("Rose", "red green"),
    job_of("Whale", "blue white"),
    job_of("Daisy", "white green"),
  ]

  start = rack_of("white blue")
  plan = rack.plan_from(start, jobs, 2, wanted: ["blue"])
  expect plan.order() == [1, 2, 0] and rack.plan_from(start, jobs, 2).order() == [1, 2, 0]
  expect plan.swaps == 2 and plan.lower_bound == 2
  expect plan.final_rack == rack_of("red green")
}

test "the next day finds the tools that were wanted" {
  jobs = [job_of("Rose", "red pink"), job_of("Whale", "blue pink")]
  plan = rack.plan_from(rack_of("white red green grey"), jobs, 4, wanted: ["grey", "green"])
  expect told(jobs, plan.steps)
    == ["-white@0 +pink@0 Rose: red@1 pink@0", "-red@1 +blue@1 Whale: blue@1 pink@0"]
  expect plan.swaps == 2 and plan.lower_bound == 2
  expect plan.final_rack == rack_of("pink blue green grey")
  expect rack.plan_from(plan.final_rack, [job_of("Frog", "green grey")], 4).swaps == 0
}

test "a wanted tool goes if sparing it would cost a swap" {
  jobs = [job_of("A", "blue"), job_of("B", "white")]
  plan = rack.plan_from(rack_of("white red"), jobs, 2, as_listed, wanted: ["red"])
  expect told(jobs, plan.steps) == ["-red@1 +blue@1 A: blue@1", "B: white@0"]
  expect plan.swaps == 1
}

test "an unwanted tool goes first even if it's needed sooner, when that costs nothing" {
  jobs = [job_of("A", "blue"), job_of("B", "white"), job_of("C", "red")]
  plan = rack.plan_from(rack_of("white red"), jobs, 2, as_listed, wanted: ["red"])
  expect told(jobs, plan.steps)
    == ["-white@0 +blue@0 A: blue@0", "-blue@0 +white@0 B: white@0", "C: red@1"]
}

test "a wanted tool that a job will bring back goes, if that saves another" {
  jobs = [job_of("A", "blue"), job_of("B", "white"), job_of("C", "red")]
  plan = rack.plan_from(rack_of("white red"), jobs, 2, as_listed, wanted: ["red", "blue"])
  expect told(jobs, plan.steps)
    == ["-red@1 +blue@1 A: blue@1", "B: white@0", "-white@0 +red@0 C: red@0"]
}

test "where two tools are needed by the same job, the wanted one stays" {
  // Gold has to go for A, or there would be a swap more.
  jobs = [job_of("A", "blue pink"), job_of("B", "white"), job_of("C", "red green")]
  (stays, goes) = each(("red", "green"), ("green", "red"))
  start = rack_of("white red green gold")
  plan = rack.plan_from(start, jobs, 4, as_listed, wanted: ["gold", stays])
  expect plan.steps[0].unload == [goes, "gold"] and plan.swaps == 3
}

test "a refusal is the same with a list" {
  jobs = jobs_of("ab abc")
  expect rack.plan(jobs, 2, wanted: ["a", "z"]) fails TooManyTools(found)
    and "{found}" == `the rack holds 2 tools, but "abc" needs 3`
  expect rack.plan_from(rack_of("y z", ["y"]), jobs, 3, wanted: ["z"]) fails NoRoom(found)
    and "{found}" == `the rack holds 3 tools, but "abc" needs 3 besides 1 pinned`
}

test "the list changes no order or count, and as many wanted tools are left as can be" (
  drawn: SomeJobs,
  held: Tools,
  chosen: Tools,
  wanted: Tools,
  seed: Int,
) {
  // Small jobs leave more of a choice.
  needs = if each(false, true) { drawn } else { drawn.map(tools => Tools(tools & -tools)) }
  (jobs, pinned, names) = (model.jobs_needing(needs), held & chosen, names_of(wanted))
  places = model.smallest_rack(needs.map(tools => Tools(tools | pinned)) + [held])
  start = Rack { ..model.scattered(names_of(held), places, seed), pinned: names_of(pinned) }
  for options in [as_listed, Options { effort: 5000, seed }] {
    plain = rack.plan_from(start, jobs, places, options)
    plan = rack.plan_from(start, jobs, places, options, names)
    expect plan.order() == plain.order()
    expect plan.swaps == plain.swaps and plan.lower_bound == plain.lower_bound
    expect model.follow(jobs, places, plan.steps, names_of(held)) == plan.swaps
    expect model.follow_places(jobs, places, plan.steps, start) == plan.final_rack

    wanted_left = plan.final_rack.tools.count((_, tool) => names.has(tool))
    best = model.best_outcome(plan.order().map(job => needs[job]), places, held, pinned, wanted)
    expect best == Outcome { swaps: plan.swaps, wanted_left }

    // Order, repeats, pinned tools and tools that never turn up all mean nothing.
    ignored = start.pinned + ["other"]
    expect rack.plan_from(start, jobs, places, options, ignored + names.reversed() + names) == plan
    expect rack.plan_from(start, jobs, places, options, ignored) == plain
  }
}

test "if unwanted tools can always go first at no cost, they do" {
  var rng = random.new(each(0..10)), free_days = 0
  for _ in 0..200 {
    needs = List.filled_by(5, _ => Tools((1 << rng.below(6)) | (1 << rng.below(6))))
    wanted = Tools(rng.below(64))
    best = model.best_outcome(needs, 3, 0, 0, wanted)
    if model.outcome_of_unwanted_first(needs, 3, wanted) != best { continue }

    free_days += 1
    (jobs, names) = (model.jobs_needing(needs), names_of(wanted))
    var held = List<Text>()
    for step in rack.plan(jobs, 3, as_listed, names).steps {
      held = held.filter(tool => not step.unload.has(tool)) + step.load
      expect not step.unload.any(tool => names.has(tool))
        or held.all(tool => names.has(tool) or jobs[step.job].tools.has(tool))
    }
  }

  expect free_days >= 50
}
