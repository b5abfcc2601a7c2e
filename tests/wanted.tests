import rack { Job, NoRoom, Options, Rack, Step, TooManyTools }
import random
import ./checks { expect_sound, told }
import ./inputs { as_listed, job_of, jobs_of, names_of, rack_of }
import ./model { Outcome, Tools }

type SomeJobs = List<Tools> where it.size <= 8

test "the tool that isn't wanted is the one that's taken out" {
  (start, jobs) = (rack_of("white red green"), [job_of("A", "blue")])
  cases: List<(List<Text>, Text)> = [
    (["red", "green"], "-white@0 +blue@0 A: blue@0"),
    (["white", "green"], "-red@1 +blue@1 A: blue@1"),
    (["white", "red"], "-green@2 +blue@2 A: blue@2"),
  ]

  for (wanted, step) in cases {
    plan = rack.plan_from(start, jobs, 3, wanted: wanted)
    expect told(jobs, plan.steps) == [step]
    expect plan.swaps == 1 and plan.lower_bound == 1
  }
}

test "a wanted tool that a job brings in stays to the end" {
  jobs = [job_of("A", "red"), job_of("B", "green"), job_of("C", "blue"), job_of("D", "gold")]
  plan = rack.plan(jobs, 2, as_listed, wanted: ["green"])
  expect told(jobs, plan.steps) == [
    "+red@0 A: red@0",
    "+green@1 B: green@1",
    "-red@0 +blue@0 C: blue@0",
    "-blue@0 +gold@0 D: gold@0",
  ]

  expect plan.swaps == 2 and plan.final_rack == rack_of("gold green")
}

test "a wanted tool goes if nothing else can, and wanting a pinned one changes nothing" {
  start = rack_of("white red green", ["white"])
  pins: List<Text> = if each(false, true) { ["white"] } else { [] }

  blue = [job_of("A", "blue")]
  spared = rack.plan_from(start, blue, 3, wanted: pins + ["green"])
  expect told(blue, spared.steps) == ["-red@1 +blue@1 A: blue@1"] and spared.swaps == 1

  both = [job_of("A", "blue red")]
  lost = rack.plan_from(start, both, 3, wanted: pins + ["green", "red"])
  expect told(both, lost.steps) == ["-green@2 +blue@2 A: blue@2 red@1"] and lost.swaps == 1
}

test "a tool that's pinned twice takes one place, and is still pinned twice at the end" {
  jobs = [job_of("A", "blue white"), job_of("B", "gold white")]
  start = rack_of("white red green", ["white", "white"])
  plan = rack.plan_from(start, jobs, 3, as_listed, wanted: ["red", "white", "blue"])
  expect told(jobs, plan.steps)
    == ["-green@2 +blue@2 A: blue@2 white@0", "-blue@2 +gold@2 B: gold@2 white@0"]
  expect plan.swaps == 2 and plan.final_rack == rack_of("white red gold", ["white", "white"])
}

test "the list may be long, have duplicates and name tools that never turn up" {
  jobs = [job_of("A", "blue")]
  plan = rack.plan_from(rack_of("red"), jobs, 3, wanted: ["gold", "gold", "silver", "pink", "red"])
  expect told(jobs, plan.steps) == ["+blue@1 A: blue@1"]
  expect plan.swaps == 0 and plan.final_rack == rack_of("red blue -")
}

test "a wanted tool gets no job refused, and doesn't change the order" {
  jobs = [
    job_of("Rose", "red green"),
    job_of("Whale", "blue white"),
    job_of("Daisy", "white green"),
  ]

  start = rack_of("white blue")
  plan = rack.plan_from(start, jobs, 2, wanted: ["blue"])
  expect plan.order() == [1, 2, 0] and rack.plan_from(start, jobs, 2).order() == [1, 2, 0]
  expect plan.swaps == 2 and plan.lower_bound == 2
  expect plan.final_rack == rack_of("red green")
}

test "the next day finds the tools that were wanted" {
  jobs = [job_of("Rose", "red pink"), job_of("Whale", "blue pink")]
  plan = rack.plan_from(rack_of("white red green grey"), jobs, 4, wanted: ["grey", "green"])
  expect told(jobs, plan.steps)
    == ["-white@0 +pink@0 Rose: red@1 pink@0", "-red@1 +blue@1 Whale: blue@1 pink@0"]
  expect plan.swaps == 2 and plan.lower_bound == 2
  expect plan.final_rack == rack_of("pink blue green grey")
  expect rack.plan_from(plan.final_rack, [job_of("Frog", "green grey")], 4).swaps == 0
}

test "a wanted tool goes if sparing it would cost a swap" {
  jobs = [job_of("A", "blue"), job_of("B", "white")]
  plan = rack.plan_from(rack_of("white red"), jobs, 2, as_listed, wanted: ["red"])
  expect told(jobs, plan.steps) == ["-red@1 +blue@1 A: blue@1", "B: white@0"]
  expect plan.swaps == 1
}

test "an unwanted tool goes first even if it's needed sooner" {
  jobs = [job_of("A", "blue"), job_of("B", "white"), job_of("C", "red")]
  plan = rack.plan_from(rack_of("white red"), jobs, 2, as_listed, wanted: ["red"])
  expect told(jobs, plan.steps)
    == ["-white@0 +blue@0 A: blue@0", "-blue@0 +white@0 B: white@0", "C: red@1"]
}

test "a wanted tool that a job will bring back goes, if that saves another" {
  jobs = [job_of("A", "blue"), job_of("B", "white"), job_of("C", "red")]
  plan = rack.plan_from(rack_of("white red"), jobs, 2, as_listed, wanted: ["red", "blue"])
  expect told(jobs, plan.steps)
    == ["-red@1 +blue@1 A: blue@1", "B: white@0", "-white@0 +red@0 C: red@0"]
}

test "where two tools are needed by the same job, the wanted one stays" {
  // Gold has to go for A, or there would be a swap more.
  jobs = [job_of("A", "blue pink"), job_of("B", "white"), job_of("C", "red green")]
  (stays, goes) = each(("red", "green"), ("green", "red"))
  start = rack_of("white red green gold")
  plan = rack.plan_from(start, jobs, 4, as_listed, wanted: ["gold", stays])
  expect plan.steps[0].unload == [goes, "gold"] and plan.swaps == 3
}

test "if the rule would cost a swap, the list only breaks ties, though another way is free" {
  // Replacing red for A, and white for B, would spare the wanted tools at no cost. But the rule
  // takes out green for A, since it's needed last, and then blue for C, which D has to put back.
  jobs = [
    job_of("A", "blue white"),
    job_of("B", "red blue"),
    job_of("C", "green"),
    job_of("D", "blue"),
  ]
  plan = rack.plan_from(rack_of("white red green"), jobs, 3, as_listed, ["white", "red", "green"])
  expect told(jobs, plan.steps) == [
    "-green@2 +blue@2 A: blue@2 white@0",
    "B: red@1 blue@2",
    "-red@1 +green@1 C: green@1",
    "D: blue@2",
  ]

  expect plan.swaps == 2 and plan.final_rack == rack_of("white green blue")
}

test "a refusal is the same with a list" {
  jobs = jobs_of("ab abc")
  expect rack.plan(jobs, 2, wanted: ["a", "z"]) fails TooManyTools(found)
    and "{found}" == `the rack holds 2 tools, but "abc" needs 3`
  expect rack.plan_from(rack_of("y z", ["y"]), jobs, 3, wanted: ["z"]) fails NoRoom(found)
    and "{found}" == `the rack holds 3 tools, but "abc" needs 3 besides 1 pinned`
}

test "the list changes no order or count, and as many wanted tools are left as can be" (
  drawn: SomeJobs,
  held: Tools,
  chosen: Tools,
  wanted: Tools,
  seed: Int,
) {
  // Small jobs leave more of a choice.
  needs = if each(false, true) { drawn } else { drawn.map(tools => Tools(tools & -tools)) }
  (jobs, pinned, names) = (inputs.jobs_needing(needs), held & chosen, names_of(wanted))
  places = inputs.smallest_rack(needs.map(tools => Tools(tools | pinned)) + [held])
  start = Rack { ..inputs.scattered(names_of(held), places, seed), pinned: names_of(pinned) }
  for options in [as_listed, Options { effort: 5000, seed }] {
    plain = rack.plan_from(start, jobs, places, options)
    plan = rack.plan_from(start, jobs, places, options, names)
    expect plan.order() == plain.order()
    expect plan.swaps == plain.swaps and plan.lower_bound == plain.lower_bound
    expect_sound(plan, needs, places, start)

    wanted_left = plan.final_rack.tools.count((_, tool) => names.has(tool))
    best = model.best_outcome(plan.order().map(job => needs[job]), places, held, pinned, wanted)
    expect best == Outcome { swaps: plan.swaps, wanted_left }

    // Order, duplicates, pinned tools and tools that never turn up all mean nothing.
    ignored = start.pinned + ["other"]
    expect rack.plan_from(start, jobs, places, options, ignored + names.reversed() + names) == plan
    expect rack.plan_from(start, jobs, places, options, ignored) == plain
  }
}

type Rule = unwanted_first | needed_last_first

// Whether each step takes out the tools that the rule puts first, of those that could go.
fn Rule.is_kept_by(self, steps: [Step], jobs: [Job], start: Rack, wanted: [Text]) -> Bool {
  var held = start.tools.values()
  for turn, step in steps {
    held = held.filter(tool => not step.unload.has(tool)) + step.load
    spare = held.filter(tool => not start.pinned.has(tool) and not jobs[step.job].tools.has(tool))
    for out in step.unload {
      for kept in spare {
        (out_wait, kept_wait) =
          (wait_for(out, steps[turn..], jobs), wait_for(kept, steps[turn..], jobs))
        is_wrong = if wanted.has(out) == wanted.has(kept) {
          out_wait < kept_wait
        } else if self is :unwanted_first or out_wait == kept_wait {
          wanted.has(out)
        } else {
          out_wait < kept_wait
        }

        if is_wrong { return false }
      }
    }
  }

  true
}

fn wait_for(tool: Text, steps: [Step], jobs: [Job]) -> Size {
  steps.find_where(step => jobs[step.job].tools.has(tool)) else steps.size
}

test "unwanted tools go first, and then those needed last, unless the plan is worse for it" {
  var rng = random.new(1), decided_by = List<Rule>()
  for _ in 0..4000 {
    needs = List.filled_by(rng.between(3, 8), _ => Tools((1 << rng.below(6)) | (1 << rng.below(6))))
    (held, wanted) = (Tools(rng.below(64) & rng.below(64)), Tools(rng.below(64)))
    pinned = Tools(held & (1 << rng.below(6)))
    places = max(model.size_of(held), Size(rng.between(3, 4)))
    start = Rack { ..inputs.scattered(names_of(held), places, 0), pinned: names_of(pinned) }
    (jobs, names) = (inputs.jobs_needing(needs), names_of(wanted))
    plan = rack.plan_from(start, jobs, places, Options { effort: rng.below(2) }, names)

    in_order = plan.order().map(job => needs[job])
    is_as_good = model.outcome_of_unwanted_first(in_order, places, held, pinned, wanted)
      == model.best_outcome(in_order, places, held, pinned, wanted)
    rule: Rule = if is_as_good { :unwanted_first } else { :needed_last_first }
    expect rule.is_kept_by(plan.steps, jobs, start, names)
    if not Rule.all.all(any_rule => any_rule.is_kept_by(plan.steps, jobs, start, names)) {
      decided_by.push(rule)
    }
  }

  // Each half of the rule has days on which the other would have been wrong.
  expect Rule.all.all(rule => decided_by.count(found => found == rule) >= 50)
}
