# rack
This Stet package orders jobs that each need a set of tools in a rack of limited size, and plans which tools to swap so that changes are few. An embroidery machine holds only so many threads, for example, and each design needs some of them. You give the jobs and the number of places in the rack. You get back an order for the jobs, and the tools to take out and put in before each one.

## Your first plan
Create a project, and add the package to it:

```sh
stet new shop tool empty
cd shop
stet add PATH/TO/THIS/FOLDER local/rack
```

Put this program in src/main.stet. It plans three designs for a machine that holds two threads.

```stet
import local/rack { Job }

fn main() {
  jobs = [
    Job { name: "Rose", tools: ["red", "green"] },
    Job { name: "Whale", tools: ["blue", "white"] },
    Job { name: "Daisy", tools: ["white", "green"] },
  ]

  plan = rack.plan(jobs, 2)
  for step in plan.steps {
    Console.print("take out {step.unload}, put in {step.load}, do {jobs[step.job].name}")
  }

  Console.print("{plan.swaps} swaps, and no order has fewer than {plan.lower_bound}")
}
```

`stet run src/main.stet` then prints:

```text
take out [], put in ["red", "green"], do Rose
take out ["red"], put in ["white"], do Daisy
take out ["green"], put in ["blue"], do Whale
2 swaps, and no order has fewer than 2
```

A *swap* is taking one tool out to make room for another, so filling an empty place is free. Tools are the same if their names match exactly, and one that a job lists twice takes one place. There's a longer example in demo/main.stet.

## The two calls
- `rack.plan(jobs, places, options, wanted)` plans for a rack that starts empty.
- `rack.plan_from(start, jobs, places, options, wanted)` plans for [a rack that already holds some tools](#starting-from-the-rack-as-it-stands).

You may leave out the [options](#options), and the list of tools that are [wanted](#leaving-tomorrows-tools-in) at the end.

### What a plan holds
Both calls return a `Plan`.

| In the plan | What it is |
|-|-|
| `steps` | One for each job, in order. Take out `unload`, put in `load`, and then do `jobs[step.job]`. |
| `final_rack` | The rack as the last step leaves it, to start the next plan from. |
| `order()` | Just the jobs' positions in your list, in the order to do them. |
| `swaps` | How many tools the steps take out. |
| `lower_bound` | No order has fewer swaps. If it equals `swaps`, this order is the best there is. |

Places are counted from 0. A step takes its tools out first. The new ones then go in, in the order that the job lists them, each into the lowest empty place. A tool never moves while it's in the rack.

| In a step | What it is |
|-|-|
| `unload_places` | The place of each tool in `unload`. |
| `load_places` | The place of each tool in `load`. |
| `job_tools` | The `tool` and `place` of each of the job's tools, once each and in the order that it lists them. |

### When a job doesn't fit
If any jobs need more tools than fit, `plan` fails with `TooManyTools`, whose `jobs` has each one's position, name and tool count. It prints as `the rack holds 2 tools, but "Robin" needs 4`.

`plan_from` has [failures of its own](#when-a-rack-or-a-job-is-refused).

### Options
Give just the options that you want to change, as in `rack.Options { effort: 0 }`.

| Option | Default | What it does |
|-|-|-|
| `effort` | 200,000,000 | How much work to spend on the search. The default takes up to a second or two in an optimized build, besides [some setup](#how-long-a-call-takes). With 0, the jobs stay in your order, and only the swaps are planned. The largest is 2^56. |
| `seed` | 0 | The same jobs and options always give the same plan. Another seed may find a better one. |

## Starting from the rack as it stands
Give `plan_from` a `Rack` that says where each tool is, such as an earlier plan's `final_rack`. Here are two days in a row, with white kept on for good:

```stet
import local/rack { Job, Rack }

// Returns the rack as the day leaves it.
fn run_day(day: Str, start: Rack, jobs: [Job]) -> Rack {
  plan = rack.plan_from(start, jobs, 3)
  Console.print("{day}: {plan.swaps.with_noun("swap", "swaps")}")
  for step in plan.steps {
    for at, tool in step.unload { Console.print("  take {tool} out of {step.unload_places[at]}") }
    for at, tool in step.load { Console.print("  put {tool} in {step.load_places[at]}") }
    needles = step.job_tools.map(placed => "{placed.tool} in {placed.place}").join(", ")
    Console.print("  do {jobs[step.job].name} with {needles}")
  }

  plan.final_rack
}

fn main() {
  rose = Job { name: "Rose", tools: ["red", "green"] }
  whale = Job { name: "Whale", tools: ["blue", "white"] }
  daisy = Job { name: "Daisy", tools: ["white", "green"] }
  bee = Job { name: "Bee", tools: ["yellow", "black", "white"] }

  start = Rack { tools: Map.of_pairs([(0, "white"), (2, "red")]), pinned: ["white"] }
  after_monday = run_day("Monday", start, [whale, rose])
  _ = run_day("Tuesday", after_monday, [bee, daisy])
}
```
```text
Monday: 1 swap
  put blue in 1
  do Whale with blue in 1, white in 0
  take blue out of 1
  put green in 1
  do Rose with red in 2, green in 1
Tuesday: 2 swaps
  do Daisy with white in 0, green in 1
  take green out of 1
  take red out of 2
  put yellow in 1
  put black in 2
  do Bee with yellow in 1, black in 2, white in 0
```

| In a `Rack` | Default | What it is |
|-|-|-|
| `tools` | none | A map from each place to its tool. A place that isn't in it is empty, and costs nothing. A plan's `final_rack` has them in the order of their places. |
| `pinned` | none | Tools in the rack that are never taken out. Any job may use them. |

Taking out a starting tool is a swap like any other, and one that no job needs stays until its place is needed. The order, the swaps and the lower bound are all for this rack and these pins.

### When a rack or a job is refused
`plan_from` has two failures of its own, and never fails with `TooManyTools`:
- `ImpossibleRack` comes first, even with no jobs. It has the `tool`, and a `fault` that's `:no_such_place`, `:in_two_places` or `:pinned_but_absent`.
- `NoRoom` is for jobs whose tools, plus the pinned tools that they don't use, are more than the places. It's like `TooManyTools`, but each of its `jobs` also has `unused_pins`. It prints as `the rack holds 3 tools, but "Robin" needs 3 besides 1 pinned`.

## Leaving tomorrow's tools in
`plan` and `plan_from` both take a list of `wanted` tools after the options, and try to end with those in the rack.

```stet
import local/rack { Job, Rack }

fn main() {
  today = [Job { name: "Rose", tools: ["red", "pink"] }, Job { name: "Whale", tools: ["blue", "pink"] }]
  tomorrow = [Job { name: "Frog", tools: ["green", "grey"] }]

  start = Rack { tools: Map.of_pairs([(0, "white"), (1, "red"), (2, "green"), (3, "grey")]) }
  first = rack.plan_from(start, today, 4, wanted: tomorrow.flat_map(job => job.tools))
  Console.print("today: {first.swaps} swaps, leaving {first.final_rack.tools.values()}")

  second = rack.plan_from(first.final_rack, tomorrow, 4)
  Console.print("tomorrow: {second.swaps} swaps")
}
```
```text
today: 2 swaps, leaving ["pink", "blue", "green", "grey"]
tomorrow: 0 swaps
```

- The list is a wish, and not a pin. It never gets a rack or a job refused, and never changes the order of the jobs, `swaps` or `lower_bound`.
- **The rule.** A step that has to make room takes out unwanted tools first, and within each kind, the one that's needed last. When nothing else can go, a wanted tool does, and that's a swap like any other.
- **Its limit.** The list never costs a swap. If following that rule all through the plan would cost one, or leave fewer wanted tools at the end, the whole plan takes out the tools that are needed last instead. The list then only breaks ties, between tools that are next needed by the same job, or by none. No other way is tried, so a wanted tool can go while an unwanted one stays, even where some other choices would have avoided that for free.
- Either way, the rack ends with as many wanted tools as the fewest swaps allow in the plan's order. Another order might leave more. To keep a starting tool whatever it costs, pin it.
- A wanted tool that isn't in the starting rack, and that no job needs, is ignored, and isn't put in.
- The list's order and any duplicates mean nothing. It may have more tools than there are places, and it may have pinned ones.
- The list holds for one call, and `final_rack` doesn't carry it on.

## How good the order is
With the default effort, a dozen jobs or so usually get a best order, and a lower bound that says so, from any starting rack. If each needs dozens of tools, the bound may not close even for ten. Longer lists are searched by simulated annealing. Their lower bound can be far below the best order's swaps, so a gap doesn't mean that a better order exists. That search has two limits:
- **More effort may buy nothing.** With 20 places, 2,000 jobs that each need 5 to 15 of 30 tools took 831 swaps at the default, and 831 at ten times that.
- **The default can be far from the best.** Shuffled lists of 1,000 small designs from overlapping sets of threads took 72 to 81 swaps, where 45 would do. If you know a good order, list the jobs in it.

## Repeated jobs
A job is a *repeat* if some one job that's listed before it needs all its tools. With any effort above 0, the plan has no more swaps than your order has with the repeats left out, so you can add reorders to the end of a well ordered list.

## Choosing an effort
If an effort of 1, or the default, gives `swaps` equal to `lower_bound`, every larger effort gives the same counts about as soon, for the same jobs, rack and seed. Any other list may use all the effort that it's given, so a huge effort can still mean no answer. An effort above the default runs the default's search first, and if that leaves a gap, searches again with the whole effort.

## How long a call takes
There's no search if the effort is 0, or if your order never puts in a tool that it took out. The time then grows with the number of jobs times the places that are filled. With 20 places, 100,000 jobs took under 2 seconds, and with 5,000 places, 10,000 jobs took 7. A list of wanted tools makes that two to four times as long, and adds nothing to a search.

A search has some setup that the effort doesn't limit, and that grows with the square of the number of jobs, times the number of different tools. With 1,000 tools and 20 places, 10,000 jobs took 2 or 3 seconds in all, and 50,000 took 2 minutes. With nearly 30,000 tools, 10,000 jobs took 2 minutes too.

## What's proved
Stet's prover shows that these statements hold for any jobs, rack, options and wanted tools. The claims are on `plan`, `plan_from`, `Plan.order` and `wanted_changes_no_order` in rack.stet, and most of their terms are in src/rules.stet. A "way of doing the jobs" begins with the same rack as the plan, and takes out no pinned tool.

**The steps**
- Every job is done exactly once and finds all its tools, and the rack never holds more than fit. No step takes out a tool that isn't there, or puts in one that is.
- A tool is only put in just before a job that needs it. Tools are only taken out to make room, so a step that takes any out leaves the rack full.
- Whoever follows the steps from the starting rack finds each tool in the place that the step gives, whether to take it out or to use it. Each new tool goes in the lowest empty place, and the rack has that place. `job_tools` has each of the job's tools once, in the order that it lists them.
- A pinned tool is never taken out, and is in its first place after every step.
- `final_rack` is the rack that the steps leave, with the same pins. The next call won't refuse it as impossible, given the same number of places.
- `order()` is the order of the steps.

**The swaps**
- `swaps` is the number of tools that the steps take out, and no way of doing the jobs in that order has fewer.
- No way of doing the jobs in your order has fewer swaps than the plan. The plan only changes your order if that saves a swap.
- With an effort above 0, no way of doing the jobs in your order, with any or all of the repeats left out, has fewer swaps than the plan.
- No way of doing the jobs in any order has fewer swaps than `lower_bound`, which is between 0 and `swaps`.

**Wanted tools**
- The order, `swaps` and `lower_bound` are the same with a list of wanted tools as without it.
- A step only takes out a wanted tool if every unwanted one that stays is pinned, or is needed sooner.
- For the plan's order, ending with more of the wanted tools would take more swaps. The exception is a plan with no swaps, which loses no tool, but doesn't fill spare places with wanted ones.

**Refusals**
- A starting rack is refused just when it has one of the three faults, whatever the jobs are. The failure gives a fault that it really has, with the tool at fault.
- Otherwise the call fails just when some job doesn't fit: its tools, plus the pinned tools that it doesn't use, are more than the places. So jobs that could be done are never refused.
- That failure lists just the jobs that don't fit, once each and in your order. Its names and counts are right.

**The call**
- With an effort of 0 the jobs keep your order, and with any effort the call comes to an end.
- The call can't panic, unless it runs out of memory. No index is out of range, no sum overflows, and nothing recurses.

## Where the proofs stop
- **Memory.** A search keeps a bit for each job and tool. The call checks that there are no more than 2^60 of those, and that the number of swaps fits in an Int. It panics otherwise, but no machine could hold that much. It's proved that this can only happen if the number of jobs, times all the tools that they and the starting rack list, is over 2^60. That's the one call of `panic` that `stet add` reports.
- **One guard.** `stet add` reports a guard on a count. It's proved never to fail.
- **Time.** The call is proved to end, but not how soon.
- The proofs take the claims of Stet's own libraries as given, such as those on sorting and random numbers.

## What's only tested
Tests check these things on chosen or drawn inputs, and no proof covers them:
- The order is good, beyond being no worse than yours without its repeats, and the lower bound comes close to it. Short lists are compared with a model that tries every rack in every order.
- A step's new tools go in in the order that its job lists them, and `final_rack` lists its tools by place.
- When there are wanted tools, the one that goes is the one that the rule gives. That includes the order within each kind, and when the list only breaks ties.
- The wanted list's order, its duplicates, its pinned tools and its tools that never turn up change nothing.
- The same jobs, rack and options give the same plan.
- A larger effort gives the same counts about as soon, once an effort of 1 or the default meets the bound.
- A long list is planned quickly when there's no search.
- The failures' messages have the right wording.
