# rack
Orders jobs that each need a set of tools in a rack of limited size, such as the threads on an embroidery machine, and plans which tools to swap so that changes are few.

Add it to your project with `stet add PATH/TO/THIS/FOLDER local/rack`, and then:

```stet
import local/rack { Job }

fn main() {
  jobs = [
    Job { name: "Rose", tools: ["red", "green"] },
    Job { name: "Whale", tools: ["blue", "white"] },
    Job { name: "Daisy", tools: ["white", "green"] },
  ]

  plan = rack.plan(jobs, 2)
  for step in plan.steps {
    Console.print("take out {step.unload}, put in {step.load}, do {jobs[step.job].name}")
  }

  Console.print("{plan.swaps} swaps, and no order has fewer than {plan.lower_bound}")
}
```
```text
take out [], put in ["red", "green"], do Rose
take out ["red"], put in ["white"], do Daisy
take out ["green"], put in ["blue"], do Whale
2 swaps, and no order has fewer than 2
```
demo/main.stet is a longer example.

## The call
`rack.plan(jobs, places, options)` plans for a rack that starts empty. A *swap* is taking one tool out to make room for another, so first filling the rack is free. Tools are the same if their names match exactly, and one that a job lists twice takes one place.

| In the plan | What it is |
|-|-|
| `steps` | One for each job, in order. Take out `unload`, put in `load`, and then do `jobs[step.job]`. |
| `order()` | Just the jobs' positions in your list, in the order to do them. |
| `swaps` | How many tools the steps take out. |
| `lower_bound` | No order has fewer swaps. If it equals `swaps`, this order is the best there is. |

If any jobs need more tools than fit, the call fails with `TooManyTools`, whose `jobs` has each one's position, name and tool count. It prints as `the rack holds 2 tools, but "Robin" needs 4`.

The options may be left out, or given as in `rack.Options { effort: 0 }`.

| Option | Default | What it does |
|-|-|-|
| `effort` | 200,000,000 | How much work to spend on the search. The default takes up to a second or two in an optimized build, besides the setup that's described below. With 0, the jobs stay in your order, and only the swaps are planned. |
| `seed` | 0 | The same jobs and options always give the same plan. Another seed may find a better one. |

## What to expect
With the default effort, a dozen jobs or so usually get a best order, and a lower bound that says so. If each needs dozens of tools, the bound may not close even for ten. Longer lists get a good order, by simulated annealing. Their lower bound can be far below the best order's swaps, so a gap doesn't mean that a better order exists. From about a hundred jobs, more effort finds fewer swaps.

There's no search if the effort is 0, or if your order loads no tool twice. The time then grows with the number of jobs times the places that they fill. With 20 places, 100,000 jobs took under 2 seconds, and with 5,000 places, 10,000 jobs took 7.

A search has some setup that the effort doesn't limit, and that grows with the square of the number of jobs, times the number of different tools. With 1,000 tools and 20 places, 10,000 jobs took 2 or 3 seconds in all, and 50,000 took 2 minutes. With nearly 30,000 tools, 10,000 jobs took 2 minutes too.

## What's proved
These hold for any jobs, rack and options. The claims are on `plan` and `Plan.order` in rack.stet, and their terms are in src/rules.stet.
- Every job is done exactly once and finds all its tools, and the rack never holds more than fit. No step takes out a tool that isn't there, or puts in one that is.
- A tool is only put in just before a job that needs it. Tools are only taken out to make room, so a step that takes any out leaves the rack full.
- `order()` is the order of the steps.
- `swaps` is the number of tools that the steps take out, and no way of doing the jobs in that order has fewer.
- No way of doing the jobs in your order has fewer swaps than the plan. The plan keeps your order unless it has fewer swaps than all of those ways.
- No way of doing the jobs in any order has fewer swaps than `lower_bound`, which is between 0 and `swaps`.
- The call fails just when some job needs more tools than fit, and so never when there is a way to do the jobs. The failure gives the rack's size, and lists each such job once, in your order, with its name and its number of different tools. It lists no others.
- With an effort of 0 the jobs keep your order, and with any effort the call comes to an end.
- The call can't panic, unless it runs out of memory. No index is out of range, no sum overflows, and nothing recurses.

## Where the proofs stop
- **Memory.** A search keeps a bit for each job and tool. The call checks that there are no more than 2^60 of those, and that the number of swaps fits in an Int. It panics otherwise, but no machine could hold that much. It's proved that this can only happen if the number of jobs, times all the tools that they list, is over 2^60. That's the one call of `panic` that `stet add` reports.
- **One guard.** `stet add` reports a guard on a count. It's proved never to fail.
- **Time.** The call is proved to end, but not how soon.
- The proofs take the claims of Stet's own libraries as given, such as those on sorting and random numbers.

## What's only tested
- How good the order is, beyond being no worse than yours, and how close the lower bound comes. Short lists are compared with a model that tries every rack in every order.
- That the same jobs and options give the same plan.
- That a long list is planned quickly when there's no search.
- The wording of the failure's message.
