# Notes

## Open questions about the spec
None.

## Rules that must always hold
"Nobody" means nobody who starts from the same rack and leaves its pinned tools in.
1. Every job is done exactly once.
2. Every job finds all its tools in the rack.
3. The rack never holds more tools than it has places.
4. Nobody can do the jobs in the returned order with fewer swaps. So sparing a wanted tool never costs a swap.
5. Nobody can do the jobs in any order with fewer swaps than the lower bound.
6. A job is named and refused if its different tools, plus the pinned tools that it doesn't use, are more than the places. No other job is refused.
7. The returned order never has more swaps than the listed one, and is the listed one unless it has fewer.
8. A tool is only loaded just before a job that needs it, and only unloaded to make room.
9. The call ends, and doesn't panic unless it runs out of memory.
10. Whoever follows the steps from the starting rack finds every tool in the place that the step gives, only fills empty places that exist, and ends with the rack that the plan gives.
11. A pinned tool never leaves its place.
12. A starting rack is refused, before any job is, if it has a tool in a place that doesn't exist, one tool in two places, or a pin on a tool that isn't in it. No other rack is refused.
13. A list of wanted tools never gets a rack or a job refused, and never changes the order of the jobs.
14. With no wanted tools, the steps for any one order are just as they were before there was such a list.
15. With any effort above 0, a plan has no more swaps than the listed order has without its repeats. A job is a repeat if some one job that's listed before it needs all its tools.
16. Once an effort of 1, or the default, gives swaps that equal the bound, every larger effort gives the same counts about as soon, for the same jobs, rack and seed.

## Other rules
- A swap is one tool taken out to make room, even a starting tool. Filling an empty place is free.
- Unwanted tools are taken out before wanted ones, and within each kind, the one that's needed last goes first. If doing so all through the plan would cost a swap, or leave fewer wanted tools at the end, the whole plan keeps the tools that are needed soonest instead. The list then only decides between those that are next needed by the same job, or by none.
- The effort doesn't limit the search's setup. An effort above the default doesn't count the default's search either, which it runs first.
- A step takes its tools out first. The new ones then go in, in the order that the job lists them, each into the lowest empty place.
- `plan` only ever fails with `TooManyTools`, and its fields stay as they are, so that callers who catch it still build.
- A caller who takes a `Step` or a `Plan` apart by a pattern has to allow for new fields.
- A place below 0 is one that the rack doesn't have.
- A tool that's pinned twice counts once.
- Equal starting racks give the same plan, in whatever order their places were written.
- Jobs are told apart by their position in the list, so two may share a name.
- An empty list, a job that needs no tools and a rack with no places are all accepted.
