# Notes

## Open questions about the spec
None.

## Rules that must always hold
"Nobody" means nobody who starts from the same rack and leaves its pinned tools in.
1. Every job is done exactly once, and finds all its tools in the rack.
2. The rack never holds more tools than it has places.
3. A tool is only loaded just before a job that needs it, and only unloaded to make room.
4. Whoever follows the steps from the starting rack finds every tool in the place that the step gives, only fills empty places that exist, and ends with the rack that the plan gives.
5. A pinned tool never leaves its place.
6. Nobody can do the jobs in the returned order with fewer swaps.
7. A plan never has more swaps than the listed order, and keeps that order unless it has fewer. With any effort above 0, it has no more than the listed order has without its repeats. A job is a repeat if some one job that's listed before it needs all its tools.
8. Nobody can do the jobs in any order with fewer swaps than the lower bound.
9. A list of wanted tools never costs a swap, never changes the order of the jobs, and never gets a rack or a job refused.
10. A starting rack is refused, before any job is, if it has a tool in a place that doesn't exist, one tool in two places, or a pin on a tool that isn't in it. No other rack is refused.
11. A job is named and refused if its different tools, plus the pinned tools that it doesn't use, are more than the places. No other job is refused.
12. The call ends, and doesn't panic unless it runs out of memory.
13. Once an effort of 1, or the default, gives swaps that equal the bound, every larger effort gives the same counts about as soon, for the same jobs, rack and seed.

## Other rules
- `plan` only ever fails with `TooManyTools`, and its fields stay as they are, so that callers who catch it still build.
- A caller who takes a `Step` or a `Plan` apart by a pattern has to allow for new fields.
- A place below 0 is one that the rack doesn't have.
- A tool that's pinned twice counts once.
- Equal starting racks give the same plan, in whatever order their places were written.
- Jobs are told apart by their position in the list, so two may share a name.
- An empty list, a job that needs no tools and a rack with no places are all accepted.
