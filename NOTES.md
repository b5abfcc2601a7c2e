# Notes

## Open questions about the spec
- **What counts as a swap?** The spec doesn't say. Here a swap is taking one tool out to make room for another. The rack starts empty, and putting a tool in a place that was never filled isn't a swap. To count every load instead, add the number of places or the number of different tools, whichever is less. The best order is the same either way.
- **Should `effort` limit the whole search?** The spec gives no sizes or times. Here any effort above 0 pays for a full setup, so a list of tens of thousands of jobs or tools can take minutes, whatever the effort (README.md has figures). The setup could stop when the effort is spent instead. That would bound the wait, but such lists get nearly all their saving from the setup, so they'd get worse orders unless the caller raised the effort.

## Rules that must always hold
1. Every job is done exactly once.
2. Every job finds all its tools in the rack.
3. The rack never holds more tools than it has places.
4. Nobody can do the jobs in the returned order with fewer swaps.
5. Nobody can do the jobs in any order with fewer swaps than the lower bound.
6. A job that needs more tools than fit is named and refused, and nothing else is refused.
7. The returned order never has more swaps than the listed one, and is the listed one unless it has fewer.
8. A tool is only loaded just before a job that needs it, and only unloaded to make room.
9. The call ends, and doesn't panic unless it runs out of memory.

## Other rules
- The last tools stay in the rack.
- Jobs are told apart by their position in the list, so two may share a name.
- An empty list, a job that needs no tools and a rack with no places are all accepted.
