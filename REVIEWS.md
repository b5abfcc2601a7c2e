# Reviews

## 2027-01-08, after the list of wanted tools
One minor bug. No plan was unworkable, and no count, bound or refusal was wrong.

### Bug: a wanted tool goes while an unwanted one stays, though sparing it would cost nothing
**Input.** Three places hold white, red, green, and all three are wanted. The effort is 0. A needs blue and white, B red and blue, C green, and D blue.

**What the program did.** For A, blue replaces green. For C, green replaces red, which is wanted, while blue stays, which isn't wanted and which C doesn't need. That's 2 swaps, and 2 wanted tools are left.

**The right answer.** For A, blue replaces red. For B, red replaces white. That's also 2 swaps with 2 wanted tools left, and no wanted tool goes while an unwanted one could. TICKET.md asks for that, and here it doesn't clash with rule 4. README.md says that an unwanted tool goes first "when always doing so costs nothing".

**How much it matters.** Little, since the swaps and the number of wanted tools left are the same. It came up in 16 of 234,000 small random plans, some with a search. NOTES.md's narrower rule, that the tool needed last goes first within each kind, does allow the program's answer. So the two files disagree.

### For the owner to decide
- **On days like the ticket's, unwanted tools seldom go first throughout.** This bears on the open question in NOTES.md. With 6 designs of 3 to 8 threads, 15 needles and tomorrow's threads wanted, 95% of 7,200 days had a step that took out a wanted thread and left in an unwanted one that its job didn't need. The list still helped: the average fell from 10.6 swaps to 9.2 with 30 threads, and from 14.7 to 12.6 with 40.
- **A wanted tool can be lost that another order would keep for free.** Two places hold white and red, and blue is wanted. A needs blue and white, and B green and white. The rack ends without blue, but with it if B is listed first, and both take 2 swaps. The ticket does say that the list plays no part in the order.
- **A small effort doesn't make a long list quick.** With an effort of 1, 50,000 jobs with 1,000 tools took 19 s, and 10,000 jobs with nearly 30,000 tools took 12 s. With 0, each took under a second. README.md warns of this.

### What was tried
All of it went through a caller that isn't committed.
- 240,000 random days with starting racks, pins, wanted lists and four efforts. Each refusal was checked, and each plan was followed place by place. Its swaps and the wanted tools left were compared with a model that tries every choice, and up to four jobs, its bound with every order. Reversing or repeating the lists changed nothing.
- 10,000 calls with no list gave the same answers as the build from before the ticket.
- Shuffled chains and families of jobs with a known best order. Up to 100 jobs it was always found, and up to 1,000 the plan was within 5% of it. For a dozen jobs, the bound closed in 146 of 150 runs.
- No places, 2^56 places, the largest effort, the extreme seeds, a rack of pins alone, each impossible rack, and names that are empty, blank or not ASCII.
- Times for up to 100,000 jobs and 5,000 places, with and without a list, were about what README.md gives, or better.

## 2027-01-08, a second look, at the search and at use from other programs
No new bug. The code hasn't changed, so the one above is still open.

### For the owner to decide
SPEC.md doesn't promise a best order, and README.md leaves the order's quality to tests, so none of these counts as a bug. The counts and bounds that could be checked against a known best were right. `random_jobs` is the one in test/large.stet.
- **A large effort can take minutes over a list that an effort of 1 solves at once.** Take two places, and a job for each of the 28 pairs of 8 tools, listed as 0 and 1, 0 and 2, and so on. An effort of 1 gives 27 swaps and a bound of 27 in under a millisecond. An effort of 200,000,000,000 gives the same counts in 143 s, and the largest effort hadn't returned when it was stopped after 5 minutes. A day of 30 designs with 16 threads and 15 needles did likewise, in 152 s for its 1 swap. The caller did allow that much work, but one who sets a huge effort to mean "until it's the best" may never get an answer.
- **A list that's nearly in a good order can come back with a plain saving missed.** Plan `random_jobs(150, 30)` for 20 places, which gives 88 swaps. List the jobs in that plan's order, add a repeat of the first at the end, and plan again. The list comes back as it is, with 93 swaps, though doing the repeat beside its twin takes 88. With 3 to 8 of 40 threads and 15 needles, that happened to none of 40 lists of 30 jobs, 5 of 40 lists of 100, and 16 of 40 lists of 300.
- **From about a thousand jobs, more effort may buy nothing, or cost swaps.** README.md says that "from about a hundred jobs, more effort finds fewer swaps". With 20 places, `random_jobs(2000, 30)` gives 798 swaps with an effort of 1, and 797 with both the default and ten times that. `random_jobs(2000, 60)` gives 4,437 with the default, and 4,445 with twice that.
- **With the default effort, 1,000 small jobs can take twice the fewest swaps.** The review above found plans within 5%, on other shapes. Take ten sets of 15 threads, each sharing 10 with the one before, 100 designs of 3 to 6 threads from each set, and 15 needles. Set by set, that's 45 swaps, which is also the bound. Ten such lists, shuffled, were planned with 71 to 98 swaps, and with 45 to 55 at ten times the effort. A list of 200 such jobs got its best order.

### What was tried
All of it went through a project that isn't committed, which added the package by `stet add`.
- Lists of 50 to 4,000 jobs drawn from overlapping sets of tools, so that a good order was known.
- The same list at efforts from 0 to 2,000,000,000, and with each tool replaced by 3, 10 or 100 that always go together. At 8 and 12 jobs the swaps scaled exactly. At 100 they were up to 18% more.
- 200 lists of a dozen jobs, from racks with tools that no job needs, with pins, and with 10,000 of either. The bound closed every time.
- A year of days, each starting from the last one's rack, with a pin and tomorrow's tools wanted. Saving the rack as JSON and reading it back changed no plan.
- The same calls natively and in Wasm, in a development build and an optimized one, and in eight tasks and one by one. Each pair gave the same answers. A CPU limit stopped a long search on time.
- Times for racks that hold all but one of the tools, for 100,000 jobs with few tools, and for long wanted lists. They were within what README.md gives.
