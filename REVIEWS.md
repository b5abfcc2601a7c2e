# Reviews

## 2027-01-08, after the list of wanted tools
One minor bug. No plan was unworkable, and no count, bound or refusal was wrong.

### Bug: a wanted tool goes while an unwanted one stays, though sparing it would cost nothing
**Input.** Three places hold white, red, green, and all three are wanted. The effort is 0. A needs blue and white, B red and blue, C green, and D blue.

**What the program did.** For A, blue replaces green. For C, green replaces red, which is wanted, while blue stays, which isn't wanted and which C doesn't need. That's 2 swaps, and 2 wanted tools are left.

**The right answer.** For A, blue replaces red. For B, red replaces white. That's also 2 swaps with 2 wanted tools left, and no wanted tool goes while an unwanted one could. TICKET.md asks for that, and here it doesn't clash with rule 4. README.md says that an unwanted tool goes first "when always doing so costs nothing".

**How much it matters.** Little, since the swaps and the number of wanted tools left are the same. It came up in 16 of 234,000 small random plans, some with a search. NOTES.md's narrower rule, that the tool needed last goes first within each kind, does allow the program's answer. So the two files disagree.

### For the owner to decide
- **On days like the ticket's, unwanted tools seldom go first throughout.** This bears on the open question in NOTES.md. With 6 designs of 3 to 8 threads, 15 needles and tomorrow's threads wanted, 95% of 7,200 days had a step that took out a wanted thread and left in an unwanted one that its job didn't need. The list still helped: the average fell from 10.6 swaps to 9.2 with 30 threads, and from 14.7 to 12.6 with 40.
- **A wanted tool can be lost that another order would keep for free.** Two places hold white and red, and blue is wanted. A needs blue and white, and B green and white. The rack ends without blue, but with it if B is listed first, and both take 2 swaps. The ticket does say that the list plays no part in the order.
- **A small effort doesn't make a long list quick.** With an effort of 1, 50,000 jobs with 1,000 tools took 19 s, and 10,000 jobs with nearly 30,000 tools took 12 s. With 0, each took under a second. README.md warns of this.

### What was tried
All of it went through a caller that isn't committed.
- 240,000 random days with starting racks, pins, wanted lists and four efforts. Each refusal was checked, and each plan was followed place by place. Its swaps and the wanted tools left were compared with a model that tries every choice, and up to four jobs, its bound with every order. Reversing or repeating the lists changed nothing.
- 10,000 calls with no list gave the same answers as the build from before the ticket.
- Shuffled chains and families of jobs with a known best order. Up to 100 jobs it was always found, and up to 1,000 the plan was within 5% of it. For a dozen jobs, the bound closed in 146 of 150 runs.
- No places, 2^56 places, the largest effort, the extreme seeds, a rack of pins alone, each impossible rack, and names that are empty, blank or not ASCII.
- Times for up to 100,000 jobs and 5,000 places, with and without a list, were about what README.md gives, or better.
