# Reviews

## 2027-01-08, at d633fff

**No bug was found.**

### What was tried
All of it was done from a separate project that imports the package, or in a scratch clone.
- 60,000 random runs, with 3.4 million grants, agreed with a plain coordinator written for this review on every grant, delivery, promise and wait. They mixed changing lookaheads with delays, loops, `admit`, `connect` and `retire`, and had many zeros and ties, numbers up to `max_time`, and empty, blank and non-ASCII names.
- Two million messages for one time, from two senders, arrived in order, in under 2 s. Sends for the least and the greatest Int were refused. A lookahead of -1 or 2^62 in a request panics, as README.md says, whether it's an Int or an `Int?`.
- Rings, stars, grids, chains and buses of 10,000 models, and 300 models that all feed each other, were timed with fixed and changing lookaheads. The slowest grants averaged 0.7 ms in a star whose hub has no lookahead, and 1.2 ms among the 300.
- The examples for a slow link and a changing lookahead print what README.md shows.

### For the owner to decide
Each of these was seen, and could hurt a user. None breaks a written rule.
1. **A lookahead that fails its check can be ignored without warning.** README.md says to check one with `Lookahead.of`, which returns none for a bad number, and a request takes none as "no change". So with pump (5), `request_step("pump", 10, lookahead: Lookahead.of(-1))` builds and is accepted, and pump keeps 5.
2. **A shorter lookahead is accepted before it can be used** (the first question in NOTES.md). pump (100) steps from 0 to 10 with lookahead 1. `lookahead` then returns 1, but a send for 11 is refused "as its lookahead reaches to 100". That's safe, but the simulator has taken its step by then, and the words blame the lookahead and not the earlier promise.
3. **Speed can decide whether a change to 0 is refused** (the second question in NOTES.md). If a (1) and b (1) feed each other and both ask for 0, the later one is refused. One change is enough if it races with a retirement: a (0) is running at 10 and b (5) at 9, in a loop. b's request for 0 is accepted if a has retired, and refused if a is just about to.
4. **Changing to 0 is slow for the inputs of a large hub with no lookahead,** even if the hub feeds nobody. One such request from each input took 0.6 s in all for 10,000 of them, 2 s for 20,000 and 9 s for 40,000. README.md warns only of a model that reaches many others.
5. **Large runs that await events are somewhat slower than before lookaheads could change.** In examples/benchmark.stet with 1,000 and 10,000 models, the medians of three noisy runs were 0 to 38% above those at 69da346, and typically about 15%. The ticket asks for "about as fast".
6. **An idle model whose last input retires can't usefully get another.** It awaits an event until `max_time`, and once that input has gone, `connect` needs a promise of 2^62 - 1. README.md says to connect first.
7. **A model that keeps asking for its own time starves the rest,** when grants are run one at a time. One at 0 that asked `until: 0` got all of 1,000 grants, while an unlinked model was ready for 1. README.md says so.
8. **A model can get a message from before its `start`.** One that starts at 50 got a message for 1 with its first grant. NOTES.md says so, and README.md doesn't.
