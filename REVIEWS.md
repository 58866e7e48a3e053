# Reviews

## 2027-01-08, at d633fff

**No bug was found.**

### What was tried
All of it was done from a separate project that imports the package, or in a scratch clone.
- 60,000 random runs, with 3.4 million grants, agreed with a plain coordinator written for this review on every grant, delivery, promise and wait. They mixed changing lookaheads with delays, loops, `admit`, `connect` and `retire`, and had many zeros and ties, numbers up to `max_time`, and empty, blank and non-ASCII names.
- Two million messages for one time, from two senders, arrived in order, in under 2 s. Sends for the least and the greatest Int were refused. A lookahead of -1 or 2^62 in a request panics, as README.md says, whether it's an Int or an `Int?`.
- Rings, stars, grids, chains and buses of 10,000 models, and 300 models that all feed each other, were timed with fixed and changing lookaheads. The slowest grants averaged 0.7 ms in a star whose hub has no lookahead, and 1.2 ms among the 300.
- The examples for a slow link and a changing lookahead print what README.md shows.

### For the owner to decide
Each of these was seen, and could hurt a user. None breaks a written rule.
1. **A lookahead that fails its check can be ignored without warning.** README.md says to check one with `Lookahead.of`, which returns none for a bad number, and a request takes none as "no change". So with pump (5), `request_step("pump", 10, lookahead: Lookahead.of(-1))` builds and is accepted, and pump keeps 5.
2. **A shorter lookahead is accepted before it can be used** (the first question in NOTES.md). pump (100) steps from 0 to 10 with lookahead 1. `lookahead` then returns 1, but a send for 11 is refused "as its lookahead reaches to 100". That's safe, but the simulator has taken its step by then, and the words blame the lookahead and not the earlier promise.
3. **Speed can decide whether a change to 0 is refused** (the second question in NOTES.md). If a (1) and b (1) feed each other and both ask for 0, the later one is refused. One change is enough if it races with a retirement: a (0) is running at 10 and b (5) at 9, in a loop. b's request for 0 is accepted if a has retired, and refused if a is just about to.
4. **Changing to 0 is slow for the inputs of a large hub with no lookahead,** even if the hub feeds nobody. One such request from each input took 0.6 s in all for 10,000 of them, 2 s for 20,000 and 9 s for 40,000. README.md warns only of a model that reaches many others.
5. **Large runs that await events are somewhat slower than before lookaheads could change.** In examples/benchmark.stet with 1,000 and 10,000 models, the medians of three noisy runs were 0 to 38% above those at 69da346, and typically about 15%. The ticket asks for "about as fast".
6. **An idle model whose last input retires can't usefully get another.** It awaits an event until `max_time`, and once that input has gone, `connect` needs a promise of 2^62 - 1. README.md says to connect first.
7. **A model that keeps asking for its own time starves the rest,** when grants are run one at a time. One at 0 that asked `until: 0` got all of 1,000 grants, while an unlinked model was ready for 1. README.md says so.
8. **A model can get a message from before its `start`.** One that starts at 50 got a message for 1 with its first grant. NOTES.md says so, and README.md doesn't.

## 2027-01-08, a second review, at 4e75e73

**Three bugs were found.** The worst is first.

### 1. A program that imports the package can't be released
- **Input:** Make a project with `stet new DIR tool`, and remove its sample code and tests. Add the package with `stet add PATH_TO_THIS_FOLDER sim/timegrant`, save README.md's first example as src/main.stet, and run `stet release`.
- **Right answer:** It writes out/main. SPEC.md asks for a package that other programs import, and a release is how a Stet program is shipped.
- **What it did:** "FAILED: 9 errors. Nothing was built." They say "This index may be out of range, and `must only panic explicitly` covers it. This is in package `sim/timegrant`. Its author needs to fix it." They're at core/admission.stet:119, and timegrant.stet:262, 325, 326 (twice), 377, 428, 555 and 581.

README.md's other two examples fail likewise, as do Int, F64 and unique payloads. It doesn't help to pass `--thorough`, or to run `stet prove deps` first. That program's `stet build`, `stet run` and `stet prove` pass, and so does `stet release` in the package's own folder. The same steps give a working release with the package at 77ed14c, and fail with the next commit, 4f8ece7.

If the program says `must terminate`, its release also rejects the loops at core/exchange.stet:61 and 163, and core/loops.stet:195, though README.md lists "Every call ends" as proved.

### 2. Fixed steps take minutes, where a second would do, when many models feed several others
- **Input:** There are 9,900 sources with no inputs, and then 100 collectors that each have all the sources as `inputs`. Every lookahead is 10. As in README.md's loop, take one grant, call `request_step(grant.model, grant.time + 10)`, and repeat for 300,000 grants, which is 30 steps each. Nothing is sent.
- **Right answer:** A few seconds at most. README.md gives "up to 4 µs" a grant for 10,000 models with fixed steps, which is the speed that NOTES.md accepts. The same grants come in the same order in **0.9 s** if the caller collects each step's 10,000 grants before it makes their requests.
- **What it did:** It took **216 s**, or 720 µs a grant. Of 10,000 models, 10 collectors took 46 µs a grant, and one took 4 µs.

README.md does warn that a request may look at every input of the models that it feeds, but its worst figure for that is 38 µs, with 40,000 models. A smaller network is slow too: 1,000 models that all feed each other took 70 to 86 s for 150 fixed steps.

### 3. A waiting model's send to a bad name is refused for the wrong reason (minor)
- **Input:** pump (1) takes its first grant and asks to step to 10. Then call `send("pump", "nobody", 20, 1)`, where no model is named nobody.
- **Right answer:** `:unknown_model("nobody")`. NOTES.md says that a call that's wrong in several ways "is refused for a bad name first".
- **What it did:** It refused with "pump is still waiting for a grant". It does the same if the receiver has retired.

### What else was tried
All of it was done from separate projects that added the package, or in a scratch clone, and none of it showed a fault.
- Eleven types of payload were delivered and handed back intact and in order. They included NaN, optionals, trees, Maps, 32 KB arrays, another Coordinator, and unique values, whose cleanups each ran once.
- In 3,000 random networks of up to nine models, each model ran as its own task at its own speed, through a shared port. All ended in the same states as a simulation with one global clock and no promises.
- A Coordinator that was copied with mail on its way ran on independently of the original.
- A million models joined a running loop, exchanged a message each way, and retired, in 1.6 s with nothing lost. A loop of a million with no lookahead was refused in 0.6 s, and a waiting chain of 40,000 was set up and retired in 18 ms.
- `admit` and `connect` gave their reasons in NOTES.md's order, in three calls that were wrong in several ways.

### For the owner to decide
- **Connecting newcomers to one hub is quadratic if neither has any lookahead,** even if the hub feeds nobody. It took 0.1 s for 10,000 and 1.9 s for 40,000, against 7 ms if the newcomers have a lookahead of 1. It's like point 4 of the first review, but by `connect`.
