# Notes

## Rules that must always hold
1. No model receives a message at or before a time that it has already been granted.
2. No message crosses a link sooner than its sender's lookahead and the link's delay allow. Such a send is refused, and never moved.
3. A promise never moves backward, and no accepted message breaks one. A link's promise is its sender's plus its delay.
4. A loop whose lookaheads and delays total zero is rejected, and no other loop is.
5. Every accepted message is delivered once and in order, even if its sender has retired, or is handed back when its receiver retires.
6. Nobody waits without cause: each wait names a neighbor whose link could still bring a message in time, and the models are never all stuck.
7. For a fixed set of models, what each is granted and delivered doesn't depend on which simulator runs faster. That leaves out a change of lookahead to 0 that races with another request, or with a retirement, in the same loop.
8. A program that uses the package can be released, whatever its payloads, even under `must terminate`.

## Other rules
- A call that's wrong in several ways is refused for the first of these that applies: a bad name, a sender or requester that's still waiting, a missing link or two delays on one, a bad time, a loop with a total of zero, and a new link that has promised too little.
- Every early send is refused as `:breaks_lookahead`, whether the cause is the lookahead, the link's delay or a promise that its sender is held to. The words blame none of them: "pump can't send to tank for 11, as that link's earliest time is 100".
- If a call would make several loops with a total of zero, the refusal names just one, which may not be the shortest. It names the models in the loop's order, and may begin at any of them.
- When links tie for the least promise, a wait names the input that was admitted first.
- A grant counts only once `next_grant` has returned it. Until then, a new input can make a ready model wait again.
- A model that's waiting for a grant can't change its request, but it can be retired.
- A model may be its own input, if it has some lookahead or that link has a delay.
- A message goes to one receiver, so a newcomer gets nothing that was sent before it joined.
- A retired model's name can't be used again.
- The speed that README.md gives for 10,000 models is enough.
