# Notes

## Open questions
None.

## Rules that must always hold
1. No model receives a message at or before a time that it has already been granted.
2. No message crosses a link sooner than its sender's lookahead and the link's delay allow. Such a send is refused, and never moved.
3. A promise never moves backward, and no accepted message breaks one. A link's promise is its sender's plus its delay.
4. A loop whose lookaheads and delays total zero is rejected, and no other loop is.
5. Every accepted message is delivered once and in order, or handed back when its receiver retires.
6. Nobody waits without cause: each wait names a neighbor whose link could still bring a message in time, and the models are never all stuck.
7. For a fixed set of models, what each is granted and delivered doesn't depend on which simulator runs faster. That leaves out a change of lookahead to 0 that races with another request, or with a retirement, in the same loop.
8. A program that uses the package can be released, whatever its payloads, even under `must terminate`.

## Other rules
- A grant carries every message up to and including its time, so it waits until every link into the model has promised a later one.
- A model can gain an input midway, by `connect`. That's refused while the new link could still bring something that undercuts the receiver's last grant or its promise.
- A send to a retired model is refused, and never dropped. What a model sent before it retired is still delivered.
- A message from before a model's `start` comes with its first grant.
- The speed that README.md gives for 10,000 models is enough.
- A request may change its model's lookahead. The new one counts as soon as the request is accepted, in the model's promise and in the totals of its loops.
- A shorter lookahead is accepted, and the model is held to what it had promised just before that request, until its time plus the new lookahead passes that.
- A request whose lookahead would leave a loop with a total of zero is refused as `:zero_lookahead_loop`, unless its model or its time is wrong too. That goes by the loop as it stands at that call.
- A model that's waiting for a grant can't send, or change its request. It can be retired.
- A model may ask for its current time again, and is granted it with no messages.
- A request for the next event always has a limit. With none, an idle model would promise never to send again, and could then never take a new input.
- A message goes to one receiver, so a newcomer gets nothing that was sent before it joined.
- A retired model's name can't be used again, and a small record of it is kept for the rest of the run.
- A model may be its own input, if it has some lookahead or that link has a delay.
- A call that's wrong in several ways is refused for a bad name first, then for two delays on one link, then for a loop, and last for a link that has promised too little.
- A send is refused first for an unknown or retired sender, then for such a receiver, then because the sender is waiting, then for a missing link, and last for its time.
- Every early send is refused as `:breaks_lookahead`, whether the cause is the lookahead, the link's delay or a promise that its sender is held to. The words blame none of them: "pump can't send to tank for 11, as that link's earliest time is 100".
- If a call would make several loops with a total of zero, the refusal names just one, which may not be the shortest. It names the models in the loop's order, and may begin at any of them.
- When grants tie for earliest, or links tie for the least promise, the model that was admitted first is chosen.
- A grant counts only once `next_grant` has returned it. Until then, a new input can make a ready model wait again.
