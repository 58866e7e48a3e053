# Notes

## Open questions
- **May a message arrive at exactly a time that was granted?** The spec only rules out earlier ones. We rule out both: a grant of T waits until every input has promised a time after T, so it carries every message up to and including T. Otherwise what a model sees at T would depend on which simulator ran faster.
- **How does a model that's already running hear from one that's admitted later?** It couldn't have declared that input. We add `connect`, which is refused while the new input could still send something that undercuts the receiver's last grant or its promise.
- **Should a send to a model that has just retired be refused?** We refuse it. So with simulators in parallel, the same send is accepted in one run and refused in another, and a caller that doesn't catch `:retired` fails only now and then. The alternative is to accept the message and drop it, which would lose it silently.
- **May a model get a message from before its `start`?** It may: one that starts at 20 gets a message for 5 with its first grant, as it would at the end of a step. If a model can't handle that, the alternative is to refuse the send, and then senders would need to know each listener's start.
- **How large a network has to be fast?** The spec gives no size. README.md lists the costs that grow with it, which start to matter at about 10,000 models. A queue of promises for each model, and a loop search from both ends, would cut two of them, but add state and proofs.

## Rules that must always hold
1. No model receives a message at or before a time that it has already been granted.
2. A send that breaks the sender's lookahead is refused.
3. A promise never moves backward, and no accepted message breaks one.
4. A loop of models with zero total lookahead is rejected.
5. Every accepted message is delivered once and in order, or handed back when its receiver retires.
6. Nobody waits without cause: each wait names a neighbor that could still send in time, and the models are never all stuck.
7. For a fixed set of models, what each is granted and delivered doesn't depend on which simulator runs faster.

## Other rules
- A model that's waiting for a grant can't send, or change its request. It can be retired.
- A model may ask for its current time again, and is granted it with no messages.
- A request for the next event always has a limit. With none, an idle model would promise never to send again, and could then never take a new input.
- A message goes to one receiver, so a newcomer gets nothing that was sent before it joined.
- A send to a retired model is refused. What a model sent before it retired is still delivered.
- A retired model's name can't be used again, and a small record of it is kept for the rest of the run.
- A model may be its own input, if it has some lookahead. Naming or connecting an input twice is the same as doing so once.
- A loop with no lookahead is refused midway too, by `admit` and by `connect`. If a call would make several, the refusal names just one, which may not be the shortest.
- When grants tie for earliest, or inputs tie for the least promise, the model that was admitted first is chosen.
- A grant counts only once `next_grant` has returned it. Until then, a new input can make a ready model wait again.
