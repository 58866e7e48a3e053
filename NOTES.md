# Notes

## Open questions
- **May a message arrive at exactly a time that was granted?** The spec only rules out earlier ones. We rule out both: a grant of T waits until every input has promised a time after T, so it carries every message up to and including T. Otherwise what a model sees at T would depend on which simulator ran faster.
- **How does a model that's already running hear from one that's admitted later?** It couldn't have declared that input. We add `connect`, which is refused while the new input could still send something that undercuts the receiver's last grant or its promise.

## Rules that must always hold
1. No model receives a message at or before a time that it has already been granted.
2. A send that breaks the sender's lookahead is refused.
3. A promise never moves backward, and no accepted message breaks one.
4. A loop of models with zero total lookahead is rejected.
5. Every accepted message is delivered once and in order, or handed back when its receiver retires.
6. Nobody waits without cause: each wait names a neighbor that could still send in time, and the models are never all stuck.
7. What a model is granted and delivered doesn't depend on which simulator runs faster.
