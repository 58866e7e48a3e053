# Keeping the package releasable

A user's `stet release` proves parts of this package again, and can use fewer of its claims than `stet prove` can here. So an edit can pass every proof in this folder, and still leave users unable to ship. These are the edits that are known to do that.

## Adding a `must` line about panics to the package's own files

Such a line binds every user's release too. Many of the package's indexes are safe only because of the Coordinator's claims, so that release fails with "This index may be out of range".

That's why `must only panic explicitly` is in proved.stet. Nothing imports that file, so the line binds only `stet prove` in this folder.

## Writing a `while` loop that ends only because of a `proved require`

A user's program may say `must terminate`. Its release then has to prove that each loop ends, and can't rely on the function's `proved require` for that. It fails with "Can't prove that this loop ends". A `for` loop always ends, so it needs none of this.

Give the loop a measure that falls for any input, even one that no caller would pass. If you can, choose one that needs none of the package's claims.
- `models_downstream`, in core/loops.stet, counts down from `Size.largest()`, and not from the number of models.
- `Readiness.take_earliest`, in core/readiness.stet, calls `pop_first` in the loop's own condition. A release can't see that the queue shrinks if a helper makes that call.

If the measure takes a real proof, the function can't have a `proved require` at all. That's so for `raise_dependents` and `lower_listeners` in core/exchange.stet, and it has three parts.
1. Each names what it needs as `is_valid_call`, and puts its claims and its other invariants under that condition. `lower_to_inputs`, the step between them, has only a `for` loop, and keeps an ordinary `proved require`.
2. Their measures, `room_to_rise` and `room_to_fall`, count to the ends of Int's range, and not to what the clocks allow.
3. With no requirement, their indexes can't be proved where they stand. Their caller, `exchange_promises`, has `claim never panics`, which proves them for its own calls. Without it, proved.stet fails.

## Checking an edit

`stet test --scripts` releases README.md's examples and tests/every_call.stet in new projects. After an edit to the package, that takes about two minutes. A release proves only the generic code that it reaches, so add any new call to tests/every_call.stet.
