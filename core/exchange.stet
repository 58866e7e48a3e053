// Passes promises between models until none can promise more.
//
// A model that awaits its next event may be woken by any input, so its promise depends on theirs,
// which may depend on its own. Raising them in turn, as null messages do, would creep around a loop
// by one lookahead or delay at a time. Instead, each promise that's affected starts as high as it
// could be, and is lowered to fit its inputs, as in a search for shortest paths. The work then
// doesn't depend on how far away the next event is.
//
// The two steps with a `while` loop have `is_valid_call` in place of a `proved require`, which
// would stop a user's release. Read RELEASING.md before you change them.

import ./model_clock { Id, ModelClock, links_agree }
import ./ticks { end_of_time }

// No model promises more than its own time and its inputs' promises allow.
pub spec fn are_justified(clocks: [ModelClock], promises: [Int]) -> Bool {
  promises.size == clocks.size
    and links_agree(clocks)
    and (every id in 0..clocks.size { 0 <= promises[id] <= clocks[id].own_promise() })
    and every id in 0..clocks.size {
      every input, delay in clocks[id].inputs {
        promises[id] <= clocks[id].promise_given(promises[input], delay)
      }
    }
}

// A model promises all that it can: only its own time or an input's promise holds it down.
pub spec fn is_tight(clocks: [ModelClock], promises: [Int], id: Int) -> Bool {
  promises[id] >= clocks[id].own_promise() or any input, delay in clocks[id].inputs {
    promises[id] >= clocks[id].promise_given(promises[input], delay)
  }
}

pub spec fn are_tight(clocks: [ModelClock], promises: [Int]) -> Bool {
  every id in 0..clocks.size { is_tight(clocks, promises, id) }
}

// Updates the promises after one model's own time has moved on. Returns the models whose promises
// may have risen.
pub fn exchange_promises(clocks: [ModelClock], edit promises: List<Int>, moved: Id) -> List<Id> {
  proved require are_justified(clocks, promises) and moved < clocks.size
  proved require every id in 0..clocks.size { id == moved or is_tight(clocks, promises, id) }
  claim are_justified(clocks, promises) and are_tight(clocks, promises)
  claim every id in 0..clocks.size { promises[id] >= (old promises)[id] }
  claim every id in 0..clocks.size { promises[id] == (old promises)[id] or result.has(id) }
  claim every id in result { id < clocks.size }

  // This proves the indexes in the two steps that have `is_valid_call`.
  claim never panics

  spec before = promises
  raised = raise_dependents(clocks, edit promises, moved)
  lower_to_inputs(clocks, edit promises, raised, proof_only(before))
  lower_listeners(clocks, edit promises, raised, proof_only(before))
  raised
}

// Raises a model's promise, and each one that it was holding down, as if they had no inputs.
fn raise_dependents(clocks: [ModelClock], edit promises: List<Int>, moved: Id) -> List<Id> {
  spec is_valid_call = are_justified(clocks, old promises)
    and moved < clocks.size
    and every id in 0..clocks.size { id == moved or is_tight(clocks, old promises, id) }
  claim if is_valid_call {
    are_in_bounds(clocks, old promises, promises)
      and are_tight(clocks, promises)
      and (every id in 0..clocks.size { promises[id] == (old promises)[id] or result.has(id) })
      and every id in result { id < clocks.size }
  }

  var raised = List<Id>(), pending: List<Id> = [moved]
  while pending.pop() is some(id) {
    invariant if is_valid_call {
      are_in_bounds(clocks, old promises, promises)
        and (every other in pending { other < clocks.size })
        and (every other in raised { other < clocks.size })
        and (every other in 0..clocks.size {
          promises[other] == (old promises)[other]
            or (raised.has(other) and promises[other] == clocks[other].own_promise())
        })
        and every other in 0..clocks.size {
          is_tight(clocks, promises, other) or pending.has(other)
        }
    }

    decreases (room_to_rise(promises), pending.size)

    previous = promises[id]
    if previous >= clocks[id].own_promise() { continue }
    promises[id] = clocks[id].own_promise()
    raised.push(id)
    listeners = clocks[id].listeners
    for listener, delay in listeners {
      invariant if is_valid_call {
        (every other in pending { other < clocks.size }) and every other in 0..clocks.size {
          is_tight(clocks, promises, other)
            or pending.has(other)
            or (_rest.has(other)
              and promises[other] == clocks[other].promise_given(previous, listeners[other]))
        }
      }

      // A listener that's still held at its floor would only be lowered again.
      if promises[listener] == clocks[listener].promise_given(previous, delay)
          and promises[listener] < clocks[listener].promise_given(promises[id], delay) {
        pending.push(listener)
      }
    }
  }

  raised
}

// Lowers the raised promises to fit their inputs. That settles every link from a model that wasn't
// raised.
fn lower_to_inputs(
  clocks: [ModelClock],
  edit promises: List<Int>,
  raised: [Id],
  before: ProofOnly<List<Int>>,
) {
  proved require are_justified(clocks, before) and are_in_bounds(clocks, before, promises)
  proved require every id in 0..clocks.size { promises[id] == before[id] or raised.has(id) }
  proved require are_tight(clocks, promises) and every id in raised { id < clocks.size }
  claim are_in_bounds(clocks, before, promises) and are_tight(clocks, promises)
  claim every id in 0..clocks.size { promises[id] == before[id] or raised.has(id) }
  claim every id in 0..clocks.size { raised.has(id) or is_heeded(clocks, promises, id) }

  for at, id in raised {
    invariant every other in 0..clocks.size {
      promises[other] == before[other] or raised.has(other)
    }

    invariant every done in raised[..at] {
      done < clocks.size and every input, delay in clocks[done].inputs {
        raised.has(input) or promises[done] <= clocks[done].promise_given(before[input], delay)
      }
    }

    promises[id] = min(promises[id], allowed_promise(clocks[id], promises))
  }
}

// The most that a model can promise, given all of its inputs' promises.
fn allowed_promise(clock: ModelClock, promises: [Int]) -> Int {
  proved require every input, _ in clock.inputs { input < promises.size }
  claim every input, delay in clock.inputs { result <= clock.promise_given(promises[input], delay) }
  claim result == clock.own_promise()
    or any input, delay in clock.inputs { result == clock.promise_given(promises[input], delay) }

  var allowed = clock.own_promise()
  if clock.phase is not :awaiting_event { return allowed }
  for input, delay in clock.inputs {
    allowed = min(allowed, clock.promise_given(promises[input], delay))
  }

  allowed
}

// Passes the raised promises downstream. Taking the lowest first means that each goes only once.
fn lower_listeners(
  clocks: [ModelClock],
  edit promises: List<Int>,
  raised: [Id],
  before: ProofOnly<List<Int>>,
) {
  spec is_valid_call = are_justified(clocks, before)
    and are_in_bounds(clocks, before, old promises)
    and are_tight(clocks, old promises)
    and (every id in raised { id < clocks.size })
    and every id in 0..clocks.size { raised.has(id) or is_heeded(clocks, old promises, id) }
  claim if is_valid_call {
    are_in_bounds(clocks, before, promises)
      and are_tight(clocks, promises)
      and (every id in 0..clocks.size { promises[id] <= (old promises)[id] })
      and every id in 0..clocks.size { is_heeded(clocks, promises, id) }
  }

  var unsent = Heap.of(raised.map(id => (promises[id], id)), is_lower)
  while unsent.pop(is_lower) is some((promise, sender)) {
    invariant if is_valid_call {
      are_in_bounds(clocks, before, promises)
        and are_tight(clocks, promises)
        and (every id in 0..clocks.size { promises[id] <= (old promises)[id] })
        and (every entry in unsent.items() { entry.1 < clocks.size })
        and every id in 0..clocks.size {
          is_heeded(clocks, promises, id) or unsent.items().has((promises[id], id))
        }
    }

    decreases (room_to_fall(promises), unsent.size)

    if promise != promises[sender] { continue }  // It has been lowered since, and queued again.
    spec room = room_to_fall(promises)
    spec queued = unsent.size
    listeners = clocks[sender].listeners
    for listener, delay in listeners {
      invariant room_to_fall(promises) < room
        or (room_to_fall(promises) == room and unsent.size == queued)
      invariant if is_valid_call {
        are_in_bounds(clocks, before, promises)
          and promises[sender] == promise
          and are_tight(clocks, promises)
          and (every id in 0..clocks.size { promises[id] <= (old promises)[id] })
          and (every entry in unsent.items() { entry.1 < clocks.size })
          and (every id in 0..clocks.size {
            id == sender
              or is_heeded(clocks, promises, id)
              or unsent.items().has((promises[id], id))
          })
          and every done, its_delay in listeners {
            _rest.has(done) or promises[done] <= clocks[done].promise_given(promise, its_delay)
          }
      }

      limit = clocks[listener].promise_given(promise, delay)
      if limit < promises[listener] {
        promises[listener] = limit
        unsent.push((limit, listener), is_lower)
      }
    }
  }
}

fn is_lower(a: (Int, Id), b: (Int, Id)) -> Bool { a.0 < b.0 }

// Each promise is at least what it was before, and at most what the model's own time allows.
spec fn are_in_bounds(clocks: [ModelClock], before: [Int], promises: [Int]) -> Bool {
  before.size == clocks.size
    and promises.size == clocks.size
    and every id in 0..clocks.size { before[id] <= promises[id] <= clocks[id].own_promise() }
}

// None of a sender's listeners promises more than the sender's promise allows.
spec fn is_heeded(clocks: [ModelClock], promises: [Int], sender: Int) -> Bool {
  every listener, delay in clocks[sender].listeners {
    promises[listener] <= clocks[listener].promise_given(promises[sender], delay)
  }
}

// These two show that the `while` loops end, even in a call that isn't valid. Raising any promise
// uses up some of the first, and lowering one uses up some of the second.
spec fn room_to_rise(promises: [Int]) -> Int {
  promises.sum(promise => max(end_of_time - promise, 0))
}

spec fn room_to_fall(promises: [Int]) -> Int { promises.sum(promise => promise - Int.min_value()) }
