// Passes promises between models until none can promise more.
//
// A model that awaits its next event may be woken by any input, so its promise depends on theirs,
// which may depend on its own. Raising them in turn, as null messages do, would creep around a loop
// by one lookahead at a time. Instead, each promise that's affected starts as high as it could be,
// and is lowered to fit its inputs, as in a search for shortest paths. The work then doesn't depend
// on how far away the next event is.

import ./model_clock { Id, ModelClock }

// Updates the promises after one model's own time has moved on. Returns the models whose promises
// may have risen.
pub fn exchange_promises(clocks: [ModelClock], edit promises: List<Int>, moved: Id) -> List<Id> {
  raised = raise_dependents(clocks, edit promises, moved)
  for id in raised { lower_to_inputs(clocks, edit promises, id) }
  lower_listeners(clocks, edit promises, raised)
  raised
}

// Raises a model's promise, and each one that it was holding down, as if they had no inputs.
fn raise_dependents(clocks: [ModelClock], edit promises: List<Int>, moved: Id) -> List<Id> {
  var raised = List<Id>(), pending: List<Id> = [moved]
  while pending.pop() is some(id) {
    previous = promises[id]
    if previous >= clocks[id].own_promise() { continue }
    promises[id] = clocks[id].own_promise()
    raised.push(id)
    for listener in clocks[id].listeners {
      if promises[listener] == clocks[listener].promise_given(previous) { pending.push(listener) }
    }
  }

  raised
}

fn lower_to_inputs(clocks: [ModelClock], edit promises: List<Int>, id: Id) {
  if clocks[id].phase is not :awaiting_event { return }
  for input in clocks[id].inputs {
    promises[id] = min(promises[id], clocks[id].promise_given(promises[input]))
  }
}

// Passes these models' promises downstream. Taking the lowest first means that each goes only once.
fn lower_listeners(clocks: [ModelClock], edit promises: List<Int>, senders: [Id]) {
  var unsent = Heap<(Int, Id)>()
  for id in senders { unsent.push((promises[id], id), is_lower) }

  while unsent.pop(is_lower) is some((promise, id)) {
    if promise != promises[id] { continue }  // It has been lowered since, and queued again.
    for listener in clocks[id].listeners {
      limit = clocks[listener].promise_given(promise)
      if limit < promises[listener] {
        promises[listener] = limit
        unsent.push((limit, listener), is_lower)
      }
    }
  }
}

fn is_lower(a: (Int, Id), b: (Int, Id)) -> Bool { a.0 < b.0 }
