// Decides whether a change to the models' clocks would make a loop whose total is zero. It picks
// out the models that such a loop could pass through, and leaves the search to loop_search.stet.

import ./loop_search { Wiring, feeds, find_loop, is_knot }
import ./model_clock { Id, ModelClock, links_agree }

// The two ways in which models that are already here can come to be in such a loop.
pub type Change = instant_link(InstantLink) | no_lookahead(Id)

// A link with no delay.
pub data InstantLink { from: Id, to: Id }

// None of the group has any lookahead, and each has an input in the group with no delay.
pub spec fn is_instant_knot(clocks: [ModelClock], group: [Id]) -> Bool {
  group.size > 0 and every id in group {
    id < clocks.size
      and clocks[id].lookahead == 0
      and any input in group { clocks[id].inputs.get(input) == 0 }
  }
}

pub spec fn have_no_instant_knot(clocks: [ModelClock]) -> Bool {
  every group: List<Id> { not is_instant_knot(clocks, group) }
}

// The group would be an instant knot after the change.
pub spec fn is_knot_after(clocks: [ModelClock], change: Change, group: [Id]) -> Bool {
  group.size > 0 and every id in group {
    any input in group { feeds_after(clocks, change, input, id) }
  }
}

// After the change, `to` would have no lookahead, and have `from` as an input with no delay.
pub spec fn feeds_after(clocks: [ModelClock], change: Change, from: Id, to: Id) -> Bool {
  to < clocks.size
    and (clocks[to].lookahead == 0 or (change is :no_lookahead(model) and model == to))
    and (clocks[to].inputs.get(from) == 0
      or (change is :instant_link(link) and link.from == from and link.to == to))
}

pub spec fn Change.is_among(self, count: Int) -> Bool {
  match self {
    :instant_link(link) => link.from < count and link.to < count
    :no_lookahead(model) => model < count
  }
}

// Finds a loop whose total would be zero after the change.
pub fn find_loop_after(clocks: [ModelClock], change: Change) -> List<Id>? {
  proved require change.is_among(clocks.size)
  proved require links_agree(clocks) and have_no_instant_knot(clocks)
  claim if result is some(ids) {
    ids.size > 0
      and (every id in ids { id < clocks.size })
      and (every i in 1..ids.size { feeds_after(clocks, change, ids[i - 1], ids[i]) })
      and feeds_after(clocks, change, ids[ids.size - 1], ids[0])
  } else {
    every group: List<Id> { not is_knot_after(clocks, change, group) }
  }

  // A new loop can only pass through models that the changed one reaches with no delay.
  var wiring = wiring_downstream(clocks, try search_start(clocks, change))
  if change is :instant_link(link) { wiring[link.to].push(link.from) }
  prove every to, _ in wiring {
    every from, _ in wiring {
      feeds(wiring, from, to) == feeds_after(clocks, change, from, to)
    }
  }

  prove every group: List<Id> {
    if is_knot_after(clocks, change, group) { is_knot(wiring, group) }
  } by {
    // Any that it doesn't reach would have been a knot already.
    others = group.filter(id => not wiring.has(id))
    prove every id in others {
      any input in others { clocks[id].inputs.get(input) == 0 }
    } by {
      if group.first_where(input => feeds_after(clocks, change, input, id)) is some(input) {
        prove clocks[id].inputs.get(input) == 0 and clocks[input].listeners.get(id) == 0
      }
    }

    // But the clocks have no such knot.
    prove not is_instant_knot(clocks, others)

    // So there are no others.
    prove every id in group { wiring.has(id) }
  }

  find_loop(wiring)
}

// A model that every new loop would pass through. It's none if the change can't make one, so that
// a model that gives 0 with every request, say, doesn't pay for a search each time.
fn search_start(clocks: [ModelClock], change: Change) -> Id? {
  proved require change.is_among(clocks.size)

  match change {
    :instant_link(InstantLink { from, to }) => {
      has_lookahead = clocks[from].lookahead > 0 or clocks[to].lookahead > 0
      if has_lookahead { none } else { to }
    }
    :no_lookahead(model) => if clocks[model].lookahead > 0 { model } else { none }
  }
}

fn wiring_downstream(clocks: [ModelClock], start: Id) -> Wiring {
  proved require links_agree(clocks) and start < clocks.size
  claim result.has(start) and is_instant_part(clocks, start, result)
  claim every id, _ in result {
    every listener, delay in clocks[id].listeners {
      delay > 0 or clocks[listener].lookahead > 0 or result.has(listener)
    }
  }

  var wiring = Wiring()
  reached = models_downstream(clocks, start)
  wiring.reserve(reached.size)
  for id in reached {
    invariant every done, inputs in wiring {
      every input in reached { inputs.has(input) == (clocks[done].inputs.get(input) == 0) }
    }

    invariant every other: Id {
      wiring.has(other) == (reached.has(other) and not _rest.has(other))
    }

    wiring[id] = instant_senders(clocks[id], reached)
  }

  wiring
}

// A model's inputs with no delay, in its own order, though any outside the group may be left out.
// It goes through whichever is smaller, so that a short search doesn't pay for all of a hub's
// inputs.
fn instant_senders(clock: ModelClock, group: Set<Id>) -> List<Id> {
  claim every id in group { result.has(id) == (clock.inputs.get(id) == 0) }

  inputs = clock.inputs
  if inputs.size <= group.size {
    return inputs.filter_map((input, delay) => if delay == 0 { input } else { none })
  }

  // The order decides which of several loops is named, so it has to be the same as above.
  positions = group.filter_map(id => if inputs.get(id) == 0 { inputs.position(id) } else { none })
  positions.sorted().map(at => inputs.key_at(at))
}

// A model, and all those that it reaches through listeners with no lookahead and no delay.
fn models_downstream(clocks: [ModelClock], start: Id) -> Set<Id> {
  proved require links_agree(clocks) and start < clocks.size
  claim result.has(start) and every id in result { is_start_or_instant(clocks, start, id) }
  claim every id in result {
    every listener, delay in clocks[id].listeners {
      delay > 0 or clocks[listener].lookahead > 0 or result.has(listener)
    }
  }

  var reached = Set<Id>(), pending: List<Id> = [start]
  while pending.pop() is some(id) {
    invariant reached.has(start) or pending.has(start)
    invariant every done in reached { is_start_or_instant(clocks, start, done) }
    invariant every next in pending { is_start_or_instant(clocks, start, next) }
    invariant every done in reached {
      every next, delay in clocks[done].listeners {
        delay > 0 or clocks[next].lookahead > 0 or reached.has(next) or pending.has(next)
      }
    }

    // Each Id is added only once. RELEASING.md says why the bound isn't `clocks.size`.
    decreases (Size.largest() - reached.size, pending.size)

    if not reached.add(id) { continue }
    spec before = pending
    listeners = clocks[id].listeners
    for listener, delay in listeners {
      invariant every next in pending { is_start_or_instant(clocks, start, next) }
      invariant every next in before { pending.has(next) }
      invariant every next, its_delay in listeners {
        its_delay > 0 or clocks[next].lookahead > 0 or _rest.has(next) or pending.has(next)
      }

      if delay == 0 and clocks[listener].lookahead == 0 { pending.push(listener) }
    }
  }

  reached
}

spec fn is_start_or_instant(clocks: [ModelClock], start: Id, id: Id) -> Bool {
  id < clocks.size and (id == start or clocks[id].lookahead == 0)
}

// The wiring has some of those models, and just the links between them with no delay.
spec fn is_instant_part(clocks: [ModelClock], start: Id, wiring: Wiring) -> Bool {
  every id, inputs in wiring {
    is_start_or_instant(clocks, start, id)
      and every input, _ in wiring { inputs.has(input) == (clocks[id].inputs.get(input) == 0) }
  }
}
