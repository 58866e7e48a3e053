// Finds a loop among some models. The package `graph` has such a search, but it isn't proved.

import ./model_clock { Id, ModelClock, links_agree }

// The models to search, each with its inputs. An input that isn't one of the models is ignored.
pub type Wiring = Map<Id, List<Id>>

pub spec fn feeds(wiring: Wiring, sender: Id, receiver: Id) -> Bool {
  wiring.has(sender) and wiring.has(receiver) and wiring[receiver].has(sender)
}

// Each model feeds the next, and the last feeds the first.
pub spec fn is_loop(wiring: Wiring, ids: [Id]) -> Bool {
  ids.size > 0
    and (every i in 1..ids.size { feeds(wiring, ids[i - 1], ids[i]) })
    and feeds(wiring, ids[ids.size - 1], ids[0])
}

// Each model in the group is fed by one in the group. Every loop is a knot, in whatever order its
// models are listed, and that makes knots the easier of the two to rule out.
pub spec fn is_knot(wiring: Wiring, group: [Id]) -> Bool {
  group.size > 0 and every id in group {
    any input in group { feeds(wiring, input, id) }
  }
}

// None of the group has any lookahead, and each has an input in the group with no delay.
pub spec fn is_instant_knot(clocks: [ModelClock], group: [Id]) -> Bool {
  group.size > 0 and every id in group {
    id < clocks.size
      and clocks[id].lookahead == 0
      and any input in group { clocks[id].inputs.get(input) == 0 }
  }
}

pub spec fn have_no_instant_knot(clocks: [ModelClock]) -> Bool {
  every group: List<Id> { not is_instant_knot(clocks, group) }
}

// The same, once the sender is an input of the receiver with no delay.
pub spec fn is_knot_with_link(clocks: [ModelClock], sender: Id, receiver: Id, group: [Id]) -> Bool {
  group.size > 0 and every id in group {
    any input in group { feeds_with_link(clocks, sender, receiver, input, id) }
  }
}

pub spec fn feeds_with_link(
  clocks: [ModelClock],
  sender: Id,
  receiver: Id,
  from: Id,
  to: Id,
) -> Bool {
  to < clocks.size
    and clocks[to].lookahead == 0
    and (clocks[to].inputs.get(from) == 0 or (from == sender and to == receiver))
}

// The same, once one model has given up its lookahead.
pub spec fn is_knot_without_lookahead(clocks: [ModelClock], model: Id, group: [Id]) -> Bool {
  group.size > 0 and every id in group {
    any input in group { feeds_without_lookahead(clocks, model, input, id) }
  }
}

pub spec fn feeds_without_lookahead(clocks: [ModelClock], model: Id, from: Id, to: Id) -> Bool {
  to < clocks.size
    and (to == model or clocks[to].lookahead == 0)
    and clocks[to].inputs.get(from) == 0
}

pub fn find_loop(wiring: Wiring) -> List<Id>? {
  claim if result is some(ids) {
    is_loop(wiring, ids)
  } else {
    every group: List<Id> { not is_knot(wiring, group) }
  }

  var suspects = copy wiring, unvisited = Set.of(wiring.keys())
  for start, _ in wiring {
    invariant keeps_knots(wiring, suspects)
    invariant every id, _ in suspects { unvisited.has(id) and _rest.has(id) }

    if not suspects.has(start) { continue }
    if walk_upstream(proof_only(wiring), edit suspects, edit unvisited, start) is some(ids) {
      return ids
    }
  }

  none
}

// Finds a loop with a total of zero that a new link with no delay would close.
pub fn find_loop_through(clocks: [ModelClock], sender: Id, receiver: Id) -> List<Id>? {
  proved require sender < clocks.size and receiver < clocks.size
  proved require links_agree(clocks) and have_no_instant_knot(clocks)
  claim if result is some(ids) {
    ids.size > 0
      and (every id in ids { id < clocks.size })
      and (every i in 1..ids.size {
        feeds_with_link(clocks, sender, receiver, ids[i - 1], ids[i])
      })
      and feeds_with_link(clocks, sender, receiver, ids[ids.size - 1], ids[0])
  } else {
    every group: List<Id> { not is_knot_with_link(clocks, sender, receiver, group) }
  }

  if clocks[sender].lookahead > 0 or clocks[receiver].lookahead > 0 { return none }

  // A new loop can only pass through models that the receiver reaches with no delay.
  var wiring = wiring_downstream(clocks, receiver)
  wiring[receiver].push(sender)
  prove every to, _ in wiring {
    every from, _ in wiring {
      feeds(wiring, from, to) == feeds_with_link(clocks, sender, receiver, from, to)
    }
  }

  prove every group: List<Id> {
    if is_knot_with_link(clocks, sender, receiver, group) { is_knot(wiring, group) }
  } by {
    // Any others would have been a knot already.
    others = group.filter(id => not wiring.has(id))
    prove every id in others {
      any input in others { clocks[id].inputs.get(input) == 0 }
    } by {
      if group.first_where(input => feeds_with_link(clocks, sender, receiver, input, id))
          is some(input) {
        prove clocks[id].inputs.get(input) == 0 and clocks[input].listeners.get(id) == 0
      }
    }

    prove not is_instant_knot(clocks, others)

    // So there are no others.
    prove every id in group { wiring.has(id) }
  }

  find_loop(wiring)
}

// Finds a loop whose total would be zero if this model gave up its lookahead.
pub fn find_loop_without_lookahead(clocks: [ModelClock], model: Id) -> List<Id>? {
  proved require model < clocks.size and links_agree(clocks) and have_no_instant_knot(clocks)
  claim if result is some(ids) {
    ids.size > 0
      and (every id in ids { id < clocks.size })
      and (every i in 1..ids.size { feeds_without_lookahead(clocks, model, ids[i - 1], ids[i]) })
      and feeds_without_lookahead(clocks, model, ids[ids.size - 1], ids[0])
  } else {
    every group: List<Id> { not is_knot_without_lookahead(clocks, model, group) }
  }

  // A model that gives 0 with every request shouldn't pay for a search each time.
  if clocks[model].lookahead == 0 { return none }

  wiring = wiring_downstream(clocks, model)
  prove every to, _ in wiring {
    every from, _ in wiring {
      feeds(wiring, from, to) == feeds_without_lookahead(clocks, model, from, to)
    }
  }

  prove every group: List<Id> {
    if is_knot_without_lookahead(clocks, model, group) { is_knot(wiring, group) }
  } by {
    // Any that the model doesn't reach would have been a knot already.
    others = group.filter(id => not wiring.has(id))
    prove every id in others {
      any input in others { clocks[id].inputs.get(input) == 0 }
    } by {
      if group.first_where(input => feeds_without_lookahead(clocks, model, input, id))
          is some(input) {
        prove clocks[id].inputs.get(input) == 0 and clocks[input].listeners.get(id) == 0
      }
    }

    // So there are no others.
    prove not is_instant_knot(clocks, others)
  }

  find_loop(wiring)
}

fn wiring_downstream(clocks: [ModelClock], start: Id) -> Wiring {
  proved require links_agree(clocks) and start < clocks.size
  claim result.has(start) and is_instant_part(clocks, start, result)
  claim every id, _ in result {
    every listener, delay in clocks[id].listeners {
      delay > 0 or clocks[listener].lookahead > 0 or result.has(listener)
    }
  }

  var wiring = Wiring()
  reached = models_downstream(clocks, start)
  wiring.reserve(reached.size)
  for id in reached {
    invariant every done, inputs in wiring {
      every input in reached { inputs.has(input) == (clocks[done].inputs.get(input) == 0) }
    }

    invariant every other: Id {
      wiring.has(other) == (reached.has(other) and not _rest.has(other))
    }

    wiring[id] = instant_inputs(clocks[id], reached)
  }

  wiring
}

// A model's inputs with no delay, in its own order, though any outside the group may be left out.
// It goes through whichever is smaller, so that a short search doesn't pay for all of a hub's
// inputs.
fn instant_inputs(clock: ModelClock, group: Set<Id>) -> List<Id> {
  claim every id in group { result.has(id) == (clock.inputs.get(id) == 0) }

  inputs = clock.inputs
  if inputs.size <= group.size {
    return inputs.filter_map((input, delay) => if delay == 0 { input } else { none })
  }

  positions = group.filter_map(id => if inputs.get(id) == 0 { inputs.position(id) } else { none })
  positions.sorted().map(at => inputs.key_at(at))
}

// A model, and all those that it reaches through listeners with no lookahead and no delay.
fn models_downstream(clocks: [ModelClock], start: Id) -> Set<Id> {
  proved require links_agree(clocks) and start < clocks.size
  claim result.has(start) and every id in result { is_start_or_instant(clocks, start, id) }
  claim every id in result {
    every listener, delay in clocks[id].listeners {
      delay > 0 or clocks[listener].lookahead > 0 or result.has(listener)
    }
  }

  var reached = Set<Id>(), pending: List<Id> = [start]
  while pending.pop() is some(id) {
    invariant reached.has(start) or pending.has(start)
    invariant every done in reached { is_start_or_instant(clocks, start, done) }
    invariant every next in pending { is_start_or_instant(clocks, start, next) }
    invariant every done in reached {
      every next, delay in clocks[done].listeners {
        delay > 0 or clocks[next].lookahead > 0 or reached.has(next) or pending.has(next)
      }
    }

    // Each Id is added only once. This bound needs no claims, so a user's release can prove it too.
    decreases (Size.largest() - reached.size, pending.size)

    if not reached.add(id) { continue }
    spec before = pending
    listeners = clocks[id].listeners
    for listener, delay in listeners {
      invariant every next in pending { is_start_or_instant(clocks, start, next) }
      invariant every next in before { pending.has(next) }
      invariant every next, its_delay in listeners {
        its_delay > 0 or clocks[next].lookahead > 0 or _rest.has(next) or pending.has(next)
      }

      if delay == 0 and clocks[listener].lookahead == 0 { pending.push(listener) }
    }
  }

  reached
}

spec fn is_start_or_instant(clocks: [ModelClock], start: Id, id: Id) -> Bool {
  id < clocks.size and (id == start or clocks[id].lookahead == 0)
}

// The wiring has some of those models, and just the links between them with no delay.
spec fn is_instant_part(clocks: [ModelClock], start: Id, wiring: Wiring) -> Bool {
  every id, inputs in wiring {
    is_start_or_instant(clocks, start, id)
      and every input, _ in wiring { inputs.has(input) == (clocks[id].inputs.get(input) == 0) }
  }
}

// Follows inputs depth first, until it meets its own path. On the way it strikes out each model
// whose inputs have all been struck out, since that one can't be in a loop.
fn walk_upstream(
  wiring: ProofOnly<Wiring>,
  edit suspects: Wiring,
  edit unvisited: Set<Id>,
  start: Id,
) -> List<Id>? {
  proved require keeps_knots(wiring, suspects) and suspects.has(start)
  proved require every id, _ in suspects { unvisited.has(id) }
  claim if result is some(ids) {
    is_loop(wiring, ids)
  } else {
    keeps_knots(wiring, suspects)
      and every id, _ in suspects { id != start and unvisited.has(id) and (old suspects).has(id) }
  }

  var path: List<Id> = [start]
  unvisited.swap_remove(start)
  while path.last() is some(id) {
    invariant keeps_knots(wiring, suspects) and not unvisited.has(start)
    invariant every other, _ in suspects {
      (old suspects).has(other) and (unvisited.has(other) or path.has(other))
    }

    invariant every j, other in path {
      suspects.has(other) and not unvisited.has(other) and every i in 0..j { path[i] != other }
    }

    invariant every i in 1..path.size { feeds(wiring, path[i], path[i - 1]) }
    decreases (
      unvisited.size,
      path.size,
      if path.last() is some(last) { suspects[last].size } else { 0 },
    )

    input = suspects[id].last() else {
      _ = suspects.swap_remove(id)
      _ = path.pop()
      continue
    }

    if not suspects.has(input) {
      _ = suspects[id].pop()
    } else if unvisited.swap_remove(input) {
      path.push(input)
    } else {
      at = path.find(input) else never  // A suspect that has been visited is on the path.
      return [input] + path[at + 1..].reversed()
    }
  }

  none
}

// The suspects are part of the wiring. They have every link between two of them, and every model
// that's in a knot.
spec fn keeps_knots(wiring: Wiring, suspects: Wiring) -> Bool {
  (every id, inputs in suspects {
    wiring.has(id)
      and (every input in inputs { wiring[id].has(input) })
      and every input in wiring[id] { inputs.has(input) or not suspects.has(input) }
  })
    and every group: List<Id> {
      if is_knot(wiring, group) {
        every id in group { suspects.has(id) }
      }
    }
}
