// Finds a loop in a plain graph of models, and knows nothing of their clocks. The package `graph`
// has such a search, but it isn't proved.

import ./model_clock { Id }

// The models to search, each with its inputs. An input that isn't one of the models is ignored.
pub type Wiring = Map<Id, List<Id>>

pub spec fn feeds(wiring: Wiring, sender: Id, receiver: Id) -> Bool {
  wiring.has(sender) and wiring.has(receiver) and wiring[receiver].has(sender)
}

// Each model feeds the next, and the last feeds the first.
pub spec fn is_loop(wiring: Wiring, ids: [Id]) -> Bool {
  ids.size > 0
    and (every i in 1..ids.size { feeds(wiring, ids[i - 1], ids[i]) })
    and feeds(wiring, ids[ids.size - 1], ids[0])
}

// Each model in the group is fed by one in the group. Every loop is a knot, in whatever order its
// models are listed, and that makes knots the easier of the two to rule out.
pub spec fn is_knot(wiring: Wiring, group: [Id]) -> Bool {
  group.size > 0 and every id in group {
    any input in group { feeds(wiring, input, id) }
  }
}

pub fn find_loop(wiring: Wiring) -> List<Id>? {
  claim if result is some(ids) {
    is_loop(wiring, ids)
  } else {
    every group: List<Id> { not is_knot(wiring, group) }
  }

  var suspects = copy wiring, unvisited = Set.of(wiring.keys())
  for start, _ in wiring {
    invariant keeps_knots(wiring, suspects)
    invariant every id, _ in suspects { unvisited.has(id) and _rest.has(id) }

    if not suspects.has(start) { continue }
    if walk_upstream(proof_only(wiring), edit suspects, edit unvisited, start) is some(ids) {
      return ids
    }
  }

  none
}

// Follows inputs depth first, until it meets its own path. On the way it strikes out each model
// whose inputs have all been struck out, since that one can't be in a loop.
fn walk_upstream(
  wiring: ProofOnly<Wiring>,
  edit suspects: Wiring,
  edit unvisited: Set<Id>,
  start: Id,
) -> List<Id>? {
  proved require keeps_knots(wiring, suspects) and suspects.has(start)
  proved require every id, _ in suspects { unvisited.has(id) }
  claim if result is some(ids) {
    is_loop(wiring, ids)
  } else {
    keeps_knots(wiring, suspects)
      and every id, _ in suspects { id != start and unvisited.has(id) and (old suspects).has(id) }
  }

  var path: List<Id> = [start]
  unvisited.swap_remove(start)
  while path.last() is some(id) {
    invariant keeps_knots(wiring, suspects) and not unvisited.has(start)
    invariant every other, _ in suspects {
      (old suspects).has(other) and (unvisited.has(other) or path.has(other))
    }

    invariant every j, other in path {
      suspects.has(other) and not unvisited.has(other) and every i in 0..j { path[i] != other }
    }

    invariant every i in 1..path.size { feeds(wiring, path[i], path[i - 1]) }
    decreases (
      unvisited.size,
      path.size,
      if path.last() is some(last) { suspects[last].size } else { 0 },
    )

    input = suspects[id].last() else {
      _ = suspects.swap_remove(id)
      _ = path.pop()
      continue
    }

    if not suspects.has(input) {
      _ = suspects[id].pop()
    } else if unvisited.swap_remove(input) {
      path.push(input)
    } else {
      at = path.find(input) else never  // A suspect that has been visited is on the path.
      return [input] + path[at + 1..].reversed()
    }
  }

  none
}

// The suspects are part of the wiring. They have every link between two of them, and every model
// that's in a knot.
spec fn keeps_knots(wiring: Wiring, suspects: Wiring) -> Bool {
  (every id, inputs in suspects {
    wiring.has(id)
      and (every input in inputs { wiring[id].has(input) })
      and every input in wiring[id] { inputs.has(input) or not suspects.has(input) }
  })
    and every group: List<Id> {
      if is_knot(wiring, group) {
        every id in group { suspects.has(id) }
      }
    }
}
