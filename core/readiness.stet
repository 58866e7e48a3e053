// Keeps track of which waiting models are ready for their grants, and what blocks each of the
// others.
//
// It's a type of its own because it's updated midway through a change to the Timeline, when the
// Timeline's claims don't hold, and so none of that type's methods may be called.

import sorted { SortedMap }
import ./exchange { are_justified }
import ./model_clock { Blocker, Id, ModelClock }
import ./ticks { Time }

pub type Readiness {
  // A waiting model is ready just when it has no blocker. No other input's promise can free one
  // that has, so it's only looked at again when its blocker's rises.
  blockers: List<Blocker?>,
  // The ready models' grants, earliest first, along with some that are out of date. It's used as a
  // set. A SortedSet would do the same, but nothing can be proved about one.
  queue: SortedMap<(Time, Id), ()>,
}

// It has a place for each of these models, and queues no others.
pub spec fn Readiness.covers(self, clocks: [ModelClock]) -> Bool {
  @blockers.size == clocks.size
    and @queue.is_valid()
    and every entry in @queue.entries() { entry.key.1 < clocks.size }
}

// If the model is waiting, either its blocker is really in its way, or its grant is safe and
// queued.
pub spec fn Readiness.is_current(self, clocks: [ModelClock], promises: [Int], id: Id) -> Bool {
  if not clocks[id].is_waiting() { return true }
  if @blockers[id] is some(blocker) { return clocks[id].is_blocked_by(blocker.input, promises) }
  clocks[id].can_advance(promises) and @queue.has((clocks[id].time, id))
}

pub fn Readiness.new() -> Readiness { Readiness { blockers: [], queue: SortedMap.new() } }

// Adds a model that's ready to be granted its start.
pub fn Readiness.add(edit self, start: Time) {
  _ = @queue.put((start, @blockers.size), ())
  @blockers.push(none)
}

pub fn Readiness.is_ready(self, clocks: [ModelClock], id: Id) -> Bool {
  proved require id < clocks.size and id < @blockers.size

  clocks[id].is_waiting() and not @is_blocked(id)
}

pub fn Readiness.is_blocked(self, id: Id) -> Bool {
  proved require id < @blockers.size

  @blockers[id] is not none
}

pub fn Readiness.block(edit self, id: Id, input: Id) {
  proved require id < @blockers.size

  @blockers[id] = Blocker { input }
}

// Takes the earliest ready model out of the queue. The caller has to make its grant.
pub fn Readiness.take_earliest(
  edit self,
  clocks: [ModelClock],
  promises: ProofOnly<List<Int>>,
) -> Id? {
  proved require are_justified(clocks, promises) and @covers(clocks)
  proved require every id in 0..clocks.size { @is_current(clocks, promises, id) }
  claim @covers(clocks)
  claim every id in 0..clocks.size { result == id or @is_current(clocks, promises, id) }
  claim if result is some(id) { id < clocks.size and clocks[id].can_advance(promises) }
  claim every other, clock in clocks {
    if clock.can_advance(promises) {
      result is some(id) and (clocks[id].time, id) <= (clock.time, other)
    }
  }

  // RELEASING.md says why no helper can make this call.
  while @queue.pop_first() is some(first) {
    invariant @covers(clocks)

    // The model may have retired or gained an input since it was queued.
    (time, id) = first.key
    if clocks[id].time == time and @is_ready(clocks, id) { return id }
  }

  none
}

// Catches up after one model's clock has moved, and some promises have been raised.
pub fn Readiness.update(edit self, clocks: [ModelClock], promises: [Int], moved: Id, raised: [Id]) {
  proved require are_justified(clocks, promises) and @covers(clocks)
  proved require moved < clocks.size and every id in raised { id < clocks.size }
  proved require every id in 0..clocks.size {
    id == moved
      or @is_current(clocks, promises, id)
      or (@blockers[id] is some(blocker)
        and raised.has(blocker.input)
        and clocks[id].inputs.has(blocker.input))
  }

  claim @covers(clocks) and every id in 0..clocks.size { @is_current(clocks, promises, id) }

  outdated = @models_no_longer_blocked_by(clocks, promises, raised)
  for at, model in outdated {
    invariant @covers(clocks)
    invariant every id in 0..clocks.size {
      id == moved or outdated[at..].has(id) or @is_current(clocks, promises, id)
    }

    @block_or_queue(clocks, promises, model)
  }

  @block_or_queue(clocks, promises, moved)
}

// The models whose blocker is one of these senders, and has now promised past their own times.
fn Readiness.models_no_longer_blocked_by(
  self,
  clocks: [ModelClock],
  promises: [Int],
  senders: [Id],
) -> List<Id> {
  proved require are_justified(clocks, promises) and @blockers.size == clocks.size
  proved require every id in senders { id < clocks.size }
  claim every id in result { id < clocks.size }
  claim every sender in senders {
    every id, delay in clocks[sender].listeners {
      @blockers[id]?.input != sender
        or promises[sender] + delay <= clocks[id].time
        or result.has(id)
    }
  }

  var models = List<Id>()
  for sender in senders {
    for listener, delay in clocks[sender].listeners {
      if @blockers[listener]?.input == sender
          and clocks[listener].is_cleared_by(promises[sender], delay) {
        models.push(listener)
      }
    }
  }

  models
}

// Finds a waiting model's next blocker, or queues its grant if there's none.
fn Readiness.block_or_queue(edit self, clocks: [ModelClock], promises: [Int], id: Id) {
  proved require are_justified(clocks, promises) and id < clocks.size and id < @blockers.size

  @blockers[id] = clocks[id].find_blocker(promises, @blockers[id])
  if @is_ready(clocks, id) { _ = @queue.put((clocks[id].time, id), ()) }
}
