// Keeps every model's clock and promise, and decides who may advance. It knows nothing of names or
// payloads, and leaves it to the Coordinator to refuse a bad call.

import ./exchange { are_justified, are_tight, exchange_promises }
import ./model_clock { Id, ModelClock, Phase, have_same_times }
import ./readiness { Readiness }
import ./ticks { Delay, Lookahead, Time, link_promise }

pub type Timeline {
  pub readonly clocks: List<ModelClock>,
  // For each model, the earliest time that a message which it has yet to send can have.
  pub readonly promises: List<Int>,
  readiness: Readiness,
}
  claim are_justified(@clocks, @promises) and are_tight(@clocks, @promises)
  // Every grant that's safe is in the queue, and every other that's awaited has a blocker.
  claim @readiness.covers(@clocks)
  claim every id in 0..@clocks.size { @readiness.is_current(@clocks, @promises, id) }
  // Every link has promised a time after its receiver's last grant.
  claim every clock in @clocks {
    every input, delay in clock.inputs { clock.is_ahead(@promises[input] + delay) }
  }
  // A running model is at its last grant, and no model is behind it.
  claim every clock in @clocks {
    (clock.phase is not :running or clock.granted == clock.time) and clock.is_ahead(clock.time + 1)
  }
  // A promise never moves backward.
  claim every method {
    @promises.size >= (old @promises).size
      and every id, promise in old @promises { @promises[id] >= promise }
  }

pub fn Timeline.new() -> Timeline {
  Timeline { clocks: [], promises: [], readiness: Readiness.new() }
}

// Adds a model that has no links, and is waiting to be granted its start.
pub fn Timeline.add(edit self, lookahead: Lookahead, start: Time) {
  clock = ModelClock { lookahead, phase: :awaiting_step, time: start }
  @readiness.add(start)
  @promises.push(clock.own_promise())
  @clocks.push(clock)
}

pub fn Timeline.link(edit self, sender: Id, receiver: Id, delay: Delay) {
  proved require sender < @clocks.size and receiver < @clocks.size
  proved require if @clocks[receiver].inputs.get(sender) is some(existing) { existing == delay }
  proved require @promises[sender] + delay >= @earliest_input(receiver)

  prove @clocks[receiver].is_ahead(@promises[sender] + delay)
  @clocks[receiver].inputs[sender] = delay
  @clocks[sender].listeners[receiver] = delay
  if not @readiness.is_blocked(receiver)
      and not @clocks[receiver].is_cleared_by(@promises[sender], delay) {
    @readiness.block(receiver, input: sender)
  }
}

pub fn Timeline.link_all(edit self, senders: Map<Id, Delay>, receiver: Id) {
  proved require receiver < @clocks.size and every sender, _ in senders { sender < @clocks.size }
  proved require @clocks[receiver].granted is none and @clocks[receiver].phase is :awaiting_step
  proved require @clocks[receiver].inputs.size == 0
  claim have_same_times(@clocks, old @clocks) and identical(@promises, old @promises)
  claim every to, clock in old @clocks {
    to == receiver or identical(@clocks[to].inputs, clock.inputs)
  }

  claim every from: Id { @clocks[receiver].inputs.get(from) == senders.get(from) }

  for sender, delay in senders { @link(sender, receiver, delay) }
}

pub fn Timeline.retire(edit self, id: Id) {
  proved require id < @clocks.size
  claim @clocks.size == old @clocks.size
  claim every other, clock in old @clocks { other == id or @clocks[other].has_same_times(clock) }
  claim every to, clock in old @clocks {
    every from: Id {
      @clocks[to].inputs.get(from)
        == if from == id or to == id { none } else { clock.inputs.get(from) }
    }
  }

  @clocks[id].phase = :retired
  raised = exchange_promises(@clocks, edit @promises, id)
  @readiness.update(@clocks, @promises, id, raised)
  @unlink_all(id)

  // The clock is kept for the rest of the run, and an emptied Map still holds its memory.
  @clocks[id].inputs.shrink_to_fit()
  @clocks[id].listeners.shrink_to_fit()
}

fn Timeline.unlink_all(edit self, id: Id) {
  proved require id < @clocks.size and @clocks[id].phase is :retired
  claim have_same_times(@clocks, old @clocks) and identical(@promises, old @promises)
  claim every to, clock in old @clocks {
    every from: Id {
      @clocks[to].inputs.get(from)
        == if from == id or to == id { none } else { clock.inputs.get(from) }
    }
  }

  links = @clocks[id].links(id)
  for at, (sender, receiver) in links {
    invariant have_same_times(@clocks, old @clocks)
    invariant every to, clock in old @clocks {
      every from: Id {
        @clocks[to].inputs.get(from)
          == if links[..at].has((from, to)) { none } else { clock.inputs.get(from) }
      }
    }

    @unlink(sender, receiver)
  }
}

fn Timeline.unlink(edit self, sender: Id, receiver: Id) {
  proved require sender < @clocks.size and receiver < @clocks.size
  proved require @clocks[sender].phase is :retired or @clocks[receiver].phase is :retired

  @clocks[receiver].inputs.swap_remove(sender)
  @clocks[sender].listeners.swap_remove(receiver)
}

pub fn Timeline.request(edit self, id: Id, phase: Phase, time: Time, lookahead: Lookahead? = none) {
  proved require phase is :awaiting_step | :awaiting_event
  proved require @clocks[id].phase is :running and time >= @clocks[id].time

  if lookahead is some(changed) {
    if changed < @clocks[id].lookahead { @clocks[id].promise_floor = @promises[id] }
    @clocks[id].lookahead = changed
  }

  @clocks[id].phase = phase
  @clocks[id].time = time
  raised = exchange_promises(@clocks, edit @promises, id)
  @readiness.update(@clocks, @promises, id, raised)
}

// Notes that a message has been sent, which may be its receiver's next event.
pub fn Timeline.note_message(edit self, sender: Id, receiver: Id, time: Time) {
  proved require @clocks[receiver].inputs.get(sender) is some(delay)
    and time >= @promises[sender] + delay

  edit clock = @clocks[receiver]
  if clock.phase is :awaiting_event and time < clock.time {
    clock.time = time

    // The last blocker may have promised past this earlier time.
    @readiness.block(receiver, input: sender)
  }
}

// Whether it's waiting for a time that all the links into it have promised to stay clear of.
pub fn Timeline.is_ready(self, id: Id) -> Bool {
  proved require id < @clocks.size
  claim result == @clocks[id].can_advance(@promises)

  @readiness.is_ready(@clocks, id)
}

// Makes the earliest grant that's safe, and returns who got it.
pub fn Timeline.grant_next(edit self) -> Id? {
  claim identical(@promises, old @promises)
  claim if result is some(id) {
    id < old @clocks.size
      and (old @clocks)[id].can_advance(@promises)
      and identical(@clocks, (old @clocks).with_item_at(id, ModelClock {
        ..(old @clocks)[id],
        phase: :running,
        granted: (old @clocks)[id].time,
      }))
  } else {
    identical(@clocks, old @clocks)
  }

  claim every other, clock in old @clocks {
    if clock.can_advance(@promises) {
      result is some(id) and (@clocks[id].time, id) <= (clock.time, other)
    }
  }

  id = try @readiness.take_earliest(@clocks, proof_only(@promises))
  @clocks[id].phase = :running
  @clocks[id].granted = @clocks[id].time
  id
}

// The least that a new link into a model has to promise. An earlier message could land in the
// model's past, or wake it soon enough to break its own promise.
pub fn Timeline.earliest_input(self, id: Id) -> Int {
  proved require id < @clocks.size

  clock = @clocks[id]
  after_grant = if clock.granted is some(granted) { granted + 1 } else { 0 }
  if clock.phase is not :awaiting_event { return after_grant }

  // It keeps to its floor however soon it's woken.
  if @promises[id] <= clock.promise_floor { return after_grant }
  max(after_grant, @promises[id] - clock.lookahead)
}

// The least that a link into the model has promised, and that link's sender. Of several that tie,
// it's the one that was admitted first.
pub fn Timeline.slowest_link(self, id: Id) -> (Int, Id)? {
  proved require id < @clocks.size
  claim if result is some((promise, sender)) {
    @clocks[id].inputs.get(sender) is some(delay)
      and promise == link_promise(@promises[sender], delay)
  }

  claim every input, delay in @clocks[id].inputs {
    result is some(least) and least <= (link_promise(@promises[input], delay), input)
  }

  var slowest: (Int, Id)? = none
  for input, delay in @clocks[id].inputs {
    link = (link_promise(@promises[input], delay), input)
    if slowest is some(least) and least < link { continue }
    slowest = link
  }

  slowest
}
