// Keeps every model's clock and promise, and decides who may advance. It knows nothing of names or
// payloads, and leaves it to the Coordinator to refuse a bad call.

import sorted { SortedSet }
import ./exchange { are_justified, exchange_promises }
import ./model_clock { Id, ModelClock, Phase }
import ./ticks { Lookahead, Time }

pub type Timeline {
  pub readonly clocks: List<ModelClock>,
  // For each model, the earliest time that a message which it has yet to send can have.
  pub readonly promises: List<Int>,
  // The grants that are safe to make, earliest first.
  ready: SortedSet<(Time, Id)>,
}
  claim are_justified(@clocks, @promises)
  claim every promise in @promises { promise >= 0 }
  // Every input has promised a time after the model's last grant.
  claim every clock in @clocks {
    every input in clock.inputs { clock.is_ahead(@promises[input]) }
  }
  // A running model is at its last grant, and no model is behind it.
  claim every clock in @clocks {
    (clock.phase is not :running or clock.granted == clock.time) and clock.is_ahead(clock.time + 1)
  }
  // A promise never moves backward.
  claim every method {
    @promises.size >= (old @promises).size
      and every id, promise in old @promises { @promises[id] >= promise }
  }

pub fn Timeline.new() -> Timeline {
  Timeline { clocks: [], promises: [], ready: SortedSet.new() }
}

// Adds a model that has no links, and is waiting to be granted its start.
pub fn Timeline.add(edit self, lookahead: Lookahead, start: Time) {
  clock = ModelClock { lookahead, phase: :awaiting_step, time: start }
  _ = @ready.add((start, @clocks.size))
  @promises.push(clock.own_promise())
  @clocks.push(clock)
}

pub fn Timeline.link(edit self, sender: Id, receiver: Id) {
  proved require sender < @clocks.size and receiver < @clocks.size
  proved require @promises[sender] >= @earliest_input(receiver)

  prove @clocks[receiver].is_ahead(@promises[sender])
  @clocks[receiver].inputs.add(sender)
  @clocks[sender].listeners.add(receiver)
}

pub fn Timeline.retire(edit self, id: Id) {
  @clocks[id].phase = :retired
  @announce(id)
  for input in @clocks[id].inputs.keys() { @unlink(input, id) }
  for listener in @clocks[id].listeners.keys() { @unlink(id, listener) }
}

fn Timeline.unlink(edit self, sender: Id, receiver: Id) {
  @clocks[receiver].inputs.swap_remove(sender)
  @clocks[sender].listeners.swap_remove(receiver)
}

pub fn Timeline.request(edit self, id: Id, phase: Phase, time: Time) {
  proved require phase is :awaiting_step | :awaiting_event
  proved require @clocks[id].phase is :running and time >= @clocks[id].time

  @clocks[id].phase = phase
  @clocks[id].time = time
  @announce(id)
  @queue_if_ready(id)
}

// Notes that a message has been sent, which may be its receiver's next event.
pub fn Timeline.note_message(edit self, sender: Id, receiver: Id, time: Time) {
  proved require @clocks[receiver].inputs.has(sender) and time >= @promises[sender]

  edit clock = @clocks[receiver]
  if clock.phase is :awaiting_event { clock.time = min(clock.time, time) }
}

// Makes the earliest grant that's safe, and returns who got it.
pub fn Timeline.grant_next(edit self) -> Id? {
  while @ready.pop_first() is some((time, id)) {
    // The model may have retired or gained an input since it was queued.
    if @clocks[id].time == time and @is_ready(id) {
      @clocks[id].phase = :running
      @clocks[id].granted = time
      return id
    }
  }

  none
}

// Whether a model is waiting for a time that all of its inputs have promised to stay clear of.
pub fn Timeline.is_ready(self, id: Id) -> Bool {
  clock = @clocks[id]
  clock.is_waiting() and clock.inputs.all(input => @promises[input] > clock.time)
}

// The least that a new input of a model has to promise. An earlier message could land in the
// model's past, or wake it soon enough to break its own promise.
pub fn Timeline.earliest_input(self, id: Id) -> Int {
  clock = @clocks[id]
  after_grant = if clock.granted is some(granted) { granted + 1 } else { 0 }
  if clock.phase is not :awaiting_event { return after_grant }
  max(after_grant, @promises[id] - clock.lookahead)
}

// The input that has promised least. Of several that tie, it's the one that was admitted first.
pub fn Timeline.slowest_input(self, id: Id) -> Id? {
  @clocks[id].inputs.keys().min_by(input => (@promises[input], input))
}

// Raises a model's promise as far as its clock now allows, and queues the grants that this frees.
fn Timeline.announce(edit self, id: Id) {
  // A model may have thousands of inputs whose promises all rise, and is checked only once.
  var candidates = Set<Id>()
  for sender in exchange_promises(@clocks, edit @promises, id) {
    for listener in @clocks[sender].listeners {
      if @promises[sender] > @clocks[listener].time { candidates.add(listener) }
    }
  }

  for candidate in candidates { @queue_if_ready(candidate) }
}

fn Timeline.queue_if_ready(edit self, id: Id) {
  if @is_ready(id) { _ = @ready.add((@clocks[id].time, id)) }
}
