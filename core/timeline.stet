// Keeps every model's clock and promise, and decides who may advance. It knows nothing of names or
// payloads, and leaves it to the Coordinator to refuse a bad call.

import sorted { SortedSet }
import ./model_clock { Id, ModelClock }
import ./ticks { Lookahead, Time }

pub type Timeline {
  pub readonly clocks: List<ModelClock>,
  // For each model, the earliest time that a message which it has yet to send can have.
  pub readonly promises: List<Int>,
  // The grants that are safe to make, earliest first.
  ready: SortedSet<(Time, Id)>,
}

pub fn Timeline.new() -> Timeline {
  Timeline { clocks: [], promises: [], ready: SortedSet.new() }
}

// Adds a model that has no links, and is waiting to be granted its start.
pub fn Timeline.add(edit self, lookahead: Lookahead, start: Time) {
  clock = ModelClock { lookahead, phase: :awaiting_step, time: start }
  _ = @ready.add((start, @clocks.size))
  @promises.push(clock.own_promise())
  @clocks.push(clock)
}

pub fn Timeline.link(edit self, sender: Id, receiver: Id) {
  require @clocks[receiver].granted is none

  @clocks[receiver].inputs.add(sender)
  @clocks[sender].listeners.add(receiver)
}

pub fn Timeline.request(edit self, id: Id, time: Time) {
  require @clocks[id].phase is :running and time >= @clocks[id].time

  @clocks[id].phase = :awaiting_step
  @clocks[id].time = time
  @promises[id] = @clocks[id].own_promise()
  @queue_if_ready(id)
  for listener in @clocks[id].listeners.keys() { @queue_if_ready(listener) }
}

// Makes the earliest grant that's safe, and returns who got it.
pub fn Timeline.grant_next(edit self) -> Id? {
  while @ready.pop_first() is some((time, id)) {
    // The model may have gained an input since it was queued.
    if @clocks[id].time == time and @is_ready(id) {
      @clocks[id].phase = :running
      @clocks[id].granted = time
      return id
    }
  }

  none
}

// Whether a model is waiting for a time that all of its inputs have promised to stay clear of.
pub fn Timeline.is_ready(self, id: Id) -> Bool {
  clock = @clocks[id]
  clock.is_waiting() and clock.inputs.all(input => @promises[input] > clock.time)
}

// The input that has promised least. Of several that tie, it's the one that was admitted first.
pub fn Timeline.slowest_input(self, id: Id) -> Id? {
  @clocks[id].inputs.keys().min_by(input => (@promises[input], input))
}

fn Timeline.queue_if_ready(edit self, id: Id) {
  if @is_ready(id) { _ = @ready.add((@clocks[id].time, id)) }
}
