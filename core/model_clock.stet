// Where one model stands in simulated time, and whom it's coupled to.

import ./ticks { Lookahead, Time, end_of_time }

// Models are numbered in the order that they were admitted.
pub type Id = Size

// A model is running from a grant until its next request.
pub type Phase = running | awaiting_step | awaiting_event | retired

pub data ModelClock {
  lookahead: Lookahead,
  phase: Phase,
  // While it runs, its last grant. While it waits, the grant that it's waiting for, which a
  // message brings forward if it awaits an event.
  time: Time,
  granted: Time? = none,
  inputs: Set<Id> = Set(),
  // The models that have this one as an input.
  listeners: Set<Id> = Set(),
}

pub fn ModelClock.is_waiting(self) -> Bool { @phase is :awaiting_step | :awaiting_event }

// Whether it's waiting for a time that all of its inputs have promised to stay clear of.
pub fn ModelClock.is_ready(self, promises: [Int]) -> Bool {
  proved require every input in @inputs { input < promises.size }
  claim result == @can_advance(promises)

  @is_waiting() and @inputs.all(input => promises[input] > @time)
}

// What the model can promise going by its own time.
pub fn ModelClock.own_promise(self) -> Int {
  if @phase is :retired { end_of_time } else { @time + @lookahead }
}

// The most that the model can promise, given one input's promise. During a fixed step its inputs
// don't matter, since it gets their messages only at the step's end.
pub fn ModelClock.promise_given(self, input_promise: Int) -> Int {
  if @phase is :awaiting_event { min(@time, input_promise) + @lookahead } else { @own_promise() }
}

// Each link joins two of these models, and is recorded at both ends.
pub spec fn links_agree(clocks: [ModelClock]) -> Bool {
  (every id in 0..clocks.size {
    every input in clocks[id].inputs { input < clocks.size and clocks[input].listeners.has(id) }
  })
    and every id in 0..clocks.size {
      every listener in clocks[id].listeners {
        listener < clocks.size and clocks[listener].inputs.has(id)
      }
    }
}

// Whether it has asked for a time that's safe to grant.
pub spec fn ModelClock.can_advance(self, promises: [Int]) -> Bool {
  @phase is :awaiting_step | :awaiting_event and every input in @inputs { promises[input] > @time }
}

// Whether a time is later than any that the model has been granted.
pub spec fn ModelClock.is_ahead(self, time: Int) -> Bool {
  if @granted is some(granted) { time > granted }
}

// Nothing but the links may differ.
pub spec fn have_same_times(clocks: [ModelClock], before: [ModelClock]) -> Bool {
  clocks.size == before.size
    and every id in 0..before.size { clocks[id].has_same_times(before[id]) }
}

pub spec fn ModelClock.has_same_times(self, other: ModelClock) -> Bool {
  @lookahead == other.lookahead
    and @phase == other.phase
    and @time == other.time
    and @granted == other.granted
}
