// Where one model stands in simulated time, and whom it's coupled to.

import ./ticks { Lookahead, Time }

// Models are numbered in the order that they were admitted.
pub type Id = Size

// A model is running from a grant until its next request.
pub type Phase = running | awaiting_step

pub data ModelClock {
  lookahead: Lookahead,
  phase: Phase,
  // While it runs, its last grant. While it waits, the grant that it's waiting for.
  time: Time,
  granted: Time? = none,
  inputs: Set<Id> = Set(),
  // The models that have this one as an input.
  listeners: Set<Id> = Set(),
}

pub fn ModelClock.is_waiting(self) -> Bool { @phase is :awaiting_step }

// What the model can promise going by its own time.
pub fn ModelClock.own_promise(self) -> Int { @time + @lookahead }
