// Where one model stands in simulated time, and whom it's coupled to.

import ./ticks { Delay, Lookahead, Time, end_of_time }

// Models are numbered in the order that they were admitted.
pub type Id = Size

// A model is running from a grant until its next request.
pub type Phase = running | awaiting_step | awaiting_event | retired

pub data ModelClock {
  lookahead: Lookahead,
  phase: Phase,
  // While it runs, its last grant. While it waits, the grant that it's waiting for, which a
  // message brings forward if it awaits an event.
  time: Time,
  granted: Time? = none,
  // What it had promised when it last shortened its lookahead. Its listeners may have advanced on
  // the strength of that, so it never promises less.
  promise_floor: Int = 0,
  // The models that may send to this one, each with its link's delay.
  inputs: Map<Id, Delay> = Map(),
  // The models that have this one as an input. The delays are repeated here to save a lookup.
  listeners: Map<Id, Delay> = Map(),
}

// An input whose link hasn't promised past the time that a model is waiting for.
pub data Blocker {
  input: Id,
  // Where it probably is among the model's inputs. This only saves a lookup.
  position: Size = 0,
}

pub fn ModelClock.is_waiting(self) -> Bool { @phase is :awaiting_step | :awaiting_event }

// The sender and receiver of each link into or out of this model, whose id is given.
pub fn ModelClock.links(self, id: Id) -> List<(Id, Id)> {
  claim every link in result {
    (link.1 == id and @inputs.has(link.0)) or (link.0 == id and @listeners.has(link.1))
  }

  claim every input, _ in @inputs { result.has((input, id)) }
  claim every listener, _ in @listeners { result.has((id, listener)) }

  var links = List<(Id, Id)>()
  links.reserve(@inputs.size + @listeners.size)
  for input, _ in @inputs { links.push((input, id)) }
  for listener, _ in @listeners { links.push((id, listener)) }
  links
}

// The search goes on from the last blocker, since the inputs before that one were clear. So a whole
// wait takes about two passes over them, in whatever order they move on.
pub fn ModelClock.find_blocker(self, promises: [Int], last: Blocker?) -> Blocker? {
  proved require every input, _ in @inputs { input < promises.size }
  claim if result is some(blocker) {
    @is_blocked_by(blocker.input, promises)
  } else {
    @can_advance(promises) == @is_waiting()
  }

  if not @is_waiting() { return none }
  start = if last is some(blocker) and @position_of(blocker) is some(at) { at } else { 0 }
  @blocker_between(promises, start, @inputs.size) else @blocker_between(promises, 0, start)
}

fn ModelClock.position_of(self, blocker: Blocker) -> Int? {
  at = blocker.position
  if at < @inputs.size and @inputs.key_at(at) == blocker.input { return at }
  @inputs.position(blocker.input)
}

fn ModelClock.blocker_between(self, promises: [Int], start: Int, end: Int) -> Blocker? {
  proved require every input, _ in @inputs { input < promises.size }
  proved require 0 <= start and end <= @inputs.size
  claim if result is some(blocker) {
    @is_blocked_by(blocker.input, promises)
  } else {
    every at in start..end { promises[@inputs.key_at(at)] + @inputs.value_at(at) > @time }
  }

  for position in start..end {
    (input, delay) = (@inputs.key_at(position), @inputs.value_at(position))
    if not @is_cleared_by(promises[input], delay) { return Blocker { input, position } }
  }

  none
}

// Whether a link has promised a time after the model's own. This and `promise_given` take the delay
// from that time, which can't overflow, and is faster than `link_promise`.
pub fn ModelClock.is_cleared_by(self, input_promise: Int, delay: Delay) -> Bool {
  input_promise > @time - delay
}

// What the model can promise going by its own time.
pub fn ModelClock.own_promise(self) -> Int {
  if @phase is :retired { end_of_time } else { max(@time + @lookahead, @promise_floor) }
}

// The most that the model can promise, given one input's promise and that link's delay. During a
// fixed step its inputs don't matter, since it gets their messages only at the step's end.
pub fn ModelClock.promise_given(self, input_promise: Int, delay: Delay) -> Int {
  if @phase is not :awaiting_event { return @own_promise() }
  max(min(@time - delay, input_promise) + delay + @lookahead, @promise_floor)
}

// Each link joins two of these models, and is recorded at both ends with the same delay.
pub spec fn links_agree(clocks: [ModelClock]) -> Bool {
  (every id in 0..clocks.size {
    every input, delay in clocks[id].inputs {
      input < clocks.size and clocks[input].listeners.get(id) == delay
    }
  })
    and every id in 0..clocks.size {
      every listener, delay in clocks[id].listeners {
        listener < clocks.size and clocks[listener].inputs.get(id) == delay
      }
    }
}

// Whether it has asked for a time that's safe to grant.
pub spec fn ModelClock.can_advance(self, promises: [Int]) -> Bool {
  @phase is :awaiting_step | :awaiting_event
    and every input, delay in @inputs { promises[input] + delay > @time }
}

pub spec fn ModelClock.is_blocked_by(self, input: Id, promises: [Int]) -> Bool {
  @inputs.get(input) is some(delay) and promises[input] + delay <= @time
}

// Whether a time is later than any that the model has been granted.
pub spec fn ModelClock.is_ahead(self, time: Int) -> Bool {
  if @granted is some(granted) { time > granted }
}

// Nothing but the links may differ.
pub spec fn have_same_times(clocks: [ModelClock], before: [ModelClock]) -> Bool {
  clocks.size == before.size
    and every id in 0..before.size { clocks[id].has_same_times(before[id]) }
}

pub spec fn ModelClock.has_same_times(self, other: ModelClock) -> Bool {
  @lookahead == other.lookahead
    and @promise_floor == other.promise_floor
    and @phase == other.phase
    and @time == other.time
    and @granted == other.granted
}
