// Coordinates simulators that can't rewind. Each model promises that it will send nothing before
// some time, and each of its links adds its own delay to that. A model is granted a time only when
// every link into it has promised a later one.
//
// A model takes a grant, sends its messages, and asks for its next time. The Coordinator never runs
// a model and never blocks, so any number of models can be working on their grants at once.
//
// This file has the calls and their claims. The terms that those use are in claims/.

pub module

part core/admission, core/checks
part claims/terms, claims/admission_terms, claims/laws

must be proved
must terminate

import ./core/inbox { Inbox, are_in_order }
import ./core/loop_search { Wiring, find_loop }
import ./core/loops { Change, InstantLink, find_loop_after, have_no_instant_knot, is_instant_knot }
import ./core/model_clock { Id, ModelClock, have_same_times }
import ./core/progress
import ./core/refusal
import ./core/ticks { link_promise }
import ./core/timeline { Timeline }

pub const max_time = ticks.max_time
pub const end_of_time = ticks.end_of_time

pub type Time = ticks.Time
pub type Lookahead = ticks.Lookahead
pub type Delay = ticks.Delay
pub type Message<T: Owned> = inbox.Message<T>
pub type Refusal = refusal.Refusal
pub type BackwardRequest = refusal.BackwardRequest
pub type DelayConflict = refusal.DelayConflict
pub type EarlySend = refusal.EarlySend
pub type LateLink = refusal.LateLink
pub type Link = refusal.Link

pub data Model {
  name: Text,
  // The least delay between the model's own time and the time of a message that it sends. A request
  // can change it.
  lookahead: Lookahead,
  // The names of the models that may send to it with no delay.
  inputs: List<Text> = [],
  // The time of its first grant.
  start: Time = 0,
  // More models that may send to it, each over a link with a delay of its own.
  delayed_inputs: List<Input> = [],
}

// A message from the named model takes at least the delay, on top of that model's lookahead.
pub data Input { name: Text, delay: Delay = 0 }

// Permission to advance to a time. It comes with all of the model's remaining messages up to and
// including that time: by time, then by the sender's name, then in the order that they were sent.
pub data Grant<T: Owned> { model: Text, time: Time, messages: List<Message<T>> }

// A model can't be granted `time` yet, because `neighbor` may still send a message for `promise`.
pub data Wait { time: Time, neighbor: Text, promise: Int }

// A model that's ready has a grant to be collected by `next_grant`.
pub type Status = running(Time) | ready(Time) | waiting(Wait) | retired

// T is the type of a message's payload. A call that's refused changes nothing.
pub type Coordinator<T: Owned> {
  ids: Map<Text, Id>,
  names: List<Text>,
  inboxes: List<Inbox<T>>,
  timeline: Timeline,
}
  claim @names.size == @inboxes.size and @names.size == @timeline.clocks.size
  claim every name, id in @ids { id < @names.size and @names[id] == name }
  claim every id, name in @names { @ids.get(name) == id }
  // No loop has a total of zero. The lemma `every_loop_has_lookahead` spells that out.
  claim have_no_instant_knot(@timeline.clocks)
  // No message that's on its way is in its receiver's past.
  claim every id, clock in @timeline.clocks {
    every message in @inboxes[id].messages() { clock.is_ahead(message.time) }
  }
  // A model that awaits an event is never due after one of its messages.
  claim every id, clock in @timeline.clocks {
    every message in @inboxes[id].messages() {
      if clock.phase is :awaiting_event { clock.time <= message.time }
    }
  }
  // A retired model has no mail, and stays retired.
  claim every id, clock in @timeline.clocks {
    if clock.phase is :retired { @inboxes[id].messages().size == 0 }
  }
  claim every pub method {
    every id, clock in old @timeline.clocks {
      if clock.phase is :retired { @timeline.clocks[id].phase is :retired }
    }
  }
  // A promise never moves backward.
  claim every pub method {
    every name, id in old @ids {
      @ids.get(name) == id and @timeline.promises[id] >= (old self).timeline.promises[id]
    }
  }
  // Only a request changes a lookahead, or the promise that a model is held to.
  claim every pub method except [request_step, request_next_event] {
    every id, clock in old @timeline.clocks {
      @timeline.clocks[id].lookahead == clock.lookahead
        and @timeline.clocks[id].promise_floor == clock.promise_floor
    }
  }
  // A model's last grant is remembered until its next one.
  claim every pub method except [next_grant] {
    every id, clock in old @timeline.clocks { @timeline.clocks[id].granted == clock.granted }
  }
  // Only these calls change whether a model is running, or the time that it's waiting for.
  claim every pub method except [retire, next_grant, send, request_step, request_next_event] {
    @keeps_times(old self)
  }
  // Only these three calls add or remove an input.
  claim every pub method except [admit, connect, retire] { @keeps_inputs(old self) }
  // Only `admit` adds a model.
  claim every pub method except [admit] { identical(@names, old @names) }
  // Only these three calls add or remove a message.
  claim every pub method except [send, next_grant, retire] {
    every id, held in old @inboxes { identical(@inboxes[id], held) }
  }

// Sets up the models, which may name each other as inputs in any order. Each begins by waiting to
// be granted its start.
pub fn Coordinator.new(models: [Model]) -> Coordinator<T> fails Refusal {
  // A setup whose names and delays are in order is refused only for a loop that it really has.
  claim if have_distinct_names(models) and are_self_contained(models) and delays_agree(models) {
    succeeds or fails :zero_lookahead_loop(_)
  }

  claim if fails :zero_lookahead_loop(names) { is_declared_loop(models, names) }
  claim if succeeds {
    result.names == models.map(model => model.name) and every model in models {
      result.is_newcomer(model) and result.has_declared_inputs(model)
    }
  }

  var coordinator = Coordinator<T> { ids: Map(), names: [], inboxes: [], timeline: Timeline.new() }
  coordinator.admit(models)
  coordinator
}

// Adds models at any point in a run. Their inputs may be each other, or models that are already
// here. To let one send to a model that's already here, call `connect`.
pub fn Coordinator.admit(edit self, models: [Model]) fails Refusal {
  // Models whose names and delays are in order are refused only for a loop that they really have.
  claim (succeeds or fails :zero_lookahead_loop(_))
    == ((old self).are_names_free(models)
      and (old self).are_inputs_known(models)
      and delays_agree(models))
  claim if fails :zero_lookahead_loop(names) { is_declared_loop(models, names) }
  claim if fails { identical(self, old self) }
  claim if succeeds {
    @names == old @names + models.map(model => model.name)
      and every model in models { @is_newcomer(model) and @has_declared_inputs(model) }
  }

  claim @keeps_inputs(old self)

  @check_names(models)
  check_delays(models)
  check_loops(models, first: @names.size)

  @add_models(models)
  @link_inputs(models)
}

// Makes the sender an input of the receiver. The sender's promise plus the delay has to reach the
// receiver's `earliest_input`, so start it there. If it starts sooner, it may never catch up. A
// link that's already there can be repeated only with the same delay.
pub fn Coordinator.connect(edit self, sender: Str, receiver: Str, delay: Delay = 0) fails Refusal {
  // A link that promises enough is refused only for a loop that it would really close.
  claim if succeeds { (old self).may_connect(sender, receiver, delay) }
  claim if (old self).may_connect(sender, receiver, delay) {
    succeeds or fails :zero_lookahead_loop(_)
  }

  claim if fails :zero_lookahead_loop(names) {
    delay == 0 and @is_loop_with_link(sender, receiver, names)
  }

  claim if fails reason { (old self).blames_names_first(reason, sender, receiver) }
  claim if fails { identical(self, old self) }

  // A refusal gives the new link's promise, or both of the delays.
  claim if fails :sender_behind(link) {
    link.promise == @promise(sender) + delay and every promise: Int {
      (promise >= link.needed) == @is_enough_for(receiver, promise)
    }
  }

  claim if fails :conflicting_delays(conflict) {
    conflict.first == @delay(sender, receiver)
      and conflict.second == delay
      and conflict.first != delay
  }

  // It adds that one link, and changes no other.
  claim if succeeds {
    every to in 0..@names.size {
      every from: Id {
        is_this_link = from == @ids[sender] and to == @ids[receiver]
        @delay_of(from, to) == if is_this_link { delay } else { (old self).delay_of(from, to) }
      }
    }
  }

  from = @live_id(sender)
  to = @live_id(receiver)
  if @timeline.clocks[to].inputs.get(from) is some(first) and first != delay {
    fail :conflicting_delays(DelayConflict { sender, receiver, first, second: delay })
  }

  if delay == 0 {
    @check_makes_no_loop(:instant_link(InstantLink { from, to }))
  }

  promise = link_promise(@timeline.promises[from], delay)
  needed = @timeline.earliest_input(to)
  if promise < needed {
    fail :sender_behind(LateLink { sender, receiver, promise, needed })
  }

  @timeline.link(from, to, delay)
}

// Takes a model out, whether it's running or waiting, so that nobody waits for it any more. What it
// has sent is still delivered. Returns the messages that it had yet to receive, in order.
pub fn Coordinator.retire(edit self, model: Str) -> List<Message<T>> fails Refusal {
  claim succeeds == (old self).is_live(model)
  claim if fails { identical(self, old self) }
  claim if succeeds {
    @clock_of(model).phase is :retired and @keeps_other_times(old self, model)
  }

  // It removes the links to and from the model, and no others.
  claim if succeeds {
    every to in 0..@names.size {
      every from: Id {
        is_its_link = from == @ids[model] or to == @ids[model]
        @delay_of(from, to) == if is_its_link { none } else { (old self).delay_of(from, to) }
      }
    }
  }

  // It hands back all of the model's mail, and keeps none.
  claim if succeeds {
    is_permutation(result, (old self).mail_for(model))
      and are_in_order(result)
      and @mail_for(model).size == 0
      and @keeps_other_mail(old self, model)
  }

  id = @live_id(model)
  @timeline.retire(id)

  // An emptied inbox would keep its memory for the rest of the run.
  var undelivered = replace(edit @inboxes[id], Inbox.new())
  undelivered.take_through(max_time)
}

// Returns the earliest grant that's safe to make, or none if there's none until a running model
// asks to advance. The model that gets it is running until its next request.
pub fn Coordinator.next_grant(edit self) -> Grant<T>? {
  // No model receives a message at or before a time that it has been granted, or goes back in time.
  claim if result is some(grant) and (old self).clock_of(grant.model).granted is some(previous) {
    grant.time >= previous and every message in grant.messages { message.time > previous }
  }

  claim every name, _ in @ids {
    if result is some(grant) and grant.model == name {
      @clock_of(name).granted == grant.time
    } else {
      @clock_of(name).granted == (old self).clock_of(name).granted
    }
  }

  // A grant is for the time that its model was waiting for, so one that has retired gets none.
  claim if result is some(grant) {
    (old self).clock_of(grant.model).phase is :awaiting_step | :awaiting_event
      and grant.time == (old self).clock_of(grant.model).time
      and @clock_of(grant.model).phase is :running
      and @keeps_other_times(old self, grant.model)
  } else {
    @keeps_times(old self)
  }

  // If any grant is safe then one is made. It's the earliest, and ties go to the first admitted.
  claim every id, clock in old @timeline.clocks {
    if clock.can_advance(old @timeline.promises) {
      result is some(grant) and (grant.time, @ids[grant.model]) <= (clock.time, id)
    }
  }

  // The models are never all stuck.
  claim if result is none {
    (any clock in @timeline.clocks { clock.phase is :running })
      or every clock in @timeline.clocks { clock.phase is :retired }
  }

  // Every link into the model has promised a later time.
  claim if result is some(grant) {
    every input, delay in @clock_of(grant.model).inputs {
      @timeline.promises[input] + delay > grant.time
    }
  }

  // It delivers exactly the messages that are due, and keeps the rest.
  claim if result is some(grant) {
    is_permutation(@mail_for(grant.model) + grant.messages, (old self).mail_for(grant.model))
      and are_in_order(grant.messages)
      and (every message in grant.messages { message.time <= grant.time })
      and (every message in @mail_for(grant.model) { message.time > grant.time })
      and @keeps_other_mail(old self, grant.model)
  } else {
    identical(@inboxes, old @inboxes)
  }

  proof progress.somebody_can_act(@timeline.clocks, @timeline.promises)
  id = try @timeline.grant_next()
  time = @timeline.clocks[id].time
  Grant { model: @names[id], time, messages: @inboxes[id].take_through(time) }
}

// Sends a message from a running model. Its time has to be at least the sender's last grant, plus
// its lookahead, plus the link's delay. A sender that has shortened its lookahead also has to keep
// the promise that it had made.
pub fn Coordinator.send(edit self, sender: Str, receiver: Str, time: Int, take payload: T)
    fails Refusal {
  claim succeeds == (old self).may_send(sender, receiver, time)
  claim if fails reason { (old self).blames_names_first(reason, sender, receiver) }
  claim if fails { identical(self, old self) }

  // No accepted message breaks its link's promise.
  claim if succeeds {
    time >= (old self).promise(sender) + (old self).delay(sender, receiver)
  }

  // One that's too early is told the earliest time for its link.
  claim if fails :breaks_lookahead(early) {
    clock = @clock_of(sender)
    clock.granted is some(granted)
      and early.earliest == min(
        max(granted + clock.lookahead, clock.promise_floor) + @delay(sender, receiver),
        end_of_time,
      )
      and time < early.earliest
      and early.sender == sender
      and early.receiver == receiver
      and early.time == time
  }

  claim if succeeds {
    is_permutation(
      @mail_for(receiver),
      (old self).mail_for(receiver) + [Message { time, sender, payload: old payload }],
    ) and @keeps_other_mail(old self, receiver)
  }

  // The message brings its receiver's grant forward if it's the next event, and changes no other.
  claim if succeeds {
    (before, after) = ((old self).clock_of(receiver), @clock_of(receiver))
    after.phase == before.phase
      and after.time
        == (if before.phase is :awaiting_event { min(before.time, time) } else { before.time })
      and @keeps_other_times(old self, receiver)
  }

  from = @live_id(sender)
  to = @live_id(receiver)
  @check_not_waiting(from)
  delay = @timeline.clocks[to].inputs.get(from) else fail :not_an_input(Link { sender, receiver })
  earliest = link_promise(@timeline.clocks[from].own_promise(), delay)
  if time < earliest {
    fail :breaks_lookahead(EarlySend { sender, receiver, time, earliest })
  }

  if time > max_time { fail :past_max_time(time) }

  @timeline.note_message(from, to, time)
  @inboxes[to].add(Message { time, sender, payload })
}

// Asks for a grant of exactly this time, whatever messages arrive on the way. A new lookahead
// counts at once, but a shorter one doesn't take back what the model has already promised.
pub fn Coordinator.request_step(edit self, model: Str, to: Int, lookahead: Lookahead? = none)
    fails Refusal {
  claim (succeeds or fails :zero_lookahead_loop(_)) == (old self).may_request(model, to)
  claim if fails reason { (old self).blames_bad_name(reason, model) }
  claim if fails :zero_lookahead_loop(names) {
    lookahead == 0 and @is_loop_without_lookahead(model, names)
  }

  claim if succeeds { @takes_lookahead(old self, model, lookahead) }
  claim if fails { identical(self, old self) }
  claim if succeeds { @keeps_other_times(old self, model) }
  claim if succeeds {
    @clock_of(model).phase is :awaiting_step and @clock_of(model).time == to
  }

  id = @live_id(model)
  @check_request(id, to, lookahead)
  @timeline.request(id, :awaiting_step, to, lookahead)
}

// Asks for a grant at the time of the model's next message, or at `until` if none comes sooner.
// That's the time of its own next event, or the end of the run if it only reacts to others. A new
// lookahead counts as it does in `request_step`.
pub fn Coordinator.request_next_event(
  edit self,
  model: Str,
  until: Int,
  lookahead: Lookahead? = none,
) fails Refusal {
  claim (succeeds or fails :zero_lookahead_loop(_)) == (old self).may_request(model, until)
  claim if fails reason { (old self).blames_bad_name(reason, model) }
  claim if fails :zero_lookahead_loop(names) {
    lookahead == 0 and @is_loop_without_lookahead(model, names)
  }

  claim if succeeds { @takes_lookahead(old self, model, lookahead) }
  claim if fails { identical(self, old self) }
  claim if succeeds { @keeps_other_times(old self, model) }
  claim if succeeds {
    due = @clock_of(model).time
    @clock_of(model).phase is :awaiting_event
      and due <= until
      and (every message in @mail_for(model) { due <= message.time })
      and (due == until or any message in @mail_for(model) { due == message.time })
  }

  id = @live_id(model)
  @check_request(id, until, lookahead)
  time = min(until, @inboxes[id].earliest_time() else until)
  @timeline.request(id, :awaiting_event, time, lookahead)
}

// Says what a model is doing. A wait names the input whose link has promised least.
pub fn Coordinator.status(self, model: Str) -> Status fails Refusal {
  claim succeeds == @ids.has(model)
  claim if succeeds {
    clock = @clock_of(model)
    match result {
      :running(time) => clock.phase is :running and clock.granted == time
      :ready(time) => clock.can_advance(@timeline.promises) and clock.time == time
      :waiting(wait) => clock.phase is :awaiting_step | :awaiting_event and clock.time == wait.time
      :retired => clock.phase is :retired
    }
  }

  // The neighbor that's blamed is an input whose link's promise really stands in the way.
  claim if succeeds and result is :waiting(wait) {
    @clock_of(model).inputs.get(@ids[wait.neighbor]) is some(its_delay)
      and wait.promise == @promise(wait.neighbor) + its_delay
      and wait.promise <= wait.time
      and @is_live(wait.neighbor)
      and every input, delay in @clock_of(model).inputs {
        (wait.promise, @ids[wait.neighbor]) <= (@timeline.promises[input] + delay, input)
      }
  }

  // Nobody waits for nothing: if that neighbor is running, it may send for the very time in
  // question.
  claim if succeeds and result is :waiting(wait) and @clock_of(wait.neighbor).phase is :running {
    @may_send(wait.neighbor, model, wait.time)
  }

  id = @id_of(model)
  time = @timeline.clocks[id].time
  match @timeline.clocks[id].phase {
    :running => :running(time)
    :retired => :retired
    :awaiting_step | :awaiting_event => {
      if @timeline.is_ready(id) { return :ready(time) }
      (promise, slowest) = @timeline.slowest_link(id) else never  // With none, it would be ready.
      :waiting(Wait { time, neighbor: @names[slowest], promise })
    }
  }
}

// The earliest time that a message which the model has yet to send can have, before its link's
// delay is added. Once it has retired, that's `end_of_time`.
pub fn Coordinator.promise(self, model: Str) -> Int fails Refusal {
  claim succeeds == @ids.has(model)
  claim if succeeds { result == @timeline.promises[@ids[model]] }

  // It's a lookahead after the soonest that the model could act, which is sooner than its own time
  // only if an input could wake it. It's later than that only while it's held at its floor.
  claim if succeeds {
    clock = @clock_of(model)
    wake = result - clock.lookahead
    match clock.phase {
      :retired => result == end_of_time
      :running | :awaiting_step => result == max(clock.time + clock.lookahead, clock.promise_floor)
      :awaiting_event => result >= clock.promise_floor
        and @could_wake_by(model, wake)
        and (result == clock.promise_floor or not @could_wake_by(model, wake - 1))
    }
  }

  @timeline.promises[@id_of(model)]
}

// The least that a new link into this model has to promise now, and so a good start for a newcomer.
// It's refused once the model has been granted `max_time`, since no message can reach it after
// that.
pub fn Coordinator.earliest_input(self, model: Str) -> Time fails Refusal {
  claim succeeds == (@is_live(model) and @clock_of(model).granted != max_time)
  claim if succeeds {
    every promise: Int { (promise >= result) == @is_enough_for(model, promise) }
  }

  earliest = @timeline.earliest_input(@live_id(model))
  Time.of(earliest) else fail :past_max_time(earliest)
}

// The models that this one may send to, in the order that they were admitted. None has retired.
pub fn Coordinator.listeners(self, model: Str) -> List<Text> fails Refusal {
  claim succeeds == @ids.has(model)
  claim if succeeds {
    (every name in result { @ids.has(name) })
      and every to, name in @names { result.has(name) == @has_link(@ids[model], to) }
  }

  from = @id_of(model)
  ids = @timeline.clocks[from].listeners.keys().sorted()
  names = ids.map(id => @names[id])

  // The proof is only found by luck without these steps.
  prove every to in 0..@names.size { ids.has(to) == @has_link(from, to) }
  prove every at, id in ids { names[at] == @names[id] }
  prove every id in ids { names.has(@names[id]) }
  names
}

// The last lookahead that was accepted for the model.
pub fn Coordinator.lookahead(self, model: Str) -> Lookahead fails Refusal {
  claim succeeds == @is_live(model)
  claim if succeeds { result == @clock_of(model).lookahead }

  @timeline.clocks[@live_id(model)].lookahead
}

// The delay of the link from the sender to the receiver.
pub fn Coordinator.delay(self, sender: Str, receiver: Str) -> Delay fails Refusal {
  claim succeeds
    == (@is_live(sender) and @is_live(receiver) and @has_link(@ids[sender], @ids[receiver]))
  claim if succeeds { @delay_of(@ids[sender], @ids[receiver]) == result }

  from = @live_id(sender)
  to = @live_id(receiver)
  @timeline.clocks[to].inputs.get(from) else fail :not_an_input(Link { sender, receiver })
}
