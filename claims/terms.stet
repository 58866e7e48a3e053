// The terms that the Coordinator's claims are written in. Those for setup and `admit` are in
// admission_terms.stet.

part of timegrant

// A model and its links.

spec fn Coordinator.clock_of(self, model: Str) -> ModelClock { @timeline.clocks[@ids[model]] }

spec fn Coordinator.mail_for(self, model: Str) -> [Message<T>] { @inboxes[@ids[model]].messages() }

spec fn Coordinator.is_live(self, model: Str) -> Bool {
  @ids.has(model) and @clock_of(model).phase is not :retired
}

spec fn Coordinator.has_link(self, from: Id, to: Id) -> Bool {
  @timeline.clocks[to].inputs.has(from)
}

// It's none if there's no such link.
spec fn Coordinator.delay_of(self, from: Id, to: Id) -> Delay? {
  @timeline.clocks[to].inputs.get(from)
}

// Whether a model that awaits an event is due by this time, or a link could bring one by then.
spec fn Coordinator.could_wake_by(self, model: Str, time: Int) -> Bool {
  clock = @clock_of(model)
  clock.time <= time
    or any input, delay in clock.inputs { @timeline.promises[input] + delay <= time }
}

// When a call is accepted.

spec fn Coordinator.may_send(self, sender: Str, receiver: Str, time: Int) -> Bool {
  if not @ids.has(sender) or not @ids.has(receiver) { return false }
  (from, to) = (@clock_of(sender), @clock_of(receiver))
  from.phase is :running
    and to.phase is not :retired
    and to.inputs.get(@ids[sender]) is some(delay)
    and from.granted is some(granted)
    and granted + from.lookahead + delay <= time <= max_time
    and from.promise_floor + delay <= time
}

spec fn Coordinator.may_request(self, model: Str, time: Int) -> Bool {
  @ids.has(model)
    and @clock_of(model).phase is :running
    and @clock_of(model).granted is some(granted)
    and granted <= time <= max_time
}

spec fn Coordinator.may_connect(self, sender: Str, receiver: Str, delay: Delay) -> Bool {
  @is_live(sender)
    and @is_live(receiver)
    and (if @delay_of(@ids[sender], @ids[receiver]) is some(existing) { existing == delay })
    and @is_enough_for(receiver, @timeline.promises[@ids[sender]] + delay)
}

// A message for the time of this promise would be after the model's last grant, and couldn't wake
// it soon enough to break its own promise.
spec fn Coordinator.is_enough_for(self, model: Str, promise: Int) -> Bool {
  clock = @clock_of(model)
  promise >= 0
    and clock.is_ahead(promise)
    and (clock.phase is not :awaiting_event
      or max(promise + clock.lookahead, clock.promise_floor) >= @timeline.promises[@ids[model]])
}

// What a call changes, and what it leaves alone.

// The model has the lookahead that it gave, if any. A shorter one holds it to what it had promised.
spec fn Coordinator.takes_lookahead(
  self,
  before: Coordinator<T>,
  model: Str,
  lookahead: Lookahead?,
) -> Bool {
  (was, now) = (before.clock_of(model), @clock_of(model))
  promised = before.timeline.promises[@ids[model]]
  now.lookahead == (lookahead else was.lookahead)
    and now.promise_floor
      == if now.lookahead < was.lookahead { promised } else { was.promise_floor }
}

spec fn Coordinator.keeps_inputs(self, before: Coordinator<T>) -> Bool {
  @timeline.clocks.size >= before.timeline.clocks.size
    and every id, clock in before.timeline.clocks {
      identical(@timeline.clocks[id].inputs, clock.inputs)
    }
}

// Each model is still running at the same time, waiting for the same grant, or retired.
spec fn Coordinator.keeps_times(self, before: Coordinator<T>) -> Bool {
  @timeline.clocks.size >= before.timeline.clocks.size
    and every id, clock in before.timeline.clocks { @timeline.clocks[id].has_same_times(clock) }
}

spec fn Coordinator.keeps_other_times(self, before: Coordinator<T>, model: Str) -> Bool {
  every id, clock in before.timeline.clocks {
    id == @ids[model] or @timeline.clocks[id].has_same_times(clock)
  }
}

spec fn Coordinator.keeps_other_mail(self, before: Coordinator<T>, model: Str) -> Bool {
  every id, held in before.inboxes { id == @ids[model] or identical(@inboxes[id], held) }
}

// What a refusal says.

// If the model is unknown or has retired, that's the reason given.
spec fn Coordinator.blames_bad_name(self, reason: Refusal, model: Str) -> Bool {
  if not @ids.has(model) { return reason is :unknown_model(name) and name == model }
  @is_live(model) or (reason is :retired(name) and name == model)
}

spec fn Coordinator.blames_names_first(self, reason: Refusal, sender: Str, receiver: Str) -> Bool {
  @blames_bad_name(reason, if @is_live(sender) { receiver } else { sender })
}

// Each of the named models has no lookahead, and has the one before it as an input with no delay,
// or would have once the sender fed the receiver.
spec fn Coordinator.is_loop_with_link(self, sender: Str, receiver: Str, names: [Text]) -> Bool {
  names.size > 0
    and (every name in names { @ids.has(name) and @clock_of(name).lookahead == 0 })
    and every i, name in names {
      input = name_before(names, i)
      @delay_of(@ids[input], @ids[name]) == 0 or (input == sender and name == receiver)
    }
}

// Each of the named models has the one before it as an input with no delay, and none but this one
// has any lookahead.
spec fn Coordinator.is_loop_without_lookahead(self, model: Str, names: [Text]) -> Bool {
  names.size > 0
    and (every name in names {
      @ids.has(name) and (name == model or @clock_of(name).lookahead == 0)
    })
    and every i, name in names { @delay_of(@ids[name_before(names, i)], @ids[name]) == 0 }
}

// In a loop, the last comes before the first.
spec fn name_before(names: [Text], at: Int) -> Text {
  names[if at == 0 { names.size - 1 } else { at - 1 }]
}
