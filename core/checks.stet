// The lookups and refusals that several of the Coordinator's calls share.

part of timegrant

fn Coordinator.id_of(self, model: Str) -> Id fails Refusal {
  @ids.get(model) else fail :unknown_model(model)
}

fn Coordinator.live_id(self, model: Str) -> Id fails Refusal {
  id = @id_of(model)
  if @timeline.clocks[id].phase is :retired { fail :retired(model) }
  id
}

// A request raises the model's promise, so it can't send or ask again until it has its grant.
fn Coordinator.check_not_waiting(self, id: Id) fails Refusal {
  proved require id < @names.size

  if @timeline.clocks[id].is_waiting() { fail :still_waiting(@names[id]) }
}

fn Coordinator.check_request(self, id: Id, time: Int, lookahead: Lookahead?) fails Refusal {
  proved require id < @names.size

  @check_not_waiting(id)
  granted = @timeline.clocks[id].time
  if time < granted {
    fail :cannot_rewind(BackwardRequest { model: @names[id], time, granted })
  }

  if time > max_time { fail :past_max_time(time) }
  if lookahead == 0 { @check_makes_no_loop(:no_lookahead(id)) }
}

fn Coordinator.check_makes_no_loop(self, change: Change) fails Refusal {
  proved require change.is_among(@names.size)

  if find_loop_after(@timeline.clocks, change) is some(ids) {
    fail :zero_lookahead_loop(ids.map(id => @names[id]))
  }
}
