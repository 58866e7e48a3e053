// The steps of `Coordinator.admit`: it checks a group of models, adds them, and links their inputs.

part of timegrant

// A retired model's name stays taken, since a newcomer would take its last promise back.
fn Coordinator.check_names(self, newcomers: [Model]) fails Refusal {
  claim succeeds == (@are_names_free(newcomers) and @are_inputs_known(newcomers))
  claim never fails :zero_lookahead_loop(_)

  var new_names = Set<Text>()
  for at, model in newcomers {
    invariant @are_names_free(newcomers[..at])
    invariant every name: Text { new_names.has(name) == has_name(newcomers[..at], name) }

    if @ids.has(model.name) or not new_names.add(model.name) { fail :name_taken(model.name) }
  }

  for model in newcomers {
    for input in model.inputs {
      if not new_names.has(input) { _ = @live_id(input) }
    }

    for input in model.delayed_inputs {
      if not new_names.has(input.name) { _ = @live_id(input.name) }
    }
  }
}

fn check_delays(models: [Model]) fails Refusal {
  claim succeeds == delays_agree(models)
  claim never fails :zero_lookahead_loop(_)

  for model in models {
    if model.delay_conflict() is some(conflict) { fail :conflicting_delays(conflict) }
  }
}

fn Model.delay_conflict(self) -> DelayConflict? {
  claim (result is none) == @has_one_delay_each()

  if @delayed_inputs.is_empty() { return none }
  var delays = Map<Text, Delay>()
  for name in @inputs { delays[name] = 0 }
  for input in @delayed_inputs {
    invariant every name in @inputs { delays.get(name) == 0 }
    invariant every name, delay in delays { @declares(name, delay) }

    if delays.put(input.name, input.delay) is some(first) and first != input.delay {
      return DelayConflict { sender: input.name, receiver: @name, first, second: input.delay }
    }
  }

  none
}

fn Coordinator.add_models(edit self, models: [Model]) {
  proved require @are_names_free(models)
  claim @names == old @names + models.map(model => model.name)
  claim every model in models {
    @is_newcomer(model) and @clock_of(model.name).inputs.size == 0
  }

  claim @keeps_inputs(old self) and @keeps_times(old self)

  for at, model in models {
    invariant @names == old @names + models[..at].map(done => done.name)
    invariant @keeps_inputs(old self) and @keeps_times(old self)
    invariant @names.size == @inboxes.size and @names.size == @timeline.clocks.size
    invariant @names.size == old @names.size + at
    invariant every i in 0..at {
      id = old @names.size + i
      @ids.get(models[i].name) == id
        and is_fresh(@timeline.clocks[id], models[i])
        and @inboxes[id].messages().size == 0
        and @timeline.clocks[id].inputs.size == 0
    }

    @ids[model.name] = @names.size
    @names.push(model.name)
    @inboxes.push(Inbox.new())
    @timeline.add(model.lookahead, model.start)
  }
}

// The models are the last ones that were added.
fn Coordinator.link_inputs(edit self, models: [Model]) {
  spec first = old @names.size - models.size
  proved require first >= 0 and every at, model in models { @names[first + at] == model.name }
  proved require every model in models {
    @is_newcomer(model) and @clock_of(model.name).inputs.size == 0
  }

  proved require every model in models {
    every name: Text {
      if model.has_input(name) { @ids.has(name) }
    }
  }

  proved require delays_agree(models)
  proved require every group: List<Id> { not is_declared_knot(models, first, group) }
  proved require every to in 0..first {
    every from, _ in @timeline.clocks[to].inputs { from < first }
  }

  claim every model in models { @is_newcomer(model) and @has_declared_inputs(model) }
  claim @keeps_times(old self)
  claim every to in 0..first {
    identical(@timeline.clocks[to].inputs, (old @timeline.clocks)[to].inputs)
  }

  for at, model in models {
    invariant @timeline.clocks.size == @names.size and @keeps_times(old self)
    invariant every done in models[..at] { @has_declared_inputs(done) }
    invariant every to in 0..@names.size {
      first <= to < first + at
        or identical(@timeline.clocks[to].inputs, (old @timeline.clocks)[to].inputs)
    }

    @timeline.link_all(inputs_by_id(model, @ids, proof_only(@names)), @ids[model.name])
  }

  prove every to in first..@names.size {
    is_as_declared(@timeline.clocks[to], models, first, to)
  } by {
    model = models[to - first]
    prove @ids[model.name] == to and @is_newcomer(model) and @has_declared_inputs(model)
  }

  proof newcomers_make_no_knot(old @timeline.clocks, @timeline.clocks, models, first)
}

// Older models were in no knot, and the newcomers declared none.
proof fn newcomers_make_no_knot(
  before: [ModelClock],
  clocks: [ModelClock],
  models: [Model],
  first: Int,
) {
  require first >= 0, clocks.size == first + models.size, have_same_times(clocks, before)
  require have_no_instant_knot(before)
  require every group: List<Id> { not is_declared_knot(models, first, group) }
  require every to in first..clocks.size { is_as_declared(clocks[to], models, first, to) }
  require every to in 0..first {
    identical(clocks[to].inputs, before[to].inputs)
      and every from, _ in before[to].inputs { from < first }
  }

  claim have_no_instant_knot(clocks)

  prove every group: List<Id> {
    if is_instant_knot(clocks, group) { is_declared_knot(models, first, group) }
  } by {
    older = group.filter(id => id < first)

    // No newcomer feeds an older model, so any of those would have been a knot already.
    prove every id in older {
      any input in older { before[id].inputs.get(input) == 0 }
    }

    // So the whole group is newcomers.
    prove not is_instant_knot(before, older) and every id in group { id >= first }
  }
}

fn inputs_by_id(model: Model, ids: Map<Text, Id>, names: ProofOnly<List<Text>>) -> Map<Id, Delay> {
  proved require every name, id in ids { id < names.size and names[id] == name }
  proved require every id, name in names { ids.get(name) == id }
  proved require model.has_one_delay_each()
  proved require every name: Text {
    if model.has_input(name) { ids.has(name) }
  }

  claim every from, _ in result { from < names.size }
  claim every from, name in names {
    every delay: Delay { (result.get(from) == delay) == model.declares(name, delay) }
  }

  var delays = Map<Id, Delay>()
  for at, name in model.inputs {
    invariant every from, delay in delays {
      from < names.size and model.declares(names[from], delay)
    }

    invariant every done in model.inputs[..at] { delays.has(ids[done]) }

    delays[ids[name]] = 0
  }

  for at, input in model.delayed_inputs {
    invariant every from, delay in delays {
      from < names.size and model.declares(names[from], delay)
    }

    invariant every name in model.inputs { delays.has(ids[name]) }
    invariant every done in model.delayed_inputs[..at] { delays.has(ids[done.name]) }

    delays[ids[input.name]] = input.delay
  }

  delays
}

// In a loop whose total is zero, each model would wait forever for the one before it. No lookahead
// or delay is negative, so in such a loop each of them is zero.
fn check_loops(models: [Model], first: Id) fails Refusal {
  proved require have_distinct_names(models) and first + models.size <= Size.largest()
  claim if succeeds {
    every group: List<Id> { not is_declared_knot(models, first, group) }
  } else {
    fails :zero_lookahead_loop(names) and is_declared_loop(models, names)
  }

  if find_loop(instant_wiring(models, first)) is some(ids) {
    fail :zero_lookahead_loop(ids.map(id => models[id - first].name))
  }
}

// The links with no delay between the newcomers that have no lookahead, by the ids that they'll
// get.
fn instant_wiring(models: [Model], first: Id) -> Wiring {
  proved require have_distinct_names(models) and first + models.size <= Size.largest()
  claim every id: Id { result.has(id) == is_instant_newcomer(models, first, id) }
  claim every to, inputs in result {
    every from, _ in result { inputs.has(from) == declares_input(models, first, from, to) }
  }

  var ids = Map<Text, Id>(), wiring = Wiring()
  for at, model in models {
    invariant every name, id in ids { first <= id < first + at and models[id - first].name == name }
    invariant every i in 0..at {
      models[i].lookahead > 0 or ids.get(models[i].name) == first + i
    }

    if model.lookahead == 0 { ids[model.name] = first + at }
  }

  for at, model in models {
    invariant every id: Id {
      wiring.has(id) == (id < first + at and is_instant_newcomer(models, first, id))
    }

    invariant every to, inputs in wiring {
      every from: Id {
        if is_instant_newcomer(models, first, from) {
          inputs.has(from) == declares_input(models, first, from, to)
        }
      }
    }

    if model.lookahead == 0 {
      wiring[first + at] = model.instant_inputs().filter_map(name => ids.get(name))
    }
  }

  wiring
}

fn Model.instant_inputs(self) -> List<Text> {
  claim every name: Text { result.has(name) == @declares(name, 0) }

  @inputs + @delayed_inputs.filter(input => input.delay == 0).map(input => input.name)
}
