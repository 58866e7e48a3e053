// The terms for the claims on setup and `admit`, and on their steps in core/admission.stet.

part of timegrant

// What a model declares.

spec fn Model.has_input(self, name: Str) -> Bool {
  @inputs.has(name) or any input in @delayed_inputs { input.name == name }
}

spec fn Model.declares(self, name: Str, delay: Delay) -> Bool {
  (delay == 0 and @inputs.has(name))
    or any input in @delayed_inputs { input.name == name and input.delay == delay }
}

spec fn Model.has_one_delay_each(self) -> Bool {
  every input in @delayed_inputs {
    (input.delay == 0 or not @inputs.has(input.name))
      and every other in @delayed_inputs { other.name != input.name or other.delay == input.delay }
  }
}

// When a group is accepted.

spec fn has_name(models: [Model], name: Str) -> Bool {
  any model in models { model.name == name }
}

spec fn have_distinct_names(models: [Model]) -> Bool {
  every i, model in models {
    every j in 0..i { models[j].name != model.name }
  }
}

spec fn Coordinator.are_names_free(self, models: [Model]) -> Bool {
  have_distinct_names(models) and every model in models { not @ids.has(model.name) }
}

spec fn Coordinator.are_inputs_known(self, models: [Model]) -> Bool {
  every model in models {
    every name: Text {
      if model.has_input(name) { has_name(models, name) or @is_live(name) }
    }
  }
}

spec fn are_self_contained(models: [Model]) -> Bool {
  every model in models {
    every name: Text {
      if model.has_input(name) { has_name(models, name) }
    }
  }
}

// No model declares an input with two different delays.
spec fn delays_agree(models: [Model]) -> Bool {
  every model in models { model.has_one_delay_each() }
}

// Each of the named models has no lookahead, and has declared the one before it as an input with no
// delay.
spec fn is_declared_loop(models: [Model], names: [Text]) -> Bool {
  names.size > 0 and every i, name in names {
    any model in models {
      model.name == name and model.lookahead == 0 and model.declares(name_before(names, i), 0)
    }
  }
}

// How a newcomer stands once it's admitted.

spec fn Coordinator.is_newcomer(self, model: Model) -> Bool {
  @ids.has(model.name)
    and is_fresh(@clock_of(model.name), model)
    and @mail_for(model.name).size == 0
}

spec fn is_fresh(clock: ModelClock, model: Model) -> Bool {
  clock.lookahead == model.lookahead
    and clock.promise_floor == 0
    and clock.time == model.start
    and clock.phase is :awaiting_step
    and clock.granted is none
}

spec fn Coordinator.has_declared_inputs(self, model: Model) -> Bool {
  (every name: Text {
    if model.has_input(name) { @ids.has(name) }
  })
    and every from, name in @names {
      every delay: Delay {
        (@delay_of(from, @ids[model.name]) == delay) == model.declares(name, delay)
      }
    }
}

// Why the newcomers close no loop. These number them from `first`.

spec fn is_instant_newcomer(models: [Model], first: Int, id: Int) -> Bool {
  first <= id < first + models.size and models[id - first].lookahead == 0
}

spec fn declares_input(models: [Model], first: Int, from: Int, to: Int) -> Bool {
  first <= from < first + models.size
    and first <= to < first + models.size
    and models[to - first].declares(models[from - first].name, 0)
}

// The clock has the newcomer's lookahead, and no instant link from another that it didn't declare.
spec fn is_as_declared(clock: ModelClock, models: [Model], first: Int, to: Int) -> Bool {
  clock.lookahead == models[to - first].lookahead and every from in first..first + models.size {
    if clock.inputs.get(from) == 0 { declares_input(models, first, from, to) }
  }
}

spec fn is_declared_knot(models: [Model], first: Int, group: [Id]) -> Bool {
  group.size > 0 and every id in group {
    is_instant_newcomer(models, first, id)
      and any input in group { declares_input(models, first, input, id) }
  }
}
