import random { Rng }
import timegrant { Coordinator, Delay, Lookahead, Model, Refusal }
import ./helpers { declared_inputs, delayed, grants, reported_loop, started }

fn control_loop(plant_lookahead: Lookahead) -> List<Model> {
  [
    Model { name: "sensor", lookahead: 0, inputs: ["plant"] },
    Model { name: "controller", lookahead: 0, inputs: ["sensor"] },
    Model { name: "plant", lookahead: plant_lookahead, inputs: ["controller"] },
  ]
}

test "a loop with no lookahead is rejected, and its models are named in order" {
  expect Coordinator<Text>.new(control_loop(0)) fails :zero_lookahead_loop([
    "sensor", "controller", "plant",
  ])
}

test "one tick of lookahead anywhere in a loop keeps it moving" {
  var plant = Coordinator<Text>.new(control_loop(1))
  for time in 0..3 {
    for name in ["sensor", "controller", "plant"] {
      expect grants(edit plant) == "{name} {time}"
      plant.request_step(name, time + 1)
    }
  }
}

test "which of two loops is named doesn't depend on a model's other inputs" {
  bystanders = List.filled_by(each(0, 10), index => "bystander{index}")
  (first, last) = each(("left", "right"), ("right", "left"))
  var plant = Coordinator<Text>.new(bystanders.map(name => Model { name, lookahead: 1 }))
  plant.admit([
    Model { name: "fork", lookahead: 0 },
    Model { name: "left", lookahead: 0, inputs: ["fork"] },
    Model { name: "right", lookahead: 0, inputs: ["fork"] },
    Model { name: "join", lookahead: 0, inputs: bystanders + [first, last] },
  ])

  expect reported_loop(() => plant.connect("join", "fork")) == ["fork", last, "join"]
}

fn has_instant_input(model: Model, name: Str) -> Bool {
  declared_inputs(model).has(delayed(name, 0))
}

// Whether a walk of this many links can end at the model, with no lookahead or delay on the way.
// One that has as many links as there are models must have gone around a loop.
fn ends_instant_walk(models: [Model], model: Model, links: Int) -> Bool {
  if model.lookahead > 0 { return false }
  links == 0
    or models.any(
      input => has_instant_input(model, input.name) and ends_instant_walk(models, input, links - 1)
    )
}

fn has_instant_loop(models: [Model]) -> Bool {
  models.any(model => ends_instant_walk(models, model, models.size))
}

// `models` is what the call would leave. It has to be refused just if they have a loop whose
// total is zero, and then has to name one.
fn expect_loop_verdict(models: [Model], call: fn() fails Refusal) {
  members = reported_loop(call)
  expect members.is_empty() != has_instant_loop(models)
  expect Set.of(members).size == members.size
  for index, name in members {
    next = members[(index + 1) % members.size]
    expect models.any(
      model => model.name == next and model.lookahead == 0 and has_instant_input(model, name)
    )
  }
}

test "of all setups of three models, just those with such a loop are rejected" {
  names: List<Text> = ["a", "b", "c"]
  for setup in 0..1 << 12 {
    // Each model has four bits: one for each possible input, and one for its lookahead.
    var models = List<Model>()
    for index, name in names {
      bits = (setup >> (4 * index)) & 15
      inputs = [0, 1, 2].filter(input => (bits >> input) & 1 == 1).map(input => names[input])
      models.push(Model { name, lookahead: bits >> 3, inputs })
    }

    expect_loop_verdict(models, () => { _ = Coordinator<Text>.new(models) })
  }
}

data NumberedLink { from: Int, to: Int, delay: Delay }

const wiring_count = 3.pow(9)

// One of the ways to link three models. Each possible link has a digit of the number in base 3,
// which is its delay, or 2 if it's left out.
fn links_of(wiring: Int) -> List<NumberedLink> {
  var links = List<NumberedLink>()
  for place in 0..9 {
    digit = wiring / 3.pow(place) % 3
    if digit < 2 {
      links.push(NumberedLink { from: place / 3, to: place % 3, delay: digit })
    }
  }

  links
}

test "of all ways to link three models with no lookahead, just those with such a loop are refused" {
  set_time_limit(120s)
  names: List<Text> = ["a", "b", "c"]
  for wiring in 0..wiring_count {
    var models = names.map(name => Model { name, lookahead: 0 })
    var plant = Coordinator<Text>.new(models)
    for NumberedLink { from, to, delay } in links_of(wiring) {
      had_loop = has_instant_loop(models)
      models[to].delayed_inputs.push(delayed(names[from], delay))
      if not had_loop {
        expect_loop_verdict(models, () => plant.connect(names[from], names[to], delay))
      }
    }

    expect_loop_verdict(models, () => { _ = Coordinator<Text>.new(models) })
  }
}

test "however three models are linked, just the requests that leave such a loop are refused" {
  set_time_limit(120s)
  names: List<Text> = ["a", "b", "c"]
  for wiring in 0..wiring_count {
    var models = names.map(name => Model { name, lookahead: 1 })
    for NumberedLink { from, to, delay } in links_of(wiring) {
      models[to].delayed_inputs.push(delayed(names[from], delay))
    }

    var plant = started(models)
    for index, name in names {
      models[index].lookahead = 0
      expect_loop_verdict(models, () => plant.request_step(name, 1, lookahead: 0))
      if has_instant_loop(models) { models[index].lookahead = 1 }
    }
  }
}

// Most have no lookahead, and they have about one input each, so loops of any length turn up.
fn random_newcomers(edit rng: Rng, present: [Model]) -> List<Model> {
  new_names = List.filled_by(rng.between(1, 8), index => "m{present.size + index}")
  names = present.map(model => model.name) + new_names
  new_names.map(name => Model {
    name,
    lookahead: if rng.chance(0.8) { 0 } else { 1 },
    inputs: List.filled_by(rng.below(3), _ => names[rng.below(names.size)]),
  })
}

test "in a network that grows, just the calls that would close such a loop are refused" {
  var rng = random.new(each(0..300)), plant = Coordinator<Text>.new([]), models = List<Model>()
  while models.size < 10 {
    newcomers = random_newcomers(edit rng, models)
    expect_loop_verdict(models + newcomers, () => plant.admit(newcomers))
    if has_instant_loop(newcomers) { continue }
    models += newcomers

    for _ in 0..4 {
      (from, to) = (rng.below(models.size), rng.below(models.size))
      var linked = copy models
      linked[to].inputs.push_unique(models[from].name)
      expect_loop_verdict(linked, () => plant.connect(models[from].name, models[to].name))
      if not has_instant_loop(linked) { models = linked }
    }
  }
}
