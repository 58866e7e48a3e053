import timegrant { Coordinator, Lookahead, Model }
import ./helpers { grants }

fn control_loop(plant_lookahead: Lookahead) -> List<Model> {
  [
    Model { name: "sensor", lookahead: 0, inputs: ["plant"] },
    Model { name: "controller", lookahead: 0, inputs: ["sensor"] },
    Model { name: "plant", lookahead: plant_lookahead, inputs: ["controller"] },
  ]
}

test "a loop with no lookahead is rejected, and its models are named in order" {
  expect Coordinator<Text>.new(control_loop(0)) fails :zero_lookahead_loop([
    "sensor", "controller", "plant",
  ])
}

test "one tick of lookahead anywhere in a loop keeps it moving" {
  var plant = Coordinator<Text>.new(control_loop(1))
  for time in 0..3 {
    for name in ["sensor", "controller", "plant"] {
      expect grants(edit plant) == "{name} {time}"
      plant.request_step(name, time + 1)
    }
  }
}

// Whether a walk of this many links can end at the model, through models with no lookahead. One
// that has as many links as there are models must have gone around a loop.
fn ends_instant_walk(models: [Model], model: Model, links: Int) -> Bool {
  if model.lookahead > 0 { return false }
  links == 0
    or models.any(
      input => model.inputs.has(input.name) and ends_instant_walk(models, input, links - 1)
    )
}

fn reported_loop(models: [Model]) -> List<Text> {
  _ = Coordinator<Text>.new(models) catch :zero_lookahead_loop(names) { return names }
  []
}

test "of all setups of three models, just those with such a loop are rejected" {
  names: List<Text> = ["a", "b", "c"]
  for setup in 0..1 << 12 {
    // Each model has four bits: one for each possible input, and one for its lookahead.
    var models = List<Model>()
    for index, name in names {
      bits = (setup >> (4 * index)) & 15
      inputs = [0, 1, 2].filter(input => (bits >> input) & 1 == 1).map(input => names[input])
      models.push(Model { name, lookahead: bits >> 3, inputs })
    }

    members = reported_loop(models)
    expect members.is_empty() != models.any(model => ends_instant_walk(models, model, 3))
    for index, name in members {
      next = members[(index + 1) % members.size]
      expect models.any(
        model => model.name == next and model.lookahead == 0 and model.inputs.has(name)
      )
    }
  }
}
