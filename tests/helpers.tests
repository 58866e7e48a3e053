// The networks that several files of tests set up, and ways to read a Coordinator's answers.

import timegrant { Coordinator, Delay, Input, Lookahead, Model, Refusal }

// Collects every grant that's ready, and writes them as in "pump 5, tank 10 (open shut)", with each
// one's payloads in the parentheses.
pub fn grants(edit coordinator: Coordinator<Text>) -> Text {
  var lines = List<Text>()
  while coordinator.next_grant() is some(grant) {
    payloads = grant.messages.map(message => message.payload).join(" ")
    lines.push(
      "{grant.model} {grant.time}" + if payloads.is_empty() { "" } else { " ({payloads})" }
    )
  }

  lines.join(", ")
}

pub fn reason(call: fn() fails Refusal) -> Text {
  call() catch refusal { return "{refusal}" }
  "accepted"
}

// It's empty if the call is accepted.
pub fn reported_loop(call: fn() fails Refusal) -> List<Text> {
  call() catch :zero_lookahead_loop(names) { return names }
  []
}

pub fn delayed(name: Str, delay: Delay) -> Input { Input { name, delay } }

pub fn declared_inputs(model: Model) -> List<Input> {
  model.delayed_inputs + model.inputs.map(name => delayed(name, 0))
}

// Sets up the models, and grants their starts as far as that's safe.
pub fn started(models: [Model]) -> Coordinator<Text> {
  var coordinator = Coordinator<Text>.new(models)
  _ = grants(edit coordinator)
  coordinator
}

// The pump feeds the tank, and both are running at time 0.
pub fn pump_and_tank(pump_lookahead: Lookahead = 5) -> Coordinator<Text> {
  started([
    Model { name: "pump", lookahead: pump_lookahead },
    Model { name: "tank", lookahead: 1, inputs: ["pump"] },
  ])
}

// Each feeds the next over a link with a delay, and all are running at time 0.
pub fn source_valve_and_tank(valve_lookahead: Lookahead) -> Coordinator<Text> {
  started([
    Model { name: "source", lookahead: 1 },
    Model { name: "valve", lookahead: valve_lookahead, delayed_inputs: [delayed("source", 10)] },
    Model { name: "tank", lookahead: 1, delayed_inputs: [delayed("valve", 5)] },
  ])
}

// The models are named m0, m1 and so on, and each feeds the next.
pub fn chain(size: Size, lookahead: Lookahead) -> List<Model> {
  List.filled_by(size, index => Model {
    name: "m{index}",
    lookahead,
    inputs: if index == 0 { [] } else { ["m{index - 1}"] },
  })
}

// A chain whose last model feeds its first.
pub fn ring(size: Size, lookahead: Lookahead) -> List<Model> {
  var models = chain(size, lookahead)
  models[0].inputs.push(models[size - 1].name)
  models
}
