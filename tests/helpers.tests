import timegrant { Coordinator, Input, Lookahead, Model, Refusal, Time }

// Collects every grant that's ready, and writes them as in "pump 5, tank 10 (open shut)", with each
// one's payloads in the parentheses.
pub fn grants(edit coordinator: Coordinator<Text>) -> Text {
  var lines = List<Text>()
  while coordinator.next_grant() is some(grant) {
    payloads = grant.messages.map(message => message.payload).join(" ")
    lines.push(
      "{grant.model} {grant.time}" + if payloads.is_empty() { "" } else { " ({payloads})" }
    )
  }

  lines.join(", ")
}

// Sets up the models, and grants their starts as far as that's safe.
pub fn started(models: [Model]) -> Coordinator<Text> {
  var coordinator = Coordinator<Text>.new(models)
  _ = grants(edit coordinator)
  coordinator
}

// The pump feeds the tank, and both are running at time 0.
pub fn pump_and_tank(pump_lookahead: Lookahead = 5) -> Coordinator<Text> {
  started([
    Model { name: "pump", lookahead: pump_lookahead },
    Model { name: "tank", lookahead: 1, inputs: ["pump"] },
  ])
}

pub fn declared_inputs(model: Model) -> List<Input> {
  model.delayed_inputs + model.inputs.map(name => Input { name, delay: 0 })
}

pub fn reason(call: fn() fails Refusal) -> Text {
  call() catch refusal { return "{refusal}" }
  "accepted"
}
