import timegrant { Model, Wait }
import ./helpers { grants, pump_and_tank, started }

test "a request for the next event stops at each message, and then at its limit" {
  var plant = pump_and_tank()
  plant.send("pump", "tank", 20, "shut")
  plant.request_next_event("tank", until: 50)
  plant.send("pump", "tank", 7, "open")
  plant.request_step("pump", 100)
  expect grants(edit plant) == "tank 7 (open), pump 100"
  plant.request_next_event("tank", until: 50)
  expect grants(edit plant) == "tank 20 (shut)"
  plant.request_next_event("tank", until: 50)
  expect grants(edit plant) == "tank 50"
}

test "an event waits while another message for the same time could still come" {
  var plant = pump_and_tank()
  plant.request_next_event("tank", until: 50)
  plant.send("pump", "tank", 5, "open")
  expect plant.status("tank") == :waiting(Wait { time: 5, neighbor: "pump", promise: 5 })
  plant.send("pump", "tank", 5, "shut")
  plant.request_step("pump", 1)
  expect grants(edit plant) == "pump 1, tank 5 (open shut)"
}

test "a model that may be woken promises only as much as its inputs allow" {
  var plant = started([
    Model { name: "pump", lookahead: 5 },
    Model { name: "tank", lookahead: 1, inputs: ["pump"] },
    Model { name: "gauge", lookahead: 1, inputs: ["tank"] },
  ])

  plant.request_next_event("tank", until: 1000)
  plant.request_step("gauge", 20)
  expect plant.status("gauge") == :waiting(Wait { time: 20, neighbor: "tank", promise: 6 })

  // The tank passes the pump's new promise on, without being woken.
  plant.request_step("pump", 15)
  expect plant.promise("tank") == 21
  expect grants(edit plant) == "pump 15, gauge 20"
}

test "a model can schedule its own events by being its own input" {
  var plant = started([Model { name: "timer", lookahead: 1, inputs: ["timer"] }])
  plant.send("timer", "timer", 60, "ring")
  plant.request_next_event("timer", until: 1000)
  expect grants(edit plant) == "timer 60 (ring)"
}
