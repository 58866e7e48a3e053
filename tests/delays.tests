import timegrant { Coordinator, DelayConflict, EarlySend, LateLink, Link, Model, max_time }
import ./helpers { grants, pump_and_tank, started }

test "a sender that's behind may join over a long enough link, which then keeps its delay" {
  var plant = started([Model { name: "tank", lookahead: 1, start: 20 }])
  plant.admit([Model { name: "rain", lookahead: 1 }])
  expect plant.connect("rain", "tank", delay: 19) fails :sender_behind(LateLink {
    promise: 20,
    needed: 21,
    ..,
  })

  plant.connect("rain", "tank", delay: 20)
  plant.connect("rain", "tank", delay: 20)
  expect plant.connect("rain", "tank", delay: 25) fails :conflicting_delays(DelayConflict {
    first: 20,
    second: 25,
    ..,
  })

  expect plant.connect("rain", "tank") fails :conflicting_delays(DelayConflict {
    first: 20,
    second: 0,
    ..,
  })

  expect plant.delay("rain", "tank") == 20

  expect grants(edit plant) == "rain 0"
  expect plant.send("rain", "tank", 20, "drizzle") fails :breaks_lookahead(EarlySend {
    earliest: 21,
    ..,
  })

  plant.send("rain", "tank", 21, "drizzle")
}

test "asking for a delay is refused unless both models are live, and linked that way round" {
  var plant = pump_and_tank()
  expect plant.delay("pump", "tank") == 0
  expect plant.delay("tank", "pump") fails :not_an_input(Link { sender: "tank", receiver: "pump" })
  expect plant.delay("well", "tank") fails :unknown_model("well")
  expect plant.delay("pump", "well") fails :unknown_model("well")

  _ = plant.retire("pump")
  expect plant.delay("pump", "tank") fails :retired("pump")
  expect plant.delay("tank", "pump") fails :retired("pump")
}

test "a quiet loop whose whole total is one tick of delay reaches a distant event at once" {
  var plant = Coordinator<Text>.new([
    Model { name: "client", lookahead: 0 },
    Model { name: "server", lookahead: 0, inputs: ["client"] },
  ])

  plant.connect("server", "client", delay: 1)
  expect grants(edit plant) == "client 0"
  plant.request_next_event("client", until: max_time - 10)
  expect grants(edit plant) == "server 0"
  plant.request_next_event("server", until: max_time)
  expect grants(edit plant) == "client {max_time - 10}"
  expect plant.promise("server") == max_time - 10
}

test "a model with no lookahead can be its own input over a link with a delay" {
  var plant = started([Model { name: "timer", lookahead: 0 }])
  expect plant.connect("timer", "timer") fails :zero_lookahead_loop(["timer"])
  plant.connect("timer", "timer", delay: 1)
  expect plant.connect("timer", "timer") fails :conflicting_delays(_)

  plant.send("timer", "timer", 60, "ring")
  plant.request_next_event("timer", until: max_time)
  expect grants(edit plant) == "timer 60 (ring)"
}
