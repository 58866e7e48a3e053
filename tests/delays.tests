import timegrant {
  Coordinator, DelayConflict, EarlySend, Input, LateLink, Link, Model, Wait, end_of_time, max_time,
}
import ./helpers { delayed, grants, pump_and_tank, source_valve_and_tank, started }

test "a slow link lets its receiver run ahead, and doesn't slow a quick one" {
  var plant = started([
    Model { name: "pump", lookahead: 2 },
    Model { name: "gauge", lookahead: 1, inputs: ["pump"] },
    Model { name: "tank", lookahead: 1, delayed_inputs: [delayed("pump", 10)] },
  ])

  expect plant.promise("pump") == 2
  plant.send("pump", "gauge", 2, "flow")
  expect plant.send("pump", "tank", 11, "water") fails :breaks_lookahead(EarlySend {
    earliest: 12,
    ..,
  })

  plant.send("pump", "tank", 12, "water")

  plant.request_step("tank", 11)
  expect grants(edit plant) == "tank 11"
  plant.request_step("tank", 12)
  expect plant.status("tank") == :waiting(Wait { time: 12, neighbor: "pump", promise: 12 })
  plant.request_step("pump", 1)
  expect grants(edit plant) == "pump 1, tank 12 (water)"

  expect plant.delay("pump", "tank") == 10 and plant.delay("pump", "gauge") == 0
  expect plant.delay("tank", "pump") fails :not_an_input(_)
}

test "delays add up along a chain" {
  var plant = source_valve_and_tank(valve_lookahead: 2)
  plant.request_next_event("valve", until: 100)
  expect plant.promise("valve") == 13
  plant.request_step("tank", 17)
  expect grants(edit plant) == "tank 17"
  plant.request_step("tank", 18)
  expect plant.status("tank") == :waiting(Wait { time: 18, neighbor: "valve", promise: 18 })
}

// The plant and its controller feed each other, and a gauge listens from outside the loop.
fn gauged_loop(reading: Input) -> List<Model> {
  [
    Model { name: "plant", lookahead: 0, inputs: ["controller"] },
    Model { name: "controller", lookahead: 0, delayed_inputs: [reading] },
    Model { name: "gauge", lookahead: 0, inputs: ["plant"] },
  ]
}

test "a loop with no lookahead is accepted if it has a delay" {
  expect Coordinator<Text>.new(gauged_loop(Input { name: "plant" })) fails :zero_lookahead_loop([
    "plant", "controller",
  ])

  var site = Coordinator<Text>.new(gauged_loop(delayed("plant", 5)))
  expect grants(edit site) == "controller 0"
  site.request_step("controller", 10)
  expect grants(edit site) == "plant 0"
  site.request_step("plant", 10)
  expect grants(edit site) == "gauge 0, controller 10"
}

test "the loop that's named midway is the one with no delay, though another is shorter" {
  var site = Coordinator<Text>.new(gauged_loop(delayed("plant", 5)))
  expect site.connect("gauge", "controller") fails :zero_lookahead_loop([
    "controller", "plant", "gauge",
  ])
  site.connect("gauge", "controller", delay: 1)
}

test "an input may be declared twice only with the same delay" {
  pump = Model { name: "pump", lookahead: 1 }
  tank = Model { name: "tank", lookahead: 1, delayed_inputs: [delayed("pump", 3)] }
  expect Coordinator<Text>.new([
    pump,
    Model { ..tank, inputs: ["pump"] },
  ]) fails :conflicting_delays(DelayConflict {
    sender: "pump",
    receiver: "tank",
    first: 0,
    second: 3,
  })

  twice = Model { ..tank, delayed_inputs: [delayed("pump", 3), delayed("pump", 3)] }
  plant = Coordinator<Text>.new([pump, twice])
  expect plant.listeners("pump") == ["tank"] and plant.delay("pump", "tank") == 3
}

test "a newcomer's delays are checked and kept as they are at setup" {
  var plant = pump_and_tank()
  meter = Model { name: "meter", lookahead: 1, start: 8, delayed_inputs: [delayed("pump", 4)] }
  expect plant.admit([
    Model { ..meter, delayed_inputs: [delayed("pump", 4), delayed("pump", 2)] },
  ]) fails :conflicting_delays(DelayConflict { first: 4, second: 2, .. })

  expect plant.admit([
    Model { ..meter, delayed_inputs: [delayed("well", 4)] },
  ]) fails :unknown_model("well")

  plant.admit([meter])
  expect grants(edit plant) == "meter 8"
  _ = plant.retire("pump")
  expect plant.admit([Model { ..meter, name: "spare" }]) fails :retired("pump")
}

test "a sum that's past the end of time is reported as that" {
  var plant = Coordinator<Text>.new([
    Model { name: "pump", lookahead: max_time, start: max_time },
    Model { name: "tank", lookahead: 0, delayed_inputs: [delayed("pump", max_time)] },
  ])

  expect plant.next_grant() is some(first) and first.model == "tank" and first.time == 0
  plant.request_next_event("tank", until: max_time)
  expect grants(edit plant) == "pump {max_time}, tank {max_time}"
  expect end_of_time == Int.max_value()
  expect plant.send("pump", "tank", max_time, "water") fails :breaks_lookahead(EarlySend {
    earliest: end_of_time,
    ..,
  })

  plant.connect("pump", "tank", delay: max_time)
  plant.request_next_event("tank", until: max_time)
  _ = plant.retire("pump")
  expect grants(edit plant) == "tank {max_time}"
}

test "a sender that's behind may join over a long enough link, which then keeps its delay" {
  var plant = started([Model { name: "tank", lookahead: 1, start: 20 }])
  plant.admit([Model { name: "rain", lookahead: 1 }])
  expect plant.connect("rain", "tank", delay: 19) fails :sender_behind(LateLink {
    promise: 20,
    needed: 21,
    ..,
  })

  plant.connect("rain", "tank", delay: 20)
  plant.connect("rain", "tank", delay: 20)
  expect plant.connect("rain", "tank", delay: 25) fails :conflicting_delays(DelayConflict {
    first: 20,
    second: 25,
    ..,
  })

  expect plant.connect("rain", "tank") fails :conflicting_delays(DelayConflict {
    first: 20,
    second: 0,
    ..,
  })

  expect plant.delay("rain", "tank") == 20

  expect grants(edit plant) == "rain 0"
  expect plant.send("rain", "tank", 20, "drizzle") fails :breaks_lookahead(EarlySend {
    earliest: 21,
    ..,
  })

  plant.send("rain", "tank", 21, "drizzle")
}

test "asking for a delay is refused unless both models are live, and linked that way round" {
  var plant = pump_and_tank()
  expect plant.delay("pump", "tank") == 0
  expect plant.delay("tank", "pump") fails :not_an_input(Link { sender: "tank", receiver: "pump" })
  expect plant.delay("well", "tank") fails :unknown_model("well")
  expect plant.delay("pump", "well") fails :unknown_model("well")

  _ = plant.retire("pump")
  expect plant.delay("pump", "tank") fails :retired("pump")
  expect plant.delay("tank", "pump") fails :retired("pump")
}

test "a model with no lookahead can be its own input over a link with a delay" {
  var plant = started([Model { name: "timer", lookahead: 0 }])
  expect plant.connect("timer", "timer") fails :zero_lookahead_loop(["timer"])
  plant.connect("timer", "timer", delay: 1)
  expect plant.connect("timer", "timer") fails :conflicting_delays(_)

  plant.send("timer", "timer", 60, "ring")
  plant.request_next_event("timer", until: max_time)
  expect grants(edit plant) == "timer 60 (ring)"
}
