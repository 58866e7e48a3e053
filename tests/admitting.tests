import timegrant { Coordinator, LateLink, Model, Wait, max_time }
import ./helpers { grants, pump_and_tank, started }

const after_max_time = max_time + 1

test "setup refuses a repeated name and an unknown input" {
  pump = Model { name: "pump", lookahead: 1 }
  expect Coordinator<Text>.new([pump, pump]) fails :name_taken("pump")
  expect Coordinator<Text>.new([Model { ..pump, inputs: ["well"] }]) fails :unknown_model("well")
}

test "a newcomer's first grant waits for its inputs, and carries what they've sent it" {
  var plant = pump_and_tank()
  plant.admit([Model { name: "meter", lookahead: 1, inputs: ["pump"], start: 20 }])
  expect plant.status("meter") == :waiting(Wait { time: 20, neighbor: "pump", promise: 5 })
  plant.send("pump", "meter", 5, "flow")
  plant.request_step("pump", 16)
  expect grants(edit plant) == "pump 16, meter 20 (flow)"
}

test "a newcomer has to catch up before it can feed a model that's ahead" {
  var plant = pump_and_tank()
  plant.request_step("tank", 4)
  plant.admit([Model { name: "rain", lookahead: 1, start: 3 }])
  expect grants(edit plant) == "rain 3, tank 4"
  expect plant.connect("rain", "tank") fails :sender_behind(LateLink { promise: 4, needed: 5, .. })

  plant.request_step("rain", 4)
  plant.connect("rain", "tank")
  expect plant.listeners("rain") == ["tank"]
}

test "a new input can't wake a model sooner than that model has promised" {
  var plant = pump_and_tank()
  plant.request_step("pump", 100)
  plant.request_next_event("tank", until: 1000)
  expect plant.promise("tank") == 106
  plant.admit([
    Model { name: "rain", lookahead: 1, start: 50 },
    Model { name: "hose", lookahead: 0, start: plant.earliest_input("tank") },
  ])

  expect plant.connect("rain", "tank") fails :sender_behind(LateLink { needed: 105, .. })
  plant.connect("hose", "tank")
  expect plant.promise("tank") == 106
}

test "a grant that was ready but not collected waits for a new input" {
  var plant = pump_and_tank()
  plant.request_step("tank", 4)
  plant.admit([Model { name: "rain", lookahead: 2 }])
  plant.connect("rain", "tank")
  expect grants(edit plant) == "rain 0"
  plant.send("rain", "tank", 2, "drizzle")
  plant.request_step("rain", 3)
  expect grants(edit plant) == "rain 3, tank 4 (drizzle)"
}

test "a loop with no lookahead can't be made midway either" {
  var plant = started([Model { name: "sensor", lookahead: 0 }])
  plant.admit([Model { name: "filter", lookahead: 0, inputs: ["sensor"], start: 9 }])
  expect plant.connect("filter", "sensor") fails :zero_lookahead_loop(["sensor", "filter"])
  echo = Model { name: "echo", lookahead: 0, inputs: ["echo"] }
  expect plant.admit([echo]) fails :zero_lookahead_loop(["echo"])
}

test "a group with one bad model admits nobody" {
  var plant = pump_and_tank()
  _ = plant.retire("pump")
  rain = Model { name: "rain", lookahead: 1 }
  meter = Model { name: "meter", lookahead: 1, inputs: ["pump"] }
  expect plant.admit([rain, meter]) fails :retired("pump")
  expect plant.admit([rain, Model { name: "pump", lookahead: 1 }]) fails :name_taken("pump")
  expect plant.status("rain") fails :unknown_model("rain")
}

test "a model that has been granted the last time needs a new input to promise more than that" {
  var plant = started([Model { name: "tank", lookahead: 1, start: max_time }])
  expect plant.earliest_input("tank") fails :past_max_time(after_max_time)
  plant.admit([
    Model { name: "rain", lookahead: 0, start: max_time },
    Model { name: "hose", lookahead: 1, start: max_time },
  ])

  expect plant.connect("rain", "tank") fails :sender_behind(LateLink { needed: after_max_time, .. })
  plant.connect("hose", "tank")
}

fn add_spare(edit plant: Coordinator<Text>) {
  plant.admit([Model { name: "spare", lookahead: 5, start: plant.earliest_input("tank") }])
  plant.connect("spare", "tank")
}

test "a replacement that comes after the last time is refused, and doesn't crash its caller" {
  var plant = pump_and_tank()
  plant.request_next_event("tank", until: max_time)
  _ = plant.retire("pump")
  expect grants(edit plant) == "tank {max_time}"
  expect add_spare(edit plant) fails :past_max_time(_)
}

test "an idle model's only input has to be replaced before it retires, and not after" {
  var plant = pump_and_tank()
  plant.request_next_event("tank", until: 1000)
  var too_late = copy plant
  _ = too_late.retire("pump")
  expect too_late.earliest_input("tank") == 1000

  add_spare(edit plant)
  _ = plant.retire("pump")
  expect grants(edit plant) == "spare 5"
}
