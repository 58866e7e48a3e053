import timegrant { Coordinator, Model, Wait, max_time }
import ./helpers { grants, pump_and_tank, started }

test "a step delivers the messages up to its end, and keeps the later ones" {
  var plant = pump_and_tank()
  plant.send("pump", "tank", 11, "late")
  plant.send("pump", "tank", 10, "shut")
  plant.send("pump", "tank", 5, "open")
  plant.request_step("pump", 30)
  plant.request_step("tank", 10)
  expect grants(edit plant) == "tank 10 (open shut), pump 30"

  plant.request_step("tank", 20)
  expect grants(edit plant) == "tank 20 (late)"
}

test "a wait names the input that has promised least" {
  var plant = started([
    Model { name: "tank", lookahead: 1, inputs: ["pump", "valve"] },
    Model { name: "pump", lookahead: 10 },
    Model { name: "valve", lookahead: 3 },
  ])

  plant.request_step("tank", 10)
  expect plant.status("tank") == :waiting(Wait { time: 10, neighbor: "valve", promise: 3 })
  plant.request_step("valve", 8)
  expect plant.status("tank") == :waiting(Wait { time: 10, neighbor: "pump", promise: 10 })
  expect plant.status("pump") == :running(0)
  plant.request_step("pump", 1)
  expect plant.status("tank") == :ready(10)
}

test "even a first grant waits for an input with no lookahead" {
  var plant = Coordinator<Text>.new([
    Model { name: "gauge", lookahead: 0, inputs: ["sensor"] },
    Model { name: "sensor", lookahead: 0 },
  ])

  expect grants(edit plant) == "sensor 0"
  plant.send("sensor", "gauge", 0, "initial")
  plant.request_step("sensor", 1)
  expect grants(edit plant) == "gauge 0 (initial), sensor 1"
}

test "a send inside the lookahead is refused, even if the receiver is far behind" {
  var plant = pump_and_tank()
  plant.request_step("pump", 100)
  expect grants(edit plant) == "pump 100"
  expect plant.send("pump", "tank", 104, "early") fails :breaks_lookahead(_)
  plant.send("pump", "tank", 105, "open")
}

test "a send needs a declared input and a running sender" {
  var plant = pump_and_tank()
  expect plant.send("tank", "pump", 9, "full") fails :not_an_input(_)
  expect plant.send("pump", "tnak", 9, "open") fails :unknown_model("tnak")
  plant.request_step("pump", 1)
  expect plant.send("pump", "tank", 9, "open") fails :still_waiting("pump")
}

test "a model may ask for its own time again, but can't go back or withdraw a request" {
  var plant = pump_and_tank()
  plant.request_step("pump", 10)
  expect plant.request_step("pump", 5) fails :still_waiting("pump")
  expect grants(edit plant) == "pump 10"
  expect plant.request_step("pump", 9) fails :cannot_rewind(_)
  plant.request_step("pump", 10)
  expect grants(edit plant) == "pump 10"
  expect plant.promise("pump") == 15
}

test "setup refuses a repeated name and an unknown input" {
  pump = Model { name: "pump", lookahead: 1 }
  expect Coordinator<Text>.new([pump, pump]) fails :name_taken("pump")
  expect Coordinator<Text>.new([Model { ..pump, inputs: ["well"] }]) fails :unknown_model("well")
}

test "the last time and the longest lookahead don't overflow" {
  var plant = started([Model { name: "pump", lookahead: max_time, inputs: ["pump"] }])
  plant.send("pump", "pump", max_time, "last")
  plant.request_step("pump", max_time)
  expect grants(edit plant) == "pump {max_time} (last)"
  expect plant.promise("pump") == 2 * max_time
}

test "a time that's out of range is refused" {
  var plant = pump_and_tank()
  (negative, huge) = each((-1, max_time + 1), (Int.min_value(), Int.max_value()))
  expect plant.send("pump", "tank", negative, "open") fails :breaks_lookahead(_)
  expect plant.request_step("pump", negative) fails :cannot_rewind(_)
  expect plant.send("pump", "tank", huge, "open") fails :past_max_time(_)
  expect plant.request_next_event("pump", until: huge) fails :past_max_time(_)
}

test "a refusal says what would have been accepted" {
  var plant = pump_and_tank(), reason = ""
  plant.send("pump", "tank", 4, "open") catch refusal { reason = "{refusal}" }
  expect reason == "pump can't send to tank for 4, as that link's earliest time is 5"
  plant.send("pump", "tank", 5, "open")
}

test "waits and grants that tie go by admission, and messages that tie go by name" {
  var plant = started([
    Model { name: "valve", lookahead: 5 },
    Model { name: "pump", lookahead: 5 },
    Model { name: "tank", lookahead: 1, inputs: ["pump", "valve"] },
  ])

  plant.request_step("tank", 5)
  expect plant.status("tank") == :waiting(Wait { time: 5, neighbor: "valve", promise: 5 })
  plant.send("valve", "tank", 5, "one")
  plant.send("pump", "tank", 5, "two")
  plant.send("pump", "tank", 5, "three")
  plant.request_step("pump", 1)
  plant.request_step("valve", 1)
  expect grants(edit plant) == "valve 1, pump 1, tank 5 (two three one)"
}
