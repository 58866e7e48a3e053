import timegrant { Coordinator, Model, Wait }
import ./helpers { delayed, grants, started }

test "a wait names the input that has promised least" {
  var plant = started([
    Model { name: "tank", lookahead: 1, inputs: ["pump", "valve"] },
    Model { name: "pump", lookahead: 10 },
    Model { name: "valve", lookahead: 3 },
  ])

  plant.request_step("tank", 10)
  expect plant.status("tank") == :waiting(Wait { time: 10, neighbor: "valve", promise: 3 })
  plant.request_step("valve", 8)
  expect plant.status("tank") == :waiting(Wait { time: 10, neighbor: "pump", promise: 10 })
  expect plant.status("pump") == :running(0)
  plant.request_step("pump", 1)
  expect plant.status("tank") == :ready(10)
}

test "a wait names the input whose link has promised least" {
  var plant = started([
    Model { name: "far", lookahead: 1 },
    Model { name: "near", lookahead: 5 },
    Model { name: "tank", lookahead: 1, inputs: ["near"], delayed_inputs: [delayed("far", 10)] },
  ])

  plant.request_step("tank", 20)
  expect plant.promise("far") == 1
  expect plant.status("tank") == :waiting(Wait { time: 20, neighbor: "near", promise: 5 })
  plant.request_step("near", 6)
  expect plant.status("tank") == :waiting(Wait { time: 20, neighbor: "far", promise: 11 })
  plant.request_step("far", 10)
  expect plant.status("tank") == :waiting(Wait { time: 20, neighbor: "near", promise: 11 })
}

test "when the neighbor that's blamed retires, the wait passes to the next slowest" {
  var plant = started([
    Model { name: "a", lookahead: 1 },
    Model { name: "b", lookahead: 2 },
    Model { name: "c", lookahead: 3 },
    Model { name: "hub", lookahead: 1, inputs: ["a", "b", "c"] },
  ])

  plant.request_step("hub", 10)
  expect plant.status("hub") == :waiting(Wait { time: 10, neighbor: "a", promise: 1 })
  _ = plant.retire("a")
  expect plant.status("hub") == :waiting(Wait { time: 10, neighbor: "b", promise: 2 })
  plant.request_step("c", 8)
  expect plant.status("hub") == :waiting(Wait { time: 10, neighbor: "b", promise: 2 })
  plant.request_step("b", 8)
  expect plant.status("hub") == :waiting(Wait { time: 10, neighbor: "b", promise: 10 })
  expect grants(edit plant) == "b 8, c 8"

  plant.request_step("b", 9)
  expect grants(edit plant) == "b 9, hub 10"
}

test "even a first grant waits for an input with no lookahead" {
  var plant = Coordinator<Text>.new([
    Model { name: "gauge", lookahead: 0, inputs: ["sensor"] },
    Model { name: "sensor", lookahead: 0 },
  ])

  expect grants(edit plant) == "sensor 0"
  plant.send("sensor", "gauge", 0, "initial")
  plant.request_step("sensor", 1)
  expect grants(edit plant) == "gauge 0 (initial), sensor 1"
}

test "waits and grants that tie go by admission, and messages that tie go by name" {
  var plant = started([
    Model { name: "valve", lookahead: 5 },
    Model { name: "pump", lookahead: 5 },
    Model { name: "tank", lookahead: 1, inputs: ["pump", "valve"] },
  ])

  plant.request_step("tank", 5)
  expect plant.status("tank") == :waiting(Wait { time: 5, neighbor: "valve", promise: 5 })
  plant.send("valve", "tank", 5, "one")
  plant.send("pump", "tank", 5, "two")
  plant.send("pump", "tank", 5, "three")
  plant.request_step("pump", 1)
  plant.request_step("valve", 1)
  expect grants(edit plant) == "valve 1, pump 1, tank 5 (two three one)"
}
