import timegrant { Coordinator, Model, end_of_time }
import ./helpers { grants, pump_and_tank, started }

test "a retired model holds nobody up, and what it sent still arrives" {
  var plant = pump_and_tank()
  plant.send("pump", "tank", 8, "shut")
  plant.request_step("tank", 100)
  expect plant.retire("pump").is_empty()
  expect plant.promise("pump") == end_of_time
  expect grants(edit plant) == "tank 100 (shut)"
}

test "retiring frees the models that were waiting through another" {
  var plant = started([
    Model { name: "pump", lookahead: 1 },
    Model { name: "tank", lookahead: 1, inputs: ["pump"] },
    Model { name: "gauge", lookahead: 1, inputs: ["tank"] },
  ])

  plant.request_next_event("tank", until: 1000)
  plant.request_step("gauge", 20)
  _ = plant.retire("pump")
  expect grants(edit plant) == "gauge 20, tank 1000"
}

test "retiring hands back the undelivered messages, and cancels a grant that was ready" {
  var plant = pump_and_tank()
  plant.send("pump", "tank", 9, "shut")
  plant.send("pump", "tank", 6, "open")
  plant.request_step("tank", 1)
  expect plant.retire("tank").map(message => message.payload) == ["open", "shut"]
  expect plant.status("tank") == :retired
  expect plant.next_grant() is none
}

test "a retired model can't send, receive, advance or retire again" {
  var plant = pump_and_tank()
  expect plant.listeners("pump") == ["tank"]
  _ = plant.retire("tank")
  expect plant.listeners("pump").is_empty()
  expect plant.send("pump", "tank", 9, "open") fails :retired("tank")
  expect plant.send("tank", "pump", 9, "full") fails :retired("tank")
  expect plant.request_step("tank", 9) fails :retired("tank")
  expect plant.retire("tank") fails :retired("tank")
}

test "a run that has no models left can go on" {
  var plant = Coordinator<Text>.new([])
  expect plant.next_grant() is none
  plant.admit([])

  plant.admit([Model { name: "pump", lookahead: 1, start: 7 }])
  expect grants(edit plant) == "pump 7"
  _ = plant.retire("pump")
  expect plant.next_grant() is none

  plant.admit([Model { name: "tank", lookahead: 1 }])
  expect grants(edit plant) == "tank 0"
}
