import timegrant { Model, max_time }
import ./helpers { grants, pump_and_tank, started }

test "a step delivers the messages up to its end, and keeps the later ones" {
  var plant = pump_and_tank()
  plant.send("pump", "tank", 11, "late")
  plant.send("pump", "tank", 10, "shut")
  plant.send("pump", "tank", 5, "open")
  plant.request_step("pump", 30)
  plant.request_step("tank", 10)
  expect grants(edit plant) == "tank 10 (open shut), pump 30"

  plant.request_step("tank", 20)
  expect grants(edit plant) == "tank 20 (late)"
}

test "a model may ask for its own time again, but can't go back or withdraw a request" {
  var plant = pump_and_tank()
  plant.request_step("pump", 10)
  expect plant.request_step("pump", 5) fails :still_waiting("pump")
  expect grants(edit plant) == "pump 10"
  expect plant.request_step("pump", 9) fails :cannot_rewind(_)
  plant.request_step("pump", 10)
  expect grants(edit plant) == "pump 10"
  expect plant.promise("pump") == 15
}

test "the last time and the longest lookahead don't overflow" {
  var plant = started([Model { name: "pump", lookahead: max_time, inputs: ["pump"] }])
  plant.send("pump", "pump", max_time, "last")
  plant.request_step("pump", max_time)
  expect grants(edit plant) == "pump {max_time} (last)"
  expect plant.promise("pump") == 2 * max_time
}
