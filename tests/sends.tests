import ./helpers { grants, pump_and_tank }

test "a send inside the lookahead is refused, even if the receiver is far behind" {
  var plant = pump_and_tank()
  plant.request_step("pump", 100)
  expect grants(edit plant) == "pump 100"
  expect plant.send("pump", "tank", 104, "early") fails :breaks_lookahead(_)
  plant.send("pump", "tank", 105, "open")
}

test "a send needs a declared input and a running sender" {
  var plant = pump_and_tank()
  expect plant.send("tank", "pump", 9, "full") fails :not_an_input(_)
  expect plant.send("pump", "tnak", 9, "open") fails :unknown_model("tnak")
  plant.request_step("pump", 1)
  expect plant.send("pump", "tank", 9, "open") fails :still_waiting("pump")
}
