import ./helpers { pump_and_tank }

test "asking for a lookahead is refused unless the model is live" {
  var plant = pump_and_tank()
  plant.request_step("tank", 50)
  expect plant.lookahead("pump") == 5 and plant.lookahead("tank") == 1
  expect plant.lookahead("well") fails :unknown_model("well")

  _ = plant.retire("pump")
  expect plant.lookahead("pump") fails :retired("pump")
}
