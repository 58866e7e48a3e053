const pump = 0
const tank = 1

// The pump feeds the tank, and both are running at time 0.
fn pump_and_tank() -> Timeline {
  var timeline = Timeline.new()
  timeline.add(lookahead: 5, start: 0)
  timeline.add(lookahead: 1, start: 0)
  timeline.link(pump, tank)
  expect timeline.grant_next() == pump
  expect timeline.grant_next() == tank
  timeline
}

test "a step is granted only once the input has promised a later time" {
  var timeline = pump_and_tank()
  timeline.request(tank, :awaiting_step, 5)
  expect timeline.grant_next() is none
  expect timeline.slowest_input(tank) == pump

  timeline.request(pump, :awaiting_step, 1)
  expect timeline.clocks[tank].is_ready(timeline.promises)
}

test "asking for a step promises its end, and the earliest grant goes first" {
  var timeline = pump_and_tank()
  timeline.request(pump, :awaiting_step, 100)
  timeline.request(tank, :awaiting_step, 50)
  expect timeline.promises == [105, 51]
  expect timeline.grant_next() == tank
  expect timeline.grant_next() == pump
  expect timeline.grant_next() is none
}
