const pump = 0
const tank = 1

// The pump feeds the tank, and both are running at time 0.
fn pump_and_tank(delay: Delay = 0) -> Timeline {
  var timeline = Timeline.new()
  timeline.add(lookahead: 5, start: 0)
  timeline.add(lookahead: 1, start: 0)
  timeline.link(pump, tank, delay)
  expect timeline.grant_next() == pump
  expect timeline.grant_next() == tank
  timeline
}

test "a step is granted only once the input has promised a later time" {
  var timeline = pump_and_tank()
  timeline.request(tank, :awaiting_step, 5)
  expect timeline.grant_next() is none
  expect timeline.slowest_link(tank) == (5, pump)

  timeline.request(pump, :awaiting_step, 1)
  expect timeline.is_ready(tank)
}

test "asking for a step promises its end, and the earliest grant goes first" {
  var timeline = pump_and_tank()
  timeline.request(pump, :awaiting_step, 100)
  timeline.request(tank, :awaiting_step, 50)
  expect timeline.promises == [105, 51]
  expect timeline.grant_next() == tank
  expect timeline.grant_next() == pump
  expect timeline.grant_next() is none
}

test "a link's delay lets its receiver step that much further" {
  var timeline = pump_and_tank(delay: 10)
  expect timeline.slowest_link(tank) == (15, pump)
  timeline.request(tank, :awaiting_step, 14)
  expect timeline.grant_next() == tank
  timeline.request(tank, :awaiting_step, 15)
  expect timeline.grant_next() is none

  timeline.request(pump, :awaiting_step, 1)
  expect timeline.grant_next() == pump
  expect timeline.grant_next() == tank
}

test "a link's delay raises the promise of a receiver that awaits an event, and not the sender's" {
  var timeline = pump_and_tank(delay: 10)
  timeline.request(tank, :awaiting_event, 1000)
  expect timeline.promises == [5, 16]
  timeline.request(pump, :awaiting_step, 100)
  expect timeline.promises == [105, 116]
}

test "a longer lookahead frees a listener before its own grant is made" {
  var timeline = pump_and_tank()
  timeline.request(tank, :awaiting_step, 50)
  timeline.request(pump, :awaiting_step, 10, lookahead: 100)
  expect timeline.promises == [110, 51]
  expect timeline.is_ready(tank)
}

test "a shorter lookahead counts only once it reaches past what was promised" {
  var timeline = pump_and_tank()
  timeline.request(pump, :awaiting_step, 1, lookahead: 2)
  for time in 2..=4 {
    expect timeline.promises[pump] == 5
    expect timeline.grant_next() == pump
    timeline.request(pump, :awaiting_step, time)
  }

  expect timeline.promises[pump] == 6
}
