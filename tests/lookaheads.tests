import sim
import tasks
import timegrant { Coordinator, Model, Refusal, Wait, end_of_time, max_time }
import ./helpers { grants, pump_and_tank, source_valve_and_tank, started }

test "asking for a lookahead is refused unless the model is live" {
  var plant = pump_and_tank()
  plant.request_step("tank", 50)
  expect plant.lookahead("pump") == 5 and plant.lookahead("tank") == 1
  expect plant.lookahead("well") fails :unknown_model("well")

  _ = plant.retire("pump")
  expect plant.lookahead("pump") fails :retired("pump")
}

// A send to the tank is refused for the tick before this time, and accepted for the time itself.
fn expect_earliest_send(edit plant: Coordinator<Text>, sender: Str, time: Int) {
  var earliest: Int? = none
  plant.send(sender, "tank", time - 1, "early") catch :breaks_lookahead(early) {
    earliest = early.earliest
  }

  expect earliest == time
  plant.send(sender, "tank", time, "water")
}

test "a model that settles down frees its listener at once, and keeps its new lookahead" {
  var plant = pump_and_tank(pump_lookahead: 1)
  plant.request_step("tank", 50)
  expect plant.status("tank") == :waiting(Wait { time: 50, neighbor: "pump", promise: 1 })

  plant.request_step("pump", 10, lookahead: 100)
  expect plant.lookahead("pump") == 100 and plant.promise("pump") == 110
  expect plant.status("tank") == :ready(50)
  expect grants(edit plant) == "pump 10, tank 50"
  expect_earliest_send(edit plant, "pump", 110)

  plant.request_step("pump", 20)
  expect plant.promise("pump") == 120
}

test "a model in a transient can send sooner after its grant" {
  var plant = pump_and_tank(pump_lookahead: 10)
  plant.request_step("pump", 30, lookahead: 2)
  expect plant.promise("pump") == 32
  plant.request_step("tank", 32)
  expect plant.status("tank") == :waiting(Wait { time: 32, neighbor: "pump", promise: 32 })

  expect grants(edit plant) == "pump 30"
  expect_earliest_send(edit plant, "pump", 32)
  plant.request_step("pump", 31)
  expect grants(edit plant) == "pump 31, tank 32 (water)"
}

test "a model that awaits an event promises its new lookahead after it could be woken" {
  var plant = source_valve_and_tank(valve_lookahead: 2)
  plant.request_next_event("valve", until: 100, lookahead: 20)
  expect plant.promise("valve") == 31
  plant.request_step("tank", 35)
  expect grants(edit plant) == "tank 35"
  plant.request_step("tank", 36)
  expect plant.status("tank") == :waiting(Wait { time: 36, neighbor: "valve", promise: 36 })
  expect plant.delay("valve", "tank") == 5
}

test "a message that's on its way keeps its time" {
  var plant = pump_and_tank(pump_lookahead: 1)
  plant.send("pump", "tank", 1, "water")
  plant.request_step("pump", 10, lookahead: 100)
  plant.request_next_event("tank", until: 50)
  expect grants(edit plant) == "tank 1 (water), pump 10"
}

test "a refused request leaves the lookahead as it was" {
  var plant = started([Model { name: "pump", lookahead: 3, start: 10 }])
  expect plant.request_step("pump", 9, lookahead: 50) fails :cannot_rewind(_)
  expect plant.request_next_event("pump", max_time + 1, lookahead: 50) fails :past_max_time(_)
  expect plant.lookahead("pump") == 3 and plant.promise("pump") == 13

  plant.request_step("pump", 20, lookahead: 5)
  expect plant.request_step("pump", 20, lookahead: 7) fails :still_waiting("pump")
  expect plant.lookahead("pump") == 5

  _ = plant.retire("pump")
  expect plant.lookahead("pump") fails :retired("pump")
}

test "the largest lookahead can be given with a step to the last time" {
  var plant = pump_and_tank(pump_lookahead: 1)
  plant.request_step("pump", max_time, lookahead: max_time)
  expect plant.promise("pump") == end_of_time - 1
  plant.request_step("tank", max_time)
  expect grants(edit plant) == "pump {max_time}, tank {max_time}"
}

test "whichever model would give up the last of a loop's lookahead is refused" {
  var plant = pump_and_tank()
  plant.connect("tank", "pump")
  (first, last) = each(("pump", "tank"), ("tank", "pump"))
  plant.request_step(first, 10, lookahead: 0)

  before = (plant.lookahead(last), plant.promise(last), plant.status(last))
  expect plant.request_step(last, 10, lookahead: 0) fails :zero_lookahead_loop([_, _])
  expect plant.request_next_event(last, 10, lookahead: 0) fails :zero_lookahead_loop([_, _])
  expect plant.request_step(last, -1, lookahead: 0) fails :cannot_rewind(_)
  expect (plant.lookahead(last), plant.promise(last), plant.status(last)) == before

  plant.request_step(last, 10)
  expect grants(edit plant) == "{first} 10"
}

test "a shorter lookahead can't put a message in a listener's past" {
  var plant = pump_and_tank(pump_lookahead: 100)
  plant.request_step("tank", 99)
  expect grants(edit plant) == "tank 99"

  plant.request_step("pump", 10, lookahead: 1)
  expect plant.lookahead("pump") == 1 and plant.promise("pump") == 100
  expect grants(edit plant) == "pump 10"
  expect_earliest_send(edit plant, "pump", 100)

  // Changing it again doesn't shake off the promise.
  plant.request_step("pump", 20, lookahead: each(0, 1, 2))
  expect grants(edit plant) == "pump 20"
  expect_earliest_send(edit plant, "pump", 100)

  plant.request_step("pump", 100, lookahead: 1)
  expect grants(edit plant) == "pump 100"
  expect_earliest_send(edit plant, "pump", 101)
}

test "a model that's woken soon after it shortened its lookahead keeps its promise" {
  var plant = source_valve_and_tank(valve_lookahead: 50)
  plant.request_next_event("valve", until: 100, lookahead: 2)
  expect plant.promise("valve") == 50

  plant.send("source", "valve", 11, "open")
  plant.request_step("source", 200)
  expect grants(edit plant) == "valve 11 (open), source 200"
  expect_earliest_send(edit plant, "valve", 55)
}

test "a model that's held to a promise can take any input that's after its last grant" {
  var plant = started([
    Model { name: "tank", lookahead: each(100, max_time), start: 10 },
    Model { name: "rain", lookahead: 1 },
  ])

  plant.request_next_event("tank", until: 50, lookahead: 1)
  promise = plant.promise("tank")
  expect plant.earliest_input("tank") == 11
  expect plant.connect("rain", "tank", delay: 9) fails :sender_behind(_)
  plant.connect("rain", "tank", delay: 10)
  expect plant.promise("tank") == promise
}

fn does_panic(call: fn() fails Refusal) -> Bool {
  tasks.isolated(() => call()) catch tasks.StopReport(_) { return true }
  false
}

test "a lookahead that's out of range panics, as it does at setup" {
  sim.allow_panics(3)
  (lookahead, is_bad) = each((-1, true), (0, false), (max_time, false), (max_time + 1, true))
  expect does_panic(() => { _ = Model { name: "pump", lookahead } }) == is_bad
  expect is_bad == does_panic(() => {
    var plant = pump_and_tank()
    plant.request_step("pump", 10, lookahead)
  })

  expect is_bad == does_panic(() => {
    var plant = pump_and_tank()
    plant.request_next_event("pump", 10, lookahead)
  })
}
