// The claims say when a call is refused. This checks the reason that it gives.

import timegrant { Coordinator, Model, max_time }
import ./helpers { delayed, grants, pump_and_tank, reason, started }

test "each refusal names the right models and times" {
  var plant = started([
    Model { name: "pump", lookahead: 5, start: 10 },
    Model { name: "tank", lookahead: 0, inputs: ["pump"], start: 12 },
    Model { name: "gauge", lookahead: 0, inputs: ["tank"], start: 20 },
    Model { name: "rain", lookahead: 1, start: 3 },
    Model { name: "hose", lookahead: 1 },
  ])

  _ = plant.retire("hose")
  expect reason(() => plant.request_step("well", 1)) == "there is no model named well"
  expect reason(() => plant.admit([Model { name: "hose", lookahead: 1 }]))
    == "the name hose is taken"
  expect reason(() => plant.connect("pump", "hose")) == "hose has retired"
  expect reason(() => plant.connect("gauge", "tank"))
    == "the loop through tank, gauge has no lookahead"
  expect reason(() => plant.connect("rain", "tank")) == "rain has promised 4, and tank needs 13"
  expect reason(() => plant.connect("pump", "tank", delay: 3))
    == "the link from pump to tank can't have a delay of both 0 and 3"
  expect reason(() => plant.request_step("gauge", 30)) == "gauge is still waiting for a grant"
  expect reason(() => plant.request_next_event("pump", until: 9))
    == "pump can't go back to 9, as it was granted 10"
  expect reason(() => plant.send("rain", "tank", 20, "drizzle")) == "rain isn't an input of tank"
  expect reason(() => plant.send("pump", "tank", 14, "open"))
    == "pump can't send to tank for 14, as that link's earliest time is 15"
  expect reason(() => plant.send("pump", "tank", max_time + 1, "open"))
    == "4611686018427387904 is after the last time, which is 4611686018427387903"
}

test "a time that's out of range is refused" {
  var plant = pump_and_tank()
  (negative, huge) = each((-1, max_time + 1), (Int.min_value(), Int.max_value()))
  expect plant.send("pump", "tank", negative, "open") fails :breaks_lookahead(_)
  expect plant.request_step("pump", negative) fails :cannot_rewind(_)
  expect plant.send("pump", "tank", huge, "open") fails :past_max_time(_)
  expect plant.request_next_event("pump", until: huge) fails :past_max_time(_)
}

test "a refusal says what would have been accepted" {
  var plant = pump_and_tank()
  expect reason(() => plant.send("pump", "tank", 4, "open"))
    == "pump can't send to tank for 4, as that link's earliest time is 5"
  plant.send("pump", "tank", 5, "open")
}

test "an early send is told its link's earliest time, when its sender is held to a promise" {
  var plant = started([
    Model { name: "pump", lookahead: 100 },
    Model { name: "tank", lookahead: 1, inputs: ["pump"] },
    Model { name: "far", lookahead: 1, delayed_inputs: [delayed("pump", 50)] },
  ])

  plant.request_step("pump", 10, lookahead: 1)
  expect grants(edit plant) == "pump 10"
  expect reason(() => plant.send("pump", "tank", 11, "open"))
    == "pump can't send to tank for 11, as that link's earliest time is 100"
  expect reason(() => plant.send("pump", "far", 149, "open"))
    == "pump can't send to far for 149, as that link's earliest time is 150"
  plant.send("pump", "far", 150, "open")
}

test "a waiting model's send is refused for a bad name first" {
  var plant = Coordinator<Text>.new([
    Model { name: "pump", lookahead: 1 },
    Model { name: "tank", lookahead: 1, inputs: ["pump"] },
    Model { name: "old", lookahead: 1, inputs: ["pump"] },
  ])

  _ = plant.retire("old")
  expect plant.next_grant()?.model == "pump"
  plant.request_step("pump", 10)
  (sender, receiver, words) = each(
    ("pump", "nobody", "there is no model named nobody"),
    ("pump", "old", "old has retired"),
    ("pump", "tank", "pump is still waiting for a grant"),
    ("pump", "pump", "pump is still waiting for a grant"),
    ("old", "nobody", "old has retired"),
    ("nobody", "old", "there is no model named nobody"),
  )

  expect reason(() => plant.send(sender, receiver, 20, "open")) == words
}

test "a newcomer is refused for a bad name, then for two delays, and last for a loop" {
  var plant = Coordinator<Text>.new([Model { name: "pump", lookahead: 1 }])
  with_loop = Model { name: "a", lookahead: 0, inputs: ["a", "pump"] }
  with_two_delays = Model { ..with_loop, delayed_inputs: [delayed("pump", 3)] }
  with_bad_name = Model { ..with_two_delays, inputs: ["a", "pump", "well"] }

  expect reason(() => plant.admit([with_bad_name])) == "there is no model named well"
  expect reason(() => plant.admit([with_two_delays]))
    == "the link from pump to a can't have a delay of both 0 and 3"
  expect reason(() => plant.admit([with_loop])) == "the loop through a has no lookahead"
  expect plant.status("a") fails :unknown_model("a")
}

test "a link is refused for a loop before it's refused for being behind" {
  var plant = Coordinator<Text>.new([
    Model { name: "a", lookahead: 0 },
    Model { name: "b", lookahead: 0, inputs: ["a"], start: 20 },
  ])

  expect grants(edit plant) == "a 0"
  plant.request_step("a", 30)
  expect grants(edit plant) == "b 20, a 30"
  plant.admit([Model { name: "c", lookahead: 0, inputs: ["b"] }])

  expect reason(() => plant.connect("c", "a")) == "the loop through a, b, c has no lookahead"
  expect reason(() => plant.connect("c", "a", delay: 1)) == "c has promised 1, and a needs 31"
  plant.connect("c", "a", delay: 31)
}

test "a missing link or a waiting model is blamed before a bad time" {
  var plant = pump_and_tank()
  for time in [-1, max_time + 1] {
    expect reason(() => plant.send("tank", "pump", time, "full")) == "tank isn't an input of pump"
  }

  plant.request_step("tank", 3)
  expect reason(() => plant.send("tank", "pump", -1, "full")) == "tank is still waiting for a grant"
  expect reason(() => plant.request_step("tank", -1)) == "tank is still waiting for a grant"
}
