// A pump feeds a gauge at once, and a tank through a pipe that takes 100 ticks. README.md shows
// this.

import timegrant { Coordinator, Input, Model }

fn main() {
  var plant = Coordinator<Text>.new([
    Model { name: "pump", lookahead: 1 },
    Model { name: "gauge", lookahead: 1, inputs: ["pump"] },
    Model { name: "tank", lookahead: 1, delayed_inputs: [Input { name: "pump", delay: 100 }] },
  ])

  while plant.next_grant() is some(grant) {
    for message in grant.messages {
      Console.print("{grant.model} at {grant.time}: {message.payload}")
    }

    if grant.time >= 200 {
      _ = plant.retire(grant.model)
    } else if grant.model == "pump" {
      for listener in plant.listeners("pump") {
        arrival = grant.time + 1 + plant.delay("pump", listener)
        plant.send("pump", listener, arrival, "water pumped at {grant.time}")
      }

      plant.request_step("pump", 200)
    } else {
      plant.request_next_event(grant.model, until: 200)
    }
  }
}
