// Checks that a long run's memory follows the models that are live, and not those that have left.

import tasks
import timegrant { Model }
import ./helpers { started }

test "models that retire with full inboxes don't fill the memory" {
  set_time_limit(120s)
  tasks.isolated(limits: tasks.Limits { memory: 4 << 20 }, () => {
    var plant = started([Model { name: "road", lookahead: 1 }])
    for number in 0..500 {
      car = "car{number}"
      plant.admit([Model { name: car, lookahead: 1, inputs: ["road"] }])
      for time in 1..=1000 { plant.send("road", car, time, "bump") }
      expect plant.retire(car).size == 1000
    }
  })
}
