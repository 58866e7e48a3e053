// A pump lengthens its lookahead as it settles, and shortens it for a transient. README.md shows
// this.

import timegrant { Coordinator, Model }

fn main() {
  var plant = Coordinator<Text>.new([Model { name: "pump", lookahead: 1 }])

  for (time, lookahead) in [(10, 100), (20, 2), (110, 2)] {
    _ = plant.next_grant()
    plant.request_step("pump", time, lookahead: lookahead)
    Console.print("to {time} with {plant.lookahead("pump")}: promises {plant.promise("pump")}")
  }
}
