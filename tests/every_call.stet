// A demanding user's program, which test/release_every_call.sh releases in a project of its own. It
// makes every call, since a release only proves the generic code that it reaches, and it does that
// again for each type of payload.

must be proved
must terminate
must only panic explicitly

import timegrant { Coordinator, Input, Model }

// It can't be copied, isn't equal to itself if it holds a NaN, and can be nested to any depth.
unique type Crate { weight: F64, contents: Map<Text, Crate> }

fn make_every_call<T: Owned>(take payload: T) {
  var plant = Coordinator<T>.new([
    Model { name: "pump", lookahead: 3 },
    Model { name: "tank", lookahead: 1, delayed_inputs: [Input { name: "pump", delay: 2 }] },
  ])

  _ = plant.next_grant()
  _ = plant.next_grant()
  plant.admit([Model { name: "rain", lookahead: 0, start: plant.earliest_input("tank") }])
  plant.connect("rain", "tank")
  plant.send("pump", "tank", 5, payload)
  plant.request_step("pump", 10, lookahead: 0)
  plant.request_next_event("tank", until: 10)
  _ = plant.status("tank")
  _ = plant.promise("pump")
  _ = plant.listeners("pump")
  _ = plant.lookahead("pump")
  _ = plant.delay("pump", "tank")
  Console.print("{plant.retire("tank").size} handed back")
}

fn main() {
  make_every_call(())
  make_every_call<Text>("water")
  make_every_call(Crate { weight: 2.5, contents: Map() })
}
